.raised-marks { --gap: 0.25rem; margin-top: 0.2rem }
