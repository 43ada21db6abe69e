/* A long list scrolls, so that the briefing and the buttons stay in view. */
.leaving { max-height: 40vh; overflow-y: auto; overflow-wrap: anywhere }
.leaving p { margin: 0; font-size: 0.9em }
