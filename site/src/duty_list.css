.heading { display: flex; flex-wrap: wrap; align-items: center; gap: 0.2rem 0.5rem; margin: 0 }
.duty-title { min-width: 0; overflow-wrap: anywhere }
.written { margin: 0.25rem 0 0; font-size: 0.9em }

/* A list cuts its small print to one line, which on a phone would hide the next round. */
.schedule { white-space: normal }
