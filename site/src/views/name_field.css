/* The margin keeps a short list of suggestions off the next field or button. */
.name-field { display: grid; margin-bottom: 1.5rem; }
label { margin-bottom: 0.35rem; }

/* A hint's line is always there, so that the buttons don't move as it appears. */
.hint { margin-top: 0.25rem; min-height: 1lh; }
