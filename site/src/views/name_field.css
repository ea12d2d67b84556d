.name-field { display: grid; }
label { margin-bottom: 0.35rem; }

/* A hint's line is always there, so that the buttons don't move as it appears. */
.hint { margin-top: 0.25rem; min-height: 1lh; }
