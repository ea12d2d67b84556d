.name-field { display: grid; gap: 0.35rem; }

/* A hint's line is always there, so that the buttons don't move as it appears. */
.hint { min-height: 1lh; }
