.announcement {
  width: min(50rem, 100vw - 1.5rem);
  max-width: none;
  padding: clamp(1.25rem, 5vw, 3rem);
  border-radius: 1.25rem;
  background: linear-gradient(var(--night), #232c5e);
  color: #f4f1e8;
  text-align: center;
}

.announcement :global(.legend) { justify-content: center; font-size: 1rem; }
.number-line { margin: 0; color: #b4badb; }

h2 {
  margin: 0.4rem 0 0;
  font: 600 clamp(1.4rem, 4vw, 2.1rem) / 1.2 var(--font-heading);
  overflow-wrap: anywhere;
}

.outcome {
  width: fit-content;
  margin: 1.75rem auto;
  scroll-margin: 1rem;
  padding: 0.05em 0.45em;
  border: 0.07em double;
  border-radius: 0.2em;
  font: 700 clamp(2.5rem, 10vw, 4.75rem) / 1.2 var(--font-heading);
  rotate: -2deg;
  animation: stamp var(--ease);
}

.is-carried { color: #7fe3b0; }
.is-rejected { color: #ff9d8f; }
.is-no_quorum { color: #ffd166; }
.reading { margin: 1.5rem 0; font-size: 1.15rem; }
.reading p { max-width: none; margin: 0.5rem 0; text-wrap: balance; }
.announcement button { min-width: 9rem; min-height: 2.75rem; }

@keyframes stamp { from { opacity: 0; scale: 1.6; } }
