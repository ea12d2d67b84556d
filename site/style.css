@import "stet/look";

@palette { color: #33478f; gray: warm }

:root {
  --font-size: 15px;
  --font-heading: "Iowan Old Style", "Palatino Linotype", Georgia, serif;
  --night: #151c3b;
  --ease: 0.35s ease;
}

@media (prefers-reduced-motion: reduce) { :root { --ease: 0s; } }
@media screen { html, body { background: light-dark(#f7f4ee, #11100e); } }

.alert { margin: 0; }
.list small { white-space: normal; }

/* On the right they would cover the button that closes a vote. */
.toasts { --toasts-inset: auto auto 1rem 1rem; }

/* Each of share_bar.Tone's cases has a color. */
.tone-owner { --tone: #ffd166; }
.tone-proxy { --tone: #8ed5f5; }
.tone-absent { --tone: light-dark(#e2ded5, #39426b); }
.tone-in_favor { --tone: #5fd39a; }
.tone-against { --tone: #ff8a7a; }
.tone-abstain { --tone: #c3a8f7; }
.tone-silent { --tone: light-dark(#a5a9b8, #e6e3d8); }

/* The frame */
#top { outline: none; }

.top-bar {
  position: sticky;
  top: 0;
  z-index: 5;
  display: flex;
  align-items: center;
  gap: 0 2rem;
  min-height: 3.75rem;
  padding: 0 1.5rem;
  border-bottom: 1px solid var(--border);
  background: var(--card);
}

.top-bar h1 {
  display: flex;
  align-items: center;
  gap: 0.5rem;
  min-width: 0;
  margin: 0;
  font-size: 1.15rem;
}

.top-bar [role="tablist"] {
  flex: none;
  gap: 1.75rem;
  align-self: stretch;
  margin: 0;
  border: 0;
  box-shadow: none;
}

.top-bar [role="tab"] { height: auto; min-height: 2.75rem; font-size: 1rem; }
.unsaved { max-width: none; border-radius: 0; }
[role="tabpanel"] { margin: 0; padding: 0; }
.top-bar h1 span { overflow: hidden; text-overflow: ellipsis; white-space: nowrap; }

.with-scene {
  display: grid;
  grid-template-columns: 23rem minmax(0, 1fr);
  align-items: start;
  gap: 1.75rem;
  max-width: 90rem;
  margin: 0 auto;
  padding: 1.5rem;
}

.work { display: grid; grid-template-columns: minmax(0, 1fr); gap: 1rem; }
.work > header { display: flex; flex-wrap: wrap; align-items: center; gap: 0.5rem; }
.work > header hgroup { flex: 1 1 auto; min-width: 0; }

.work h2 {
  font-family: var(--font-heading);
  font-size: 1.6rem;
  line-height: 1.2;
  overflow-wrap: anywhere;
}

/* A long form's buttons stay at the foot of its dialog as it scrolls. */
dialog:has(.in-reach) { scroll-padding-bottom: 4.5rem; }

dialog .in-reach {
  position: sticky;
  bottom: calc(var(--spacing) * -6);
  padding-block: 0.75rem;
  background: var(--card);
}

/* A person, at the door or in a vote */
.person {
  display: flex;
  align-items: center;
  gap: 0.65rem;
  padding: 0.6rem 0.75rem;
  border: 1px solid var(--border);
  border-radius: 0.75rem;
  background: var(--card);
  transition: background var(--ease);
}

.who {
  display: flex;
  flex: 1;
  flex-wrap: wrap;
  align-items: center;
  gap: 0.1rem 0.3rem;
  min-width: 0;
  overflow-wrap: anywhere;
}

.who strong { margin-right: 0.15rem; }
.who small { flex-basis: 100%; color: var(--muted-foreground); }

/* The night scene beside the work, and the figures under it */
.scene {
  position: sticky;
  top: 5.25rem;
  overflow: hidden auto;
  max-height: calc(100dvh - 6.25rem);
  border-radius: 1rem;
  background: var(--night);
  color: #f4f1e8;
}

.gauge {
  display: grid;
  gap: 0.35rem;
  padding: 1.1rem 1.25rem 1.25rem;
  font-variant-numeric: tabular-nums;
}

.verdict {
  display: flex;
  align-items: center;
  gap: 0.45rem;
  margin: 0;
  color: #ffb199;
  font-weight: 600;
}

.verdict.is-met { color: #7fe3b0; }
.figure { margin: 0; }
.figure strong { font-size: 2.4rem; line-height: 1.1; }

@media (max-width: 52rem) {
  .top-bar { flex-wrap: wrap; gap: 0 0.5rem; padding: 0.4rem 0.75rem 0; }
  .with-scene { grid-template-columns: minmax(0, 1fr); gap: 1rem; padding: 0.75rem; }
  .top-bar h1 { flex: 1; font-size: 1rem; }
  .top-bar [role="tablist"] { flex-basis: 100%; justify-content: space-around; gap: 0.5rem; order: 1; }
  .scene .figure strong { font-size: 1.7rem; }
  .scene { position: static; max-height: none; }
}

@media print {
  .top-bar, .unsaved { display: none; }
  :focus-visible { outline: none; }
}
