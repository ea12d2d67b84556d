.bar { position: relative; padding-top: 1.6rem; }
.track { display: flex; height: 1rem; overflow: hidden; border-radius: 0.5rem; }
.part { background: var(--tone); transition: width var(--ease); }

.goal, .goal-label { position: absolute; transition: left var(--ease), translate var(--ease); }
.goal { bottom: -0.25rem; width: 2px; height: 1.5rem; margin-left: -1px; background: currentColor; }
.goal-label { top: 0; margin: 0; font-size: 0.8rem; font-weight: 600; white-space: nowrap; }

.legend {
  display: flex;
  flex-wrap: wrap;
  gap: 0.2rem 1rem;
  margin: 0.5rem 0 0;
  padding: 0;
  font-size: 0.85rem;
}

.legend li { display: flex; align-items: center; gap: 0.35rem; }

.legend li::before {
  content: "";
  width: 0.7rem;
  height: 0.7rem;
  border-radius: 3px;
  background: var(--tone);
}
