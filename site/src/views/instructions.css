.instructions { display: grid; gap: 0.75rem; min-width: 0; }
.instruction { display: grid; gap: 0.25rem; overflow-wrap: anywhere; }
.every-item { padding-bottom: 0.75rem; border-bottom: 1px solid var(--border); }
.choices { display: grid; grid-template-columns: repeat(4, minmax(0, 1fr)); gap: 0.25rem; }

.choices button {
  min-height: 2.75rem;
  padding: 0;
  font-size: 0.9rem;
  line-height: 1.1;
  white-space: normal;
}

.choices [aria-pressed="true"] {
  border-color: transparent;
  background: var(--tone);
  color: var(--night);
  font-weight: 700;
}
