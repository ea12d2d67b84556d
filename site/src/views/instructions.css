.instructions { display: grid; gap: 0.75rem; min-width: 0; }
.mark { display: grid; gap: 0.25rem; overflow-wrap: anywhere; }
.every-item { padding-bottom: 0.75rem; border-bottom: 1px solid var(--border); }
.choices { display: flex; gap: 0.25rem; }
.choices button { flex: 1 1 auto; min-height: 2.75rem; padding-inline: 0.3rem; font-size: 0.9rem; }

.choices [aria-pressed="true"] {
  border-color: transparent;
  background: var(--tone);
  color: var(--night);
  text-decoration: underline;
}
