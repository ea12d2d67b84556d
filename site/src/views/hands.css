.voters { display: grid; gap: 0.4rem; margin: 0; padding: 0; }
.person { flex-wrap: wrap; padding-block: 0.45rem; }
.who { min-width: 11rem; }

.instructed, .marked {
  display: flex;
  flex-basis: 100%;
  flex-wrap: wrap;
  align-items: center;
  gap: 0.2rem 0.3rem;
  color: var(--muted-foreground);
  font-size: 0.875rem;
}

.choices { display: flex; flex: 0 1 22rem; align-items: center; gap: 0.35rem; }
.hand { flex: 1; min-height: 2.75rem; }

.hand[aria-pressed="true"] {
  border-color: transparent;
  background: var(--tone);
  color: var(--night);
  font-weight: 700;
}

.hand[aria-pressed="true"]::before { content: "✓"; }

.roll-notice { padding: 0.6rem 0.9rem; border-radius: 0.75rem; background: var(--selected); }
.roll-notice p { flex: 1 1 16rem; margin: 0; }

footer {
  position: sticky;
  bottom: 0.5rem;
  padding: 0.65rem 0.9rem;
  border: 1px solid var(--border);
  border-radius: 0.75rem;
  background: var(--card);
  box-shadow: 0 0.25rem 1.5rem #0003;
}

@media (max-width: 34rem) {
  footer { gap: 0.35rem; padding: 0.5rem; font-size: 0.85rem; }
  footer button { padding-inline: 0.6rem; }
  .waiting { flex: 1; }
  footer .primary { flex-basis: 100%; }
}
