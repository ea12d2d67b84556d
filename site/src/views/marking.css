.apartment {
  gap: 0.35rem;
  min-width: 2.75rem;
  max-width: 100%;
  height: auto;
  min-height: 1.75rem;
  padding: 0 0.5rem;
  border-color: transparent;
  background: var(--secondary);
  color: var(--muted-foreground);
  font-size: 0.8rem;
  font-weight: 600;
  white-space: normal;
  /* It's disabled once its voter has left, but still has to be read. */
  opacity: 1;
}

/* An icon for each of several hundred apartments would be slower to draw. */
.apartment::after { content: ""; border: 0.25rem solid transparent; border-top-color: currentColor; border-bottom: 0; }

.apartment.is-lit { background: var(--tone); color: var(--night); }

.about { margin: 0; padding: 0.4rem 0.6rem; color: var(--muted-foreground); overflow-wrap: anywhere; }

@media (pointer: coarse), (max-width: 34rem) {
  .apartment { min-height: 2.75rem; margin-block: 0.1rem; font-size: 0.9rem; }
  .choice { min-height: 3rem; }
}
