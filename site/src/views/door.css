.people {
  display: grid;
  grid-template-columns: repeat(auto-fill, minmax(min(100%, 22rem), 1fr));
  gap: 0.5rem;
  margin: 0;
  padding: 0;
}

.person.is-here {
  border-color: light-dark(#e9c46a, #6b5622);
  background: light-dark(#fff8e3, #2b2617);
}

.person > button { min-width: 5.5rem; min-height: 2.75rem; }

.check-in {
  border-color: transparent;
  background: var(--selected);
  color: var(--primary-text);
  font-weight: 600;
}

.check-in:hover { background: var(--primary); color: var(--primary-foreground); }
