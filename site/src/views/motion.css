form { max-width: none; }

.majorities {
  display: grid;
  grid-template-columns: repeat(auto-fill, minmax(min(100%, 20rem), 1fr));
  gap: 0.5rem;
}

.majority {
  padding: 0.75rem;
  border: 1px solid var(--border);
  border-radius: 0.6rem;
  cursor: pointer;
}

.majority:has(:checked) { border-color: var(--ring); background: var(--selected); }
.majority small { display: block; color: var(--muted-foreground); }
