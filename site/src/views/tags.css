.tag {
  padding: 0.05rem 0.4rem;
  border-radius: 0.3rem;
  background: var(--secondary);
  color: var(--muted-foreground);
  font-size: 0.75rem;
  font-weight: 600;
}

.tag.is-lit { background: var(--tone); color: var(--night); }
