.undoing {
  display: flex;
  flex: 1;
  align-items: center;
  justify-content: end;
  gap: 0.4rem;
  min-width: 8rem;
}

.undoing button { flex: none; }

.last-change {
  overflow: hidden;
  margin-right: 0.4rem;
  text-overflow: ellipsis;
  white-space: nowrap;
}

@media (max-width: 52rem) {
  .undoing { flex: none; }
  .last-change { display: none; }
}
