.fraction {
  display: grid;
  grid-template-columns: 2fr minmax(0, 1fr) auto minmax(0, 1fr);
  align-items: center;
  gap: 0.5rem;
}
