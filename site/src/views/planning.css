.planning { max-width: 52rem; margin: 0 auto; padding: clamp(0.75rem, 2vw, 1.5rem); }
.list > li > .item, .item { display: flex; flex: 1; flex-direction: row; align-items: center; gap: 0.5rem; }
.item :global(button) { min-width: 2.75rem; min-height: 2.75rem; }
