.items strong { overflow-wrap: anywhere; white-space: normal; }
.items button { flex: none; min-width: 4.5rem; min-height: 2.75rem; }
