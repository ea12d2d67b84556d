textarea { min-height: 9rem; max-height: 40dvh; }
p { margin: 0; overflow-wrap: anywhere; }
