textarea { min-height: 9rem; max-height: 40dvh; }
