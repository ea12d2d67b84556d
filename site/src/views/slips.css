.slips .slip-buttons { display: grid; flex: none; gap: 0.5rem; }
