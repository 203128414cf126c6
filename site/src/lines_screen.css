.line-buttons { display: flex; align-items: center; justify-content: end; gap: 0.5rem }
