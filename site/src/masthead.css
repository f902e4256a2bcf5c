.masthead { grid-area: header; display: grid; gap: 0.9rem; padding: 1.5rem 0 0 1.5rem; }
h1 { font-size: 2.5rem; line-height: 1.05; color: var(--cream); }
#level { margin-top: 0.5rem; color: var(--gold); }
.buttons { display: flex; gap: 0.35rem; }
