.controls { display: grid; grid-template-columns: minmax(0, 10rem) auto 2.4rem; justify-content: center; gap: 0.35rem; }
button { width: 100%; min-height: 2.4rem; padding-inline: 0.5rem; font-size: 0.875rem; white-space: nowrap; }
