.controls { display: grid; grid-template-columns: minmax(0, 10rem) auto; justify-content: center; gap: 0.5rem; }
button { min-height: 2.4rem; }
