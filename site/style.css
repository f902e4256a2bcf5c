@import "stet/look";
@import "./layouts.css";

@palette { color: #ffc46b; gray: cool }

:root {
  --font-heading: "Iowan Old Style", "Palatino Linotype", Palatino, Georgia, serif;
  --font-size: 1rem;
  --radius: 14px;
  --ink: #26173f;
  --cream: #fff4e0;
  --faint: #ddd3ee;
  --gold: #ffd27d;
  --rope: #f3d9ae;
  --pencil: #b9f5a8;
  --glass: rgb(24 18 58 / 0.78);
  --button-border: 1px solid rgb(255 255 255 / 0.22);
  --button-fill: #352c63;
  --button-hover-fill: #483d80;
}

body { background: #1d1838; color: var(--cream); }
h1, h2 { font-family: var(--font-heading); font-weight: 500; }
dialog { border-radius: 1.25rem; background: linear-gradient(#1d2052, #3b2c63); color: var(--cream); }
dialog h2 { font-size: 1.6rem; outline: none; }

/* Stet's own notices lie outside main. They're pale, and their buttons have dark words. */
:where(main) button:not(.primary, .plain, .ghost) { border: var(--button-border); background: var(--button-fill); }
:where(main) button:not(.primary, .plain, .ghost):enabled:hover { background: var(--button-hover-fill); }

/* A balloon's color is its number's remainder by 12. Any one net has only four remainders:
   0 1 4 9, or 0 5 8 9, or 2 3 6 11, or 3 6 7 10. Each of those sets has to look good together. */
.tint-0 { --tint: #ff8270; }
.tint-1 { --tint: #ffcf56; }
.tint-2 { --tint: #62c6f2; }
.tint-3 { --tint: #ff86ab; }
.tint-4 { --tint: #c0a5ff; }
.tint-5 { --tint: #ffe2a0; }
.tint-6 { --tint: #ffb640; }
.tint-7 { --tint: #a3adff; }
.tint-8 { --tint: #86b9ff; }
.tint-9 { --tint: #52d3bd; }
.tint-10 { --tint: #74e2d2; }
.tint-11 { --tint: #ade88c; }

.panel {
  display: grid;
  align-content: start;
  gap: 0.75rem;
  padding: 1.1rem;
  border: 1px solid rgb(255 255 255 / 0.12);
  border-radius: 1.25rem;
  background: var(--glass);
}
.panel > * { margin: 0; }

@media (prefers-reduced-motion: reduce) {
  * { animation-duration: 0s !important; transition: none !important; }
}
