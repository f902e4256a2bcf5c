.sky {
  position: absolute;
  inset: 0;
  z-index: -2;
  overflow: hidden;
  background: linear-gradient(#171b47, #3b3374 30%, #8f528d 56%, #ec8b82 76%, #ffcd8f 90%);
}

.stars { width: 100%; height: 50%; fill: #fff; mask-image: linear-gradient(#000c, transparent); }

.cloud {
  position: absolute;
  width: 20em;
  height: 2em;
  border-radius: 2em;
  background: #ffe3e0;
  box-shadow: 5em -1.3em 0 -0.1em #ffe3e0, -4em 1.2em 0 -0.4em #ffe3e0;
  opacity: 0.14;
  animation: drift 70s ease-in-out infinite alternate;
}
.cloud-1 { left: 4%; top: 62%; }
.cloud-2 { left: 70%; top: 68%; font-size: 1.3em; animation-delay: -30s; }
.cloud-3 { left: 14%; top: 34%; font-size: 0.7em; animation-delay: -55s; }
.cloud-4 { left: 66%; top: 16%; font-size: 0.6em; animation-delay: -90s; }

@keyframes drift { to { translate: 7em 0; } }

.land { position: absolute; z-index: -1; bottom: 0; left: calc(50% - 100vw); width: 200vw; height: 20%; }
.land::after { content: ""; position: absolute; inset: calc(100% - 1px) 0 auto; height: 200vh; background: #1d1838; }
.land svg { position: absolute; left: 50%; translate: -50%; width: max(150vw, 900px); max-width: none; height: 100%; }
.far { fill: #9a5f8c; }
.middle { fill: #523a6c; }
.near { fill: #1d1838; }

.sun {
  position: absolute;
  left: calc(50% - min(36vw, 42vh));
  top: -14%;
  height: 80%;
  aspect-ratio: 1;
  translate: -50%;
  border-radius: 50%;
  background: #fff3cf;
  box-shadow: 0 0 3rem 1rem #ffdf9e, 0 0 10rem 5rem #ffb27a99;
}

.daylight { position: absolute; inset: 0; opacity: 0; background: linear-gradient(#1d4390, #4d8ad0 45%, #b4cdea 78%, #ffe6c2); }

.flying .daylight { opacity: 1; transition: opacity 5s 2s; }
.flying .cloud { opacity: 0.55; transform: translateY(22vh); transition: opacity 5s 2s, transform 6s 2.5s ease-in-out; }
.land.flying { translate: 0 90vh; transition: translate 7s 2.8s ease-in; }
