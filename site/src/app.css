main {
  position: relative;
  isolation: isolate;
  overflow: clip;
  display: grid;
  height: 100dvh;
  grid-template: "header stage hand" auto "notes stage hand" 1fr / 20rem minmax(0, 1fr) 20rem;
}

header { grid-area: header; padding: 1.5rem 0 0 1.5rem; }
.stage { grid-area: stage; position: relative; min-height: 0; }

.tray { grid-area: hand; align-self: center; margin-right: 1.5rem; --slot: 4rem; }
.notes { grid-area: notes; margin: 1.5rem 0 0 1.5rem; }
#news { min-height: 3lh; text-align: center; text-wrap: balance; }
