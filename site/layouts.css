/* Every media query about the window's size is here. A window gets the last of these three
   layouts that it matches. The sizes in parentheses are with the usual font.

     Wide      Any window. The sum is left of the net, and the hand is right of it.
     Column    Up to 1180px wide, or up to 560px high. Both are right of the net.
     Stacked   Up to 1180px wide, and either upright or under 35.5rem (568px) wide. Both are under
               the net. It keeps Column's smaller panels.

   It also gets each of these that it matches, which only tighten its layout.

     Squat          Under 35.5rem wide, and on its side. It's always Stacked.
     Small          Up to 600px wide, or up to 560px high. That's a phone, either way up.
     Upright phone  Up to 600px wide, and upright.
     Short phone    An upright phone that's up to 740px high.

   35.5rem is in rems because it's Column's panels and 12.5rem for the net, so change it with
   --column-of-panels. If you move a limit, move the sizes that try it in src/windows.tests and
   test/stage-buttons.mjs too, and any that README.md gives.

   Each view's own sheet has its Wide look, and comes after this one. So the selectors here name a
   parent too, which makes them win. */

/* Wide */
main {
  --column-of-panels: 23rem;
  display: grid;
  height: 100dvh;
  grid-template: "header stage hand" auto "notes stage hand" 1fr / 20rem minmax(0, 1fr) 20rem;
}

/* Column */
@media (max-width: 1180px), (max-height: 560px) {
  main { grid-template: "stage header" auto "stage notes" auto "stage hand" minmax(0, 1fr) / minmax(0, 1fr) var(--column-of-panels); }
  main #distant { inset: 0 var(--column-of-panels) 0 0; }

  main .masthead { display: flex; align-items: center; justify-content: space-between; gap: 0.3rem; padding: 0.5rem 0.6rem; }
  .masthead hgroup { gap: 0; }
  .masthead h1 { font-size: 1.3rem; }
  .masthead #level { margin: 0; font-size: 0.85rem; }
  .masthead .caption { display: none; }

  main .notes { margin: 0 0.5rem; }
  .notes #notice { margin-bottom: 0.25rem; padding: 0.25rem 0.75rem; font-size: 0.85rem; line-height: 1.2; text-align: center; text-wrap: balance; }

  /* The height is fixed here, or the net above would jump as the words changed. */
  .notes #notebook { align-content: center; height: 3.2rem; padding: 0 0.5rem; font-size: 0.85rem; line-height: 1.2; text-align: center; }
  #notebook h2, #notebook .detail { display: none; }
  #notebook .working { display: flex; align-items: center; justify-content: center; gap: 0.3rem; font-size: min(0.85rem, 3.3vw); }
  #notebook .term { min-width: 2.5em; font-size: 0.9em; line-height: calc(2.5em - 4px); }

  main .tray { align-self: start; margin: 0.4rem 0.5rem; padding: 0.6rem; gap: 0.3rem; --slot: 3.4rem; }
  .tray #news { font-size: 0.875rem; line-height: 1.3; min-height: 2lh; }
}

/* Stacked */
@media (max-width: 1180px) and ((orientation: portrait) or (width < 35.5rem)) {
  main { grid-template: "header" auto "stage" minmax(var(--least-stage, 16rem), 1fr) "notes" auto "hand" auto / minmax(0, 1fr); height: auto; min-height: 100dvh; }
  main #distant { inset: 3.2rem 0 35%; }
  main .tray { max-height: none; }
}

/* Squat. The net takes the wheel, and a finger too once it's zoomed, so this leaves a strip of the
   window to scroll by. A stage of 232 pixels makes the rim 176 wide. */
@media (width < 35.5rem) and (orientation: landscape) {
  main { --least-stage: clamp(232px, 100dvh - 4rem, 16rem); }
}

/* Small */
@media (max-width: 600px), (max-height: 560px) {
  .stage .viewport { inset: 0.4rem; --rope-width: 3px; }
  main .tray.crowded { --slot: 2.7rem; }
  .tray header { display: none; }

  /* There's just room for the pencil between the window's edge and the basket. */
  .stage .beside-zoom-buttons { left: 0.5rem; bottom: 0.6rem; }
  .stage .beside-zoom-buttons::before { width: 7.5rem; }
  #pencil-case button { min-height: 2.1rem; padding: 0 0.5rem; font-size: 0.8rem; }
}

/* Upright phone. It has no width to spare, and its own edges are the frame's sides. */
@media (max-width: 600px) and (orientation: portrait) {
  .stage .viewport { inset: 4px 0; --rope-width: 2px; }
}

/* Short phone. The net comes first, and the buttons below the verdict may need a scroll. */
@media (max-width: 600px) and (max-height: 740px) and (orientation: portrait) {
  /* A stage of 21.6rem makes the rim 272 pixels wide. */
  main:not(:has(.craft.flying)) { --least-stage: clamp(16rem, 150dvh - 38.4rem, 21.6rem); }

  /* A line that wrapped here would push the verdict out of view. */
  main .masthead { padding-block: 0.2rem 0; }
  .masthead h1 { font-size: min(1.3rem, 4.8vw); }
  .masthead #level { font-size: min(0.85rem, 3.5vw); }

  /* There's only room for two lines here. */
  .notes #notebook { height: 2.5rem; font-size: min(0.85rem, 3.6vw); }

  /* These slots put twelve balloons in two rows. */
  main .tray { margin-block: 0.2rem; padding-block: 0.25rem 0.4rem; gap: 0.2rem; --slot: 3.15rem; }
}
