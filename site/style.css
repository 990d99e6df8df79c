@import "stet/look";

/* This is only for the named screens below, which the build turns into plain media queries. The
   page uses none of Tailwind's classes. */
@import "tailwindcss/utilities" source(none);

@palette { color: #f0b654; gray: cool }

/* Each color that's used in more than one place. src/drawing/colors.stet reads these for the canvas,
   so write each as six hex digits and a semicolon. */
:root {
  --panel: #16141c;
  --line: #2b2836;
  --sun: #f5c76e;
  --soft-text: #c6c3d2;
  --bad-news: #ff7b87;

  --bedrock: #0e0c11;
  --deep-rock: #2e1b1f;
  --rock: #4d2724;
  --rock-marking: #be7864;
  --slab: #3f4a69;
  --heap: #8a4a32;
  --fern: #8fe0a4;
  --roost: #d9a8ff;

  --pillar: #e4e9f3;
  --pillar-side: #8590a8;
  --cracked-pillar: #f3e5b5;
  --cracked-pillar-side: #a08e62;
  --crack: #3a2a10;
  --lettering: #1b1d2c;

  --path: #5ff0ff;
  --about-to-fall: #ffd682;
  --peril: #ff5d6c;

  --font-heading: "Iowan Old Style", "Palatino Linotype", Palatino, Georgia, serif;
}

/* There are three kinds of small screen, and each includes the one before it. A narrow one has no
   room for the panel beside the cave, a phone may also be on its side, and a small one may be a
   laptop's low window. */
@custom-variant narrow {
  @media (width < 50rem) and (orientation: portrait), (width < 36rem) { @slot; }
}

@custom-variant phone {
  @variant narrow { @slot; }
  @media (height < 36rem) { @slot; }
}

@custom-variant small {
  @variant narrow { @slot; }
  @media (height < 42rem) { @slot; }
}

/* The page */

body { background: var(--bedrock) }

.app {
  display: grid;
  grid-template: auto minmax(0, 1fr) / minmax(0, 1fr) 20rem;
  height: 100dvh;
}

.app > header {
  display: flex;
  align-items: center;
  gap: 0.4rem;
  grid-column: 1 / -1;
  padding: 0.6rem 1.1rem;
  border-bottom: 1px solid var(--line);
  background: var(--panel);
}

h2 { font-family: var(--font-heading) }
h1 { margin: 0 auto 0 0; color: var(--sun); font-size: 1.4rem }
h1 span { color: var(--muted-foreground); font-size: 1rem; font-style: italic; font-weight: 400 }

/* Where there's no room for their labels, the header's buttons are just icons. */
@media (width < 58rem) {
  .app > header button span { display: none }
}

.stage { position: relative }
.board, canvas { position: absolute; width: 100%; height: 100%; touch-action: manipulation }
canvas:focus-visible { outline-offset: -3px }
.board.over-pillar { cursor: pointer }

/* A hint goes over the cave, since on a small screen most of the panel is out of sight. */
.hint {
  position: sticky;
  top: 0;
  margin: 0;
  background: color-mix(in srgb, var(--panel) 85%, transparent);
  color: var(--sun);
  line-height: 1.7;
  text-align: center;
  pointer-events: none;
}

/* The panel */

aside {
  --gap: 1rem;
  display: flex;
  flex-direction: column;
  gap: var(--gap);
  overflow-y: auto;
  padding: 1.1rem;
  border-left: 1px solid var(--line);
  background: var(--panel);
}

aside section { display: grid; gap: 0.45rem }
aside :is(h2, h3, p, dl) { margin: 0 }
aside h2 { font-size: 1.55rem; line-height: 1.15 }
aside p { font-size: 0.9rem; line-height: 1.45 }

/* These belong with what's above them, so the margin shrinks the panel's gap to a section's. */
aside p:is(.advice, .report) { flex: none; margin-top: calc(0.45rem - var(--gap)) }
.advice { color: var(--soft-text) }
.report { min-height: 2lh; color: var(--muted-foreground) }

/* A made cave's name and its button mustn't push the survey out of sight. */
.intro { position: relative }
.intro.made h2 { font-size: 1.1rem; overflow-wrap: anywhere }

/* The button is taller than the small heading beside it, so it's raised to keep clear of the name. */
.intro button { position: absolute; top: -0.45rem; right: 0; min-height: 0; height: 1.65rem }

aside h3, .goals dt {
  color: var(--muted-foreground);
  font: 600 0.68rem var(--font-sans);
  letter-spacing: 0.04em;
  text-transform: uppercase;
  white-space: nowrap;
}

.goals {
  display: flex;
  justify-content: space-between;
  padding: 0.7rem 0;
  border-block: 1px solid var(--line);
  scroll-margin-top: 0.25rem;
}

.goals dd {
  display: flex;
  align-items: center;
  gap: 0.35rem;
  margin: 0.15rem 0 0;
  font-size: 1.35rem;
  font-weight: 650;
  font-variant-numeric: tabular-nums;
}

.ferns dd { color: var(--fern) }
.roosts dd { color: var(--roost) }
.roosts.lost dd { color: var(--bad-news) }

.pillars { display: flex; flex-wrap: wrap; gap: 0.5rem }

.pillars button {
  width: 2.6rem;
  height: 2.6rem;
  padding: 0;
  border: 0;
  border-radius: 50%;
  background: var(--pillar);
  box-shadow: inset 0 -4px var(--pillar-side);
  color: var(--lettering);
  font-size: 1.05rem;
  font-weight: 700;
}

.pillars .cracked { background: var(--cracked-pillar); box-shadow: inset 0 -4px var(--cracked-pillar-side); border: 2px dashed var(--crack) }
.pillars .gone { border: 1px dashed; background: none; box-shadow: none; color: var(--muted-foreground) }

.profile { width: 100%; max-width: 18rem; border-radius: 0.5rem; background: var(--bedrock) }
.profile :is(.load, .sprig) { fill: none; stroke-width: 3; stroke-linecap: round; stroke-linejoin: round }
.profile .load { stroke: var(--path) }
.profile .sprig { stroke: var(--fern) }
.profile .start { fill: var(--path) }
.profile .ground { fill: var(--deep-rock) }
.profile .wall { fill: var(--rock) }
.profile .daylight { fill: var(--sun); opacity: 0.3 }
.profile .roof { fill: #4a5678 }
.profile .roof.heavy { fill: var(--heap) }
.profile .rubble { fill: #a5644a }
.profile .pillar { fill: var(--pillar) }
.profile .pillar.cracked { fill: var(--cracked-pillar) }
.profile .bat { fill: var(--roost) }
.forecast { color: var(--sun) }

/* The end of an attempt. Its card is in the panel, where it neither covers nor moves the cave. */

/* With no card this is empty, but it can't be hidden, since it catches the focus as the card goes.
   The margin takes back the gap that it would add to the panel. */
.outcome:not(:has(.ending)) { margin-top: calc(-1 * var(--gap)) }

.ending {
  display: grid;
  gap: 0.6rem;
  padding: 0.7rem 0.8rem;
  border: 1px solid #7a3a48;
  border-radius: 0.9rem;
  background: var(--bedrock);
}

.ending h2 { font-size: 1.3rem }
.ending .row { gap: 0.4rem }
.ending button { flex: auto; padding-inline: 0.5rem }
.ending.won { border-color: var(--sun); box-shadow: inset 0 0 2rem color-mix(in srgb, var(--sun) 15%, transparent) }
.ending.won h2 { color: var(--sun) }

.wave {
  position: absolute;
  inset: 0.8rem 0 auto;
  margin: 0;
  color: var(--sun);
  font: italic 1.6rem var(--font-heading);
  text-align: center;
  text-shadow: 0 0 0.6rem #000;
  pointer-events: none;
}

@media (prefers-reduced-motion: no-preference) {
  .ending, .wave { animation: rise 0.35s ease-out }
}

@keyframes rise { from { opacity: 0; translate: 0 0.7rem } }

/* On a small screen, the survey is compact and has a fixed height. If it grew, a touch on a lettered
   button would move that button from under the finger, and a mouse couldn't scroll to the rest. */

@variant small {
  aside { --gap: 0.6rem; padding-block: 0.6rem }

  aside .inspector {
    flex: none;
    grid-template-columns: 1fr auto;
    align-content: safe center;
    align-items: center;
    column-gap: 0.7rem;
    height: 7.5rem;
    overflow-y: auto;
  }

  .inspector h3 { display: none }
  .inspector p { grid-column: 1 / -1 }
  .inspector .finding { grid-area: 1 / 1 }
  .profile { grid-area: 1 / 2; width: 7rem }
}

/* On a phone, whichever way up, the cave has to be in sight with the survey and the report. So the
   rest is tighter, and the advice and the lettered buttons come last. */

@variant phone {
  aside { --gap: 0.45rem }
  aside h2 { font-size: 1.2rem }
  aside p { font-size: 0.85rem; line-height: 1.3 }
  aside section { gap: 0.25rem }
  aside .goals { padding-block: 0.2rem }
  .goals dd { margin: 0; font-size: 1.05rem }
  aside .inspector { height: 6.5rem }
  .ending { gap: 0.35rem; padding: 0.4rem 0.6rem 0.5rem }
  .report { order: 1 }
  .advice, .strikes { order: 2 }
  .intro.made h2 { overflow: hidden; text-overflow: ellipsis; white-space: nowrap }
  .intro:has(button) h2 { margin-right: 2.6rem }
  .intro button { inset: auto 0.4rem 0 auto }
  .intro button span { display: none }
}

/* On a narrow screen, the panel's parts go above and below the cave, and the page scrolls. */

@variant narrow {
  .app { display: flex; flex-direction: column; height: auto; min-height: 100dvh; background: var(--panel) }
  .app > header { order: -2; gap: 0; padding: 0.1rem 0.4rem 0.1rem 1rem }
  .app > header button { min-width: 0; padding-inline: 0.55rem }
  h1 { font-size: 1.2rem }
  h1 span, .intro h3 { display: none }
  aside { display: contents }
  aside > :is(section, p, .goals) { padding-inline: 1rem }
  .intro, .goals { order: -1; padding-block: 0.2rem }
  .advice, .strikes { padding-block: 0.5rem }
  .ending { margin: 0.25rem 0.5rem; text-align: center }

  /* There are no gaps here to take back. */
  .outcome:not(:has(.ending)) { margin: 0 }

  /* The cave gets the screen less 18.5rem. The header, the name and the goals take about 7rem above
     it, and the survey and the report up to 9rem below, which leaves a glimpse of the advice. At its
     least, 24rem, they all still fit 360x640. */
  .stage { height: max(24rem, 100svh - 18.5rem) }

  /* Upright, and from 360 pixels wide, a survey takes four lines at most. */
  @media (width >= 22.5rem) and (orientation: portrait) {
    aside .inspector { height: 5.6rem }
  }
}

/* Dialogs */

dialog { border: 1px solid var(--line); background: var(--panel) }
dialog > header { display: flex; align-items: center; justify-content: space-between }
dialog > footer { display: flex; flex-wrap: wrap; align-items: center; gap: 0.6rem }
dialog > footer p { flex: 1 1 14rem; margin: 0 }
dialog h2 { margin: 0; font-size: 1.55rem }
dialog.atlas { width: min(56rem, 100vw - 2rem); max-width: none }

.caves { display: grid; grid-template-columns: repeat(auto-fill, minmax(min(11rem, 44%), 1fr)); gap: 0.6rem }

.caves button {
  display: grid;
  align-content: start;
  gap: 0.1rem;
  padding: 0.5rem 0.7rem;
  border: 1px solid var(--line);
  border-radius: 0.6rem;
  background: var(--bedrock);
  text-align: start;
}

.caves button:is(:hover, [aria-current="true"]) { border-color: var(--sun) }
.caves small { color: var(--muted-foreground) }
.caves svg { width: 100%; height: auto }
.caves path { stroke-width: 5; stroke-linecap: round }
.caves .tube { stroke: #30364e; stroke-width: 9 }
.caves .fern { stroke: var(--fern) }
.caves .roost { stroke: var(--roost) }
.caves .pillar { stroke: var(--pillar) }
.caves .finished .tube { stroke: #94702f }
.caves .finished small { color: var(--sun) }

dialog.help { width: min(38rem, 100vw - 2rem); max-width: none; font-size: 0.92rem }
.rules { display: grid; gap: 0.8rem; padding: 0; list-style: none }
.rules li { display: flex; align-items: center; gap: 0.9rem; margin: 0 }
.rules p { margin: 0 }
.rules strong { display: block }

.mark {
  display: grid;
  flex: none;
  place-items: center;
  width: 2.6rem;
  height: 3rem;
  clip-path: polygon(50% 0, 100% 25%, 100% 75%, 50% 100%, 0 75%, 0 25%);
  font-weight: 700;
}

.pillar .mark { background: var(--pillar); color: var(--lettering); clip-path: circle(1.25rem) }
.cracked .mark { background: var(--cracked-pillar); color: var(--lettering); clip-path: circle(1.25rem) }
.slab .mark { background: var(--slab) }
.heap .mark { background: var(--heap) }

/* The maker */

.easel, .easel canvas { cursor: crosshair; touch-action: none; user-select: none }
.bench .row { gap: 0.4rem }
.bench .row button { flex: auto }

.particulars { display: grid; grid-template-columns: minmax(0, 1fr) 4.5rem; gap: 0.4rem }

/* This has a fixed height, so that the draft stays put as the button comes and goes in mid-stroke. */
.ruling { display: flex; flex: none; align-items: center; height: 2rem }
.ruling button { min-height: 0; height: 2rem; padding: 0 0.45rem; font-size: 0.8rem; white-space: nowrap }
.ruling:has(button) .verdict { padding-right: 0.3rem; font-size: 0.95rem; line-height: 1rem }

.judgment { display: flex; flex: 1; align-items: baseline; justify-content: space-between }
.judgment p { font-size: 1.1rem; font-weight: 650 }
.verdict { color: var(--bad-news) }
.verdict.good { color: var(--fern) }
.verdict.pending { color: var(--muted-foreground) }
.answer { color: var(--sun) }

/* This has a fixed height, so that the brushes stay put as the pointer moves. */
.remarks { flex: none; height: 4rem; overflow-y: auto }
.remark { color: var(--soft-text) }
.refusal, .unsaved { color: var(--bad-news) }

.brushes { display: grid; grid-template-columns: 1fr 1fr; gap: 0.15rem }

.brushes label {
  position: relative;
  display: flex;
  align-items: center;
  gap: 0.4rem;
  padding: 0.2rem 0.3rem;
  border-radius: 0.5rem;
  font-size: 0.75rem;
  white-space: nowrap;
}

.brushes label:has(:checked) { background: var(--line); box-shadow: inset 0 0 0 2px var(--sun) }
.brushes label:has(:focus-visible) { outline: 2px solid #fff }
.brushes input { position: absolute; z-index: 1; inset: 0; width: 100%; height: 100%; opacity: 0 }
.brushes .mark { width: 1.6rem; height: 1.85rem; background: var(--slab) }
.paint-rock .mark { background: var(--rock) }
.paint-thick .mark { background: var(--heap) }
.paint-skylight .mark { background: #d7ae5a; color: var(--lettering) }
.paint-pillar .mark { background: var(--pillar); color: var(--lettering); clip-path: circle(0.8rem) }
.paint-cracked_pillar .mark { background: var(--cracked-pillar); color: var(--lettering); clip-path: circle(0.8rem) }
.paint-fern .mark { background: #0e3028; color: var(--fern) }
.paint-roost .mark { background: #2d1c4f; color: var(--roost) }
.paint-none .mark { background: none; color: var(--path) }

/* On a phone, the whole maker is in sight, since a finger on the draft doesn't scroll. */

@variant phone {
  aside.bench { --gap: 0.2rem; padding: 0.3rem 0.5rem }
  .bench :is(button, select, .particulars input) { min-height: 0; height: 2rem; padding-block: 0 }
  .remarks { height: 2.25rem }
  .brushes { grid-template-columns: repeat(7, minmax(0, 1fr)); gap: 0 }
  .brushes label { flex-direction: column; gap: 0; padding: 0.15rem 0; white-space: normal }
  .brushes .name { padding-inline: 0.15rem; font-size: 0.6rem; line-height: 1.05; text-align: center }
  .particulars { grid-template-columns: minmax(0, 1fr) 7.5rem }
  .particulars label { display: flex; align-items: center; gap: 0.4rem }
  .particulars :is(input, select) { flex: 1; min-width: 0 }
}

/* On a narrow screen the grid is tall and thin, so the brushes go beside it. */

@variant narrow {
  .app.making {
    display: grid;
    grid-template: auto minmax(21rem, 1fr) / minmax(0, 1fr) 6.5rem;
    gap: 0.2rem 0;
    min-height: 100svh;
    padding-bottom: 0.3rem;
  }

  .making .stage { grid-area: 2 / 1; height: auto }
  .brushes { grid-area: 2 / 2; grid-template-columns: 1fr 1fr; align-content: space-evenly; padding: 0.2rem }
  .bench > :is(.ruling, .remarks, .row, .particulars) { grid-column: 1 / -1; padding-inline: 0.6rem }
}
