@import "stet/look";
@palette { color: #4fe0c8; gray: cool }

html, body { height: 100%; overflow: hidden; background: #08142b; }
main { display: grid; grid-template-columns: var(--panel-width) 1fr; height: 100dvh; }

:root {
  --mint: #5ff0d2;
  --faint: #98a1c0;
  --line: #ffffff16;

  /* The map's controls need 20rem, which the panel gives up on a small phone that's held sideways. */
  --panel-width: clamp(15rem, 100vw - 20rem, 21rem);
}

/* The panel */

.panel {
  display: flex;
  flex-direction: column;
  gap: 0.55rem;
  padding: 0.8rem 1.4rem 0;
  overflow-y: auto;
  font-size: 0.85rem;
  color: #e8ebf7;
  background: #0c1020;
  border-right: 1px solid var(--line);
}

.panel section { padding-top: 0.55rem; border-top: 1px solid var(--line); }
.panel p { margin: 0.3rem 0 0; color: var(--faint); }
.panel h1 { margin: 0; font: 600 1.55rem/1.2 Georgia, serif; }
.panel h2 { margin: 0 0 0.3rem; font-size: 0.85rem; font-weight: 600; }

.answer > h2 { font-size: 0.79rem; text-wrap: wrap; }

.estimate {
  display: grid;
  grid-template-columns: 1fr auto;
  align-items: baseline;
  margin-bottom: 0.15rem;
}

.estimate strong { font-size: 1.15rem; font-variant-numeric: tabular-nums; }
.estimate.meeting strong { color: var(--mint); }
.panel .cost { grid-column: 1 / -1; min-height: 1lh; margin: 0.1rem 0 0; font-size: 0.75rem; }
.bar { position: relative; grid-column: 1 / -1; height: 0.55rem; }

.bar div {
  position: absolute;
  height: 100%;
  border-radius: 1rem;
  background: var(--yarn);
  transition: width 0.4s;
}

.bar .maybe { opacity: 0.15; }
.solo { --yarn: #7c8197; }

.shared {
  --yarn: repeating-linear-gradient(125deg, #ff5566 0 5px, #0c1020 5px 6px, #3fb8ff 6px 11px, #0c1020 11px 12px);
}

.meeting {
  --yarn: repeating-linear-gradient(125deg, #ffd23f 0 5px, #0c1020 5px 6px, #ff6fcf 6px 11px, #0c1020 11px 12px, #5ff0d2 12px 17px, #0c1020 17px 18px);
}

.verdict { display: flex; align-items: center; justify-content: space-between; height: 2.2rem; }
.verdict p { margin: 0; }
.verdict [role="status"] { color: inherit; }

.sliders { display: grid; gap: 0.1rem; }

/* Vans and Seats share a row, since a window of 1400 by 850 has no room for another. */
.fleet { display: grid; grid-template-columns: 1fr 5.5rem; gap: 1.1rem; }

.sliders label {
  display: grid;
  grid-template-columns: 1fr auto;
  gap: 0;
  font-size: inherit;
  font-weight: 400;
}

.sliders label span { grid-column: 1; }
.sliders output { grid-column: 2; color: var(--mint); font-variant-numeric: tabular-nums; }
.sliders input { grid-column: 1 / -1; width: 100%; height: 1.4rem; min-height: 0; margin: 0; }
.presets { display: flex; align-items: center; gap: 0.35rem; margin-top: 0.15rem; }
.presets span { margin-right: auto; }

.figures { display: grid; grid-template-columns: 1fr 1fr; gap: 0.2rem 0.6rem; margin: 0; }
.figures div { display: flex; flex-direction: column-reverse; }
.figures dt { font-size: 0.78rem; font-weight: 400; color: var(--faint); }
.figures dd { margin: 0; font-size: 1.1rem; line-height: 1.2; font-variant-numeric: tabular-nums; }

.panel footer {
  display: flex;
  flex-wrap: wrap;
  align-items: end;
  justify-content: space-between;
  margin-top: auto;
  padding-block: 0.55rem;
  font-size: 0.75rem;
  background: inherit;
  border-top: 1px solid var(--line);
}

.panel footer > button { font-size: inherit; }

/* Long answers or a larger font push the map's figures out of sight, and not "How it works". */
@media (min-height: 50rem) and (orientation: landscape) {
  .panel { scroll-padding-bottom: 4rem; }
  .panel footer { position: sticky; bottom: 0; }
}

.legend {
  display: grid;
  grid-template-columns: auto auto;
  gap: 0.1rem 0.6rem;
  margin: 0;
  padding: 0;
  color: var(--faint);
}

.legend li { display: flex; align-items: center; gap: 0.25rem; margin: 0; }
.legend svg { color: #ffd23f; }
.legend .mint svg { color: var(--mint); }
.legend .red svg { color: #ff4d4d; }

.help, .report { width: min(46rem, 92vw); max-width: none; background: #12172b; }
.help .shortcuts { display: block; columns: 15rem; column-gap: 2rem; }
.panel dialog h2 { margin-bottom: 0.6rem; font-size: 1.2rem; outline: none; }
.panel .help p { margin: 0 0 0.7rem; color: inherit; }
.panel dialog button { margin-top: 1rem; }

.panel .report p { margin: 0.6rem 0; }
.panel .report .caveat { color: inherit; }
.report tr { --row-background: #12172b; height: auto; }
.report th, .report td { height: auto; padding-block: 0.35rem; white-space: normal; background: none; }
.report tbody tr:first-child, .report tr:has(.total) { font-weight: 600; color: var(--mint); }

/* The map */

.map { container-type: size; position: relative; overflow: hidden; min-height: 0; }

.map canvas {
  position: absolute;
  inset: 0;
  width: 100%;
  height: 100%;
  cursor: crosshair;
  touch-action: none;
}

.map canvas:focus-visible { outline: 2px solid var(--mint); outline-offset: -2px; }
.map canvas:not(:focus) ~ .crosshair, .map canvas:not(:focus-visible) ~ * #map-keys { display: none; }

.crosshair {
  z-index: 1;
  position: absolute;
  width: 1.5rem;
  height: 1.5rem;
  translate: -50% -50%;
  background:
    linear-gradient(#fff 0 0) center / 2px 100% no-repeat,
    linear-gradient(#fff 0 0) center / 100% 2px no-repeat;
  filter: drop-shadow(0 0 2px #000);
  pointer-events: none;
}

.no-gpu { position: absolute; inset: 45% 1rem auto; text-align: center; }

.district {
  position: absolute;
  translate: -50% -50%;
  font-size: 0.68rem;
  font-weight: 600;
  letter-spacing: 0.22em;
  text-transform: uppercase;
  white-space: nowrap;
  color: #d9dff5c0;
  text-shadow: 0 0 4px #0b0e1c, 0 0 4px #0b0e1c, 0 0 10px #0b0e1c;
  pointer-events: none;
  user-select: none;
}

/* What lies over the map shares one grid, so that nothing can cover anything else. */

.controls {
  position: absolute;
  inset: 0;
  display: grid;
  grid-template: "cards playback" minmax(0, 1fr) "toolbar toolbar" auto / minmax(0, 1fr) auto;
  align-items: start;
  gap: 0.4rem;
  padding: 0.75rem;
  pointer-events: none;
}

/* Only these keep a click from the map. */
.playback, .turned-away label, .van-card, .toolbar .glass, .zoomable-buttons { pointer-events: auto; }

.glass {
  padding: 0.3rem;
  color: #e8ebf7;
  background: #0c1020e0;
  border: 1px solid var(--line);
  border-radius: 0.7rem;
}

.glass button[aria-pressed="true"] { color: #06231d; background: var(--mint); }
.playback { grid-area: playback; display: flex; align-items: center; gap: 0.1rem; }
.playback time { padding: 0 0.6rem; font-variant-numeric: tabular-nums; }

.toolbar { grid-area: toolbar; display: grid; justify-items: center; gap: 0.3rem; }
.toolbar .glass { display: flex; gap: 0.1rem; }

.toolbar p {
  margin: 0;
  font-size: 0.8rem;
  text-align: center;
  color: #d9dff5;
  background: #0c1020c0;
  padding: 0.1rem 0.6rem;
  border-radius: 0.5rem;
}

.toasts { --toasts-inset: 4.2rem 0.75rem auto auto; }

/* The cards at the top left */

.cards {
  grid-area: cards;
  align-self: stretch;
  display: flex;
  flex-direction: column;
  align-items: start;
  gap: 0.4rem;
}

/* Who's turned away. The key's colors are those of scene/survey.stet. */

.turned-away { display: flex; flex-wrap: wrap; align-items: start; gap: 0.4rem; }

.turned-away label {
  display: flex;
  align-items: center;
  gap: 0.5rem;
  padding: 0.5rem 0.6rem;
  font-size: 0.8rem;
  white-space: nowrap;
}

.cards .key { flex: 1 1 16rem; margin: 0; padding: 0.15rem 0.7rem; font-size: 0.72rem; line-height: 1.4; }
.key li { display: flex; align-items: center; gap: 0.55rem; margin: 0; }
.key li::before { content: ""; flex: none; width: 0.6rem; height: 0.6rem; }
.key .diamond::before { rotate: 45deg; border: 1.5px solid #ffb52e; background: #ffb52e70; }
.key .outline::before { height: 2px; background: #b9c8ff; }

/* The van's card. Its dyes are those of scene/dyes.stet. */

.van-card {
  width: 15.5rem;
  max-height: calc(0.55 * (100cqh - 1.5rem));
  overflow-y: auto;
  padding: 0.3rem 0.3rem 0.6rem 0.8rem;
  font-size: 0.8rem;
}

.van-card header { display: flex; align-items: center; gap: 0.6rem; }
.van-card h2 { margin: 0; font-size: 0.95rem; }
.van-card header span { margin-right: auto; color: var(--faint); }
.van-card p { margin: 0; color: var(--faint); }

.van-card ol {
  margin: 0;
  padding: 0 0.5rem 0 0;
  list-style: none;
  font-variant-numeric: tabular-nums;
}

.van-card li { display: flex; align-items: center; gap: 0.45rem; margin: 0; }

.van-card li::before {
  content: "";
  width: 0.7rem;
  height: 0.7rem;
  border: 2px solid var(--dye);
  border-radius: 50%;
}

.van-card li.drop_off::before { background: var(--dye); }
.van-card small { margin-left: auto; font-size: 0.72rem; color: var(--faint); }
.dye-0 { --dye: #ff5566; }
.dye-1 { --dye: #3fb8ff; }
.dye-2 { --dye: #ffd23f; }
.dye-3 { --dye: #b877ff; }
.dye-4 { --dye: #8ce04a; }
.dye-5 { --dye: #ff6fcf; }
.dye-6 { --dye: #ff9236; }
.dye-7 { --dye: #6482ff; }

/* Where the map is narrow, the tools keep only their icons, and the labels shrink. */

@container (max-width: 50rem) {
  .toolbar button span { position: absolute; clip-path: inset(50%); width: 1px; overflow: hidden; }
  .district { font-size: 0.55rem; letter-spacing: 0.14em; }
}

/* Narrower still, the switch wraps beside the speeds, and the key and the card go under both. */

@container (max-width: 32rem) {
  .controls {
    grid-template:
      "switch playback" auto
      "key key" auto
      "card card" minmax(0, 1fr)
      "toolbar toolbar" auto / 1fr auto;
    gap: 0 0.3rem;
    padding: 0.5rem;
  }

  .cards, .turned-away { display: contents; }

  .turned-away label {
    grid-area: switch;
    place-self: stretch start;
    gap: 0.35rem;
    padding: 0.2rem 0.4rem;
    font-size: 0.72rem;
    line-height: 1.1;
    white-space: normal;
  }

  .playback time { padding-inline: 0.2rem; }
  .cards .key { grid-area: key; margin-top: 0.3rem; }
  .van-card { grid-area: card; max-height: min(100% - 0.6rem, 30cqh); margin-top: 0.3rem; }
  .toolbar { justify-items: start; }
  .toolbar p { text-align: left; font-size: 0.72rem; }
}

/* A low map has no room for the hints as well as the key and a van's card. */

@container (max-height: 24rem) {
  .controls:has(.key):has(.van-card) .toolbar p { display: none; }
}

/* In a small window, notices would cover the map's controls, so they go over the panel. */

@media (max-width: 60rem), (max-height: 30rem) {
  .toasts { --toasts-inset: auto auto 0.5rem 0.5rem; width: calc(var(--panel-width) - 1rem); }
}

@media (max-width: 41rem) and (orientation: landscape) {
  .panel { padding-inline: 0.6rem; }
}

/* On an upright phone, the panel goes under the map. */

@media (max-width: 46rem) and (orientation: portrait) {
  :root { --panel-width: 100vw; }
  main { grid-template: 58% 42% / 1fr; }
  .report { padding-inline: 0.8rem; }
  .report th, .report td { padding-inline: 0.2rem; font-size: 0.72rem; }
  .panel { order: 1; border-right: 0; border-top: 1px solid var(--line); }
}
