@import "stet/look";

@palette { color: #35b8f0 }

:root {
  --radius: 12px;
  --font-sans: ui-rounded, "Nunito", "Trebuchet MS", system-ui, sans-serif;
  --font-heading: var(--font-sans);
  --night: #0b1320;
  --slate: #18263a;
  --slate-light: #24374f;
  --water: #6fd0fb;
  --copper: #f0a067;
}

html, body { background: var(--night) }

main {
  display: grid;
  grid-template:
    "header header header" auto
    "tools stage side" minmax(0, 1fr)
    "tools caption side" auto
    / auto minmax(0, 1fr) 220px;
  gap: 10px 14px;
  height: 100dvh;
  padding: 10px 16px 14px;
  background: var(--night);
}

main > header {
  grid-area: header;
  display: flex;
  flex-wrap: wrap;
  align-items: center;
  justify-content: space-between;
  gap: 8px 16px;
}

h1 { margin: 0; color: var(--copper); font-size: 1.45rem; font-weight: 800 }
h1 span { color: var(--water) }

.actions { display: flex; gap: 6px }

.actions > button, .toolbox button {
  border: 0;
  background: var(--slate);
  font-weight: 600;
}

.actions > button { min-width: 42px; height: 42px }
:is(.actions, .toolbox) button:enabled:hover { background: var(--slate-light) }

.toolbox { grid-area: tools; display: flex; flex-direction: column; justify-content: center; gap: 18px }
.toolbox > div { display: flex; flex-direction: inherit; gap: 6px }

.toolbox button {
  flex-direction: column;
  gap: 4px;
  width: 76px;
  height: 62px;
  padding: 0;
  font-size: 0.8rem;
}

.toolbox button svg { width: 24px; height: 24px }
.toolbox button[aria-pressed="true"] { box-shadow: inset 0 0 0 3px var(--water); background: var(--slate-light) }

.sample {
  width: 40px;
  margin-block: 2px;
  border-radius: 3px;
  background: linear-gradient(#f6b583 10%, #cd7540 10% 30%, #35b8f0 30% 70%, #cd7540 70%);
}

/* The canvas is as large as fits, and always has the wall's shape. */
.stage { grid-area: stage; container-type: size; display: grid; place-items: center }

canvas {
  width: min(100cqw, 100cqh * 5 / 3);
  aspect-ratio: 5 / 3;
  border-radius: 18px;
  cursor: crosshair;
  touch-action: none;
  user-select: none;
}

/* It keeps its height, so that the wall doesn't move when the words change. */
main > footer { grid-area: caption; height: 2.9rem; line-height: 1.35; text-align: center }
main > footer p { margin: 0 }
.reading { color: var(--water); font-weight: 700 }
.advice { color: #c5d2e3; font-size: 0.92rem }
.turn-hint { display: none; margin: 0; color: var(--copper); font-size: 0.85rem; text-align: center }

aside {
  grid-area: side;
  display: flex;
  flex-direction: column;
  justify-content: safe center;
  gap: 12px;
  overflow-y: auto;
}

aside > section { padding: 12px 14px; border-radius: 16px; background: var(--slate) }

.total { flex: 9 1 190px; margin: 0; color: #c5d2e3; font-size: 0.9rem }
.total strong { color: var(--water); font-size: 2rem; font-weight: 800; line-height: 1.1 }

.meters { display: flex; flex-wrap: wrap; align-items: center; gap: 6px 8px }
.meters > :is(.shares, dl) { width: 100% }

/* Each radio button is unseen, and fills its half of the switch. */
.units { flex: 1 1 104px; display: flex; gap: 0; margin: 0; padding: 0; border: 0; border-radius: 12px; background: var(--night) }
.units label { position: relative; flex: 1; display: flex; align-items: center; justify-content: center; height: 42px; border-radius: inherit; font-size: 0.9rem; font-weight: 600 }
.units input { position: absolute; inset: 0; width: 100%; height: 100%; margin: 0; opacity: 0; cursor: pointer }
.units label:has(:checked) { box-shadow: inset 0 0 0 3px var(--water); background: var(--slate-light) }
.units label:has(:focus-visible) { outline: 2px solid white; outline-offset: 2px }

.shares {
  display: flex;
  gap: 1px;
  height: 14px;
  margin-bottom: 4px;
  overflow: hidden;
  border-radius: 7px;
  background: var(--night);
}

.share-pinprick { background: #b5e8ff }
.share-spout { background: var(--water) }
.share-gusher { background: #2494e0 }

.meters dl { display: block; margin: 0; font-size: 0.9rem }
.meters dl > div { display: flex; justify-content: space-between; gap: 8px }
.meters dt { color: #c5d2e3; font-weight: 400 }
.meters dd { margin: 0; font-weight: 700 }

input.name { height: 3.2rem; font-size: 1.6rem; font-weight: 800; letter-spacing: 0.08em; text-transform: uppercase }
dialog [role="alert"] { min-height: 1.5em; margin: 0 }
dialog, .floating-panel { background: var(--slate) }

.quests h2 { margin: 0 0 8px; color: var(--copper); font-size: 1.05rem }
.quests ul { display: grid; gap: 8px; margin: 0; padding: 0; font-size: 0.88rem; line-height: 1.25; list-style: none }
.quests li { position: relative; display: flex; gap: 8px; margin: 0 }
.quests svg { flex: none; width: 18px; height: 18px; color: #7389a6 }
.quests .done, .quests .done svg { color: #7fe58a }
.quests .done svg { animation: tick 0.5s }

@keyframes tick { 40% { scale: 1.7 } }

@media (prefers-reduced-motion: reduce) {
  .quests .done svg { animation: none }
}

.help h2 { color: var(--copper); outline: 0 }
.help ul { display: grid; gap: 8px; padding-left: 1.2em }
.help b { color: var(--water) }

.shelf { width: min(60rem, 100vw - 16px); max-width: none; max-height: calc(100dvh - 16px); padding: 0 14px 14px; scroll-padding-block: 70px 110px }
.shelf h2 { margin: 0; color: var(--copper) }

.shelf > header {
  position: sticky;
  top: 0;
  z-index: 1;
  display: flex;
  align-items: center;
  justify-content: space-between;
  margin: 0;
  padding-block: 10px;
  background: var(--slate);
}

.shelf > header button { width: 42px; height: 42px }

.cards {
  display: grid;
  grid-template-columns: repeat(auto-fill, minmax(clamp(136px, 22%, 200px), 1fr));
  gap: 10px;
  margin: 0;
  padding: 0;
  outline: 0;
  list-style: none;
}

.cards > li { display: grid; grid-template: 1fr auto / 100%; gap: 6px; margin: 0; padding: 7px; border-radius: 14px; background: var(--night) }
.cards > li:has([aria-current="true"]) { box-shadow: inset 0 0 0 3px var(--water) }
.face { position: relative; display: grid; grid-template-columns: 100%; align-content: start; gap: 6px; padding: 0; border-radius: 9px; background: none; text-align: center }
.face strong { overflow: hidden; overflow-wrap: anywhere; white-space: normal }
.face .badge { position: absolute; top: 5px; left: 5px }

.offers { display: grid; grid-template-columns: 1fr 1fr; gap: 4px }
.offers > button { height: 40px; padding: 0 4px; border: 0; background: var(--slate-light); font-size: 0.78rem; line-height: 1.1; white-space: normal }
.offers > button:only-child { grid-column: span 2 }
.throwing { width: 22rem }
.throwing .face { width: min(100%, 50dvh); margin: 10px auto }

.miniature, button .miniature { display: grid; place-items: center; width: 100%; height: auto; aspect-ratio: 5 / 3; border-radius: 9px; background: #1b2b44 }
.miniature path { fill: none; stroke: var(--copper); stroke-linecap: round; stroke-linejoin: round }
.miniature .bed { fill: #1f5a3c }
.miniature .hydrant { fill: #d8453a }

/* On a narrower screen the meters go underneath, so that the wall stays large. */
@media (max-width: 1099px) {
  main {
    grid-template:
      "header header" auto
      "tools stage" calc(100dvh - 142px)
      "tools caption" auto
      "side side" auto
      / auto minmax(0, 1fr);
    height: auto;
  }

  aside { flex-flow: row wrap; align-items: start; overflow: visible }
  aside > section { flex: 1 1 260px }
}

/* The buttons stay beside the title, by dropping their icons and then their words. */
@media (min-width: 971px) and (max-width: 1060px) {
  .actions > button:has(span) > svg { display: none }
}

@media (max-width: 970px) {
  .actions > button > span { display: none }
}

/* Upright, the tools go under the wall. */
@media (max-width: 1099px) and (orientation: portrait) {
  main {
    grid-template: "header" "stage" "caption" "tools" "side" / minmax(0, 1fr);
    align-content: start;
    min-height: 100dvh;
    padding-inline: 8px;
  }

  .stage { aspect-ratio: 5 / 3 }
  .toolbox { flex-flow: row wrap; gap: 6px 18px }
  canvas { border-radius: 10px }
}

@media (max-width: 560px) and (orientation: portrait) {
  main > header { justify-content: center }
  main > footer { height: 5.4rem; font-size: 0.92rem }
  .actions { justify-content: center; gap: 2px; width: 100% }
  .actions > button { flex: 0 1 42px; min-width: 0; padding: 0 }
  .turn-hint { display: block; width: 100% }
}

/* A phone on its side gives nearly all of its height to the wall. */
@media (max-height: 600px) and (orientation: landscape) {
  main {
    grid-template:
      "tools stage header" calc(100dvh - 52px)
      "caption caption caption" auto
      "side side side" auto
      / auto minmax(0, 1fr) auto;
    gap: 4px 8px;
    height: auto;
    padding: 6px 8px;
  }

  h1 { position: absolute; left: 0; clip-path: inset(50%) }
  main > footer { height: 2.4rem; font-size: 0.8rem }
  .advice { font-size: inherit }
  .actions { display: grid; grid-template-columns: 44px 44px }
  .actions > button { padding: 0 }
  .actions > button > span { display: none }
  .toolbox { flex-direction: row; align-items: center; gap: 6px }
  .toolbox > div { flex-direction: column }
  .toolbox button { width: 56px; height: 56px; font-size: 0.68rem }
  aside { flex-flow: row wrap; align-items: start; overflow: visible }
  aside > section { flex: 1 1 260px }
}
