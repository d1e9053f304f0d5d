/* The board is maple in a walnut frame, in dark mode too. */
.board {
  --names: 13.5rem;
  --track: 1.75rem;
  --stay: 1.25rem;
  --maple: #ecd3a3;
  --groove: #5b3a1738;
  position: relative;
  overflow: hidden;
  isolation: isolate;
  color: var(--ink);
  background: var(--maple);
  border: 6px solid #5d3a1c;
  border-radius: 16px;
  box-shadow: 0 6px 16px #2a16053d;
  user-select: none;
}
.scroller { overflow-x: auto; scroll-padding-inline: calc(var(--names) + 1rem) 1rem }
.lanes { position: relative; min-width: calc(var(--names) + var(--weeks) * 2.1rem); padding-bottom: 1.1rem }

.lane { display: grid; grid-template-columns: var(--names) 1fr; background: var(--maple); border-bottom: 1px solid var(--groove) }
.lane:nth-child(even) { background: #f2ddb3 }
.names {
  position: sticky;
  left: 0;
  z-index: 6;
  display: grid;
  grid-template-columns: 1.1fr 1fr;
  align-items: center;
  gap: 0.4rem;
  padding-inline: 0.7rem 0.5rem;
  margin-bottom: -1px;
  background: inherit;
  border-bottom: inherit;
  border-right: 1px solid var(--groove);
}
.names > div { min-width: 0 }
.names b, .names span { display: grid; align-content: safe center; height: var(--track); overflow: hidden; line-height: calc(var(--track) / 2); overflow-wrap: anywhere }
.names b { font-family: var(--font-heading); font-size: 0.92rem }
.names span { margin-bottom: calc(var(--moves) * var(--stay)); font-size: 0.78rem; text-align: right }
.nights { position: relative }

.lane.months { height: 1.6rem; background: #dfc088 }
.month {
  position: absolute;
  overflow: hidden;
  font: 700 0.72rem/1.6rem var(--font-heading);
  letter-spacing: 0.1em;
  text-indent: 0.4rem;
  text-overflow: ellipsis;
  text-transform: uppercase;
}
.month + .month { border-left: 1px solid #5b3a1780 }

.mats { height: calc(0.6rem + var(--rows) * 3rem) }
.mat { position: absolute; top: calc(0.35rem + var(--row) * 3rem); z-index: 3; display: grid; justify-items: center; gap: 2px; width: auto; translate: -50%; color: inherit; background: none }
.mat b {
  display: grid;
  place-items: center;
  width: 1.9rem;
  height: 1.9rem;
  color: var(--ivory);
  font: 700 0.9rem var(--font-heading);
  background: #1f5c43;
  border-radius: 8px;
  box-shadow: inset 0 0 0 2px #1f5c43, inset 0 0 0 3px #e6c374aa, 0 2px 3px #2a160566;
}
.mat small { padding-inline: 1px; color: inherit; font-size: 0.62rem; line-height: 1.3; letter-spacing: -0.02em; white-space: nowrap; background: #f2ddb3 }
.mat.over b { color: #5d4526; background: #dcc08c; box-shadow: inset 0 1px 2px #2a160540 }
.mat[aria-current="true"] { z-index: 4 }
.mat[aria-current="true"] b { outline: 3px solid white }
.mat[aria-current="true"] small { font-weight: 700 }

/* Each night is a small hole, and each league night a larger one. */
.track {
  position: relative;
  padding-top: var(--track);
  background:
    radial-gradient(circle, #4a2c0e99 2px, transparent 2.8px) 0 0 / calc(100% / var(--weeks)) var(--track) repeat-x,
    radial-gradient(circle, #4a2c0e38 0.7px, transparent 1.3px) 0 0 / calc(100% / var(--weeks) / 7) var(--track) repeat-x;
  pointer-events: none;
}

/* A peg's size includes its rim, and on a track it's never more than two nights wide. */
.peg {
  --color: var(--ivory);
  display: block;
  box-sizing: border-box;
  width: 0.95rem;
  height: 0.95rem;
  background: radial-gradient(circle at 35% 30%, #ffffff8c, transparent 55%), var(--color);
  border: 1px solid #3a220b99;
  border-radius: 1rem;
  box-shadow: 0 1px 2px #2a160573;
}
.track .peg { position: absolute; top: calc(var(--track) / 2); z-index: 2; max-width: calc(2 * 100% / var(--weeks) / 7 - 0.5px); translate: -50% -50%; pointer-events: auto }
.peg.home { --color: var(--red) }
.peg.played { width: 0.7rem; height: 0.7rem; background: #f7ead0; border-color: #7d5f38; box-shadow: none }
.peg.played.home { background: #7d5f38 }
.peg.rearranged { border: 2px solid var(--blue) }
.peg.lost { z-index: 1; background: radial-gradient(circle, var(--ink) 2px, var(--maple) 2.8px); border: 1.5px dashed var(--red); box-shadow: none }

.hole { position: absolute; top: calc(var(--track) / 2); z-index: 4; width: max(7px, 100% / var(--weeks) / 7); min-width: 0; height: 24px; min-height: 0; translate: -50% -50%; background: #5fd39b; border: 1px solid #12452f; border-radius: 4px; pointer-events: auto; cursor: pointer }
.hole:hover { background: #12452f }

.flagged { background: #f7a823; border: 1px solid #a35f00; border-radius: 1rem }
.run { position: absolute; top: 2px; height: calc(var(--track) - 4px); margin-inline: -12px }

/* A move is a band behind the pegs. Its label starts with it, or sooner if it would leave the board. */
.elsewhere { background: #6b3a8c38; border: 1px solid var(--plum); border-radius: 3px }
.stay { display: flex; align-items: start; height: var(--stay); contain: inline-size }
.stay::before { content: ""; flex: 0 1 var(--left) }
.stay i { position: absolute; top: 6px; left: var(--left); z-index: 1; width: var(--width); height: calc(var(--track) - 5px) }
.stay span {
  z-index: 2;
  flex: none;
  min-width: var(--width);
  max-width: 100%;
  overflow: clip;
  padding-inline: 0.3rem;
  color: var(--ivory);
  font-size: 0.64rem;
  line-height: 0.8rem;
  text-overflow: ellipsis;
  white-space: nowrap;
  background: var(--plum);
  border-radius: 3px;
}
.stay b { position: sticky; left: calc(var(--names) + 0.3rem) }

.hatched { background: repeating-linear-gradient(135deg, #3b3f4a66 0 2px, #3b3f4a26 2px 7px) }
.shade { position: absolute; inset-block: 0; opacity: 0.45; pointer-events: none }
.span { position: absolute; inset-block: 1px; z-index: 1; min-width: 0; min-height: 0; border: 1.5px solid #3b3f4a; border-radius: 5px }

/* A label is centered on the line above its lane, where it fits between two tracks' pegs. */
.span span {
  position: absolute;
  top: -2.75px;
  left: 50%;
  max-width: 100%;
  overflow: hidden;
  padding-inline: 0.3rem;
  translate: -50% -50%;
  color: var(--ivory);
  font-size: 0.64rem;
  line-height: 0.75rem;
  text-overflow: ellipsis;
  white-space: nowrap;
  background: #3b3f4a;
  border-radius: 3px;
}

.overlay { position: absolute; inset: 0 0 0 var(--names); pointer-events: none }
.beam { position: absolute; inset-block: 5.2rem 1.1rem; width: 1.6rem; translate: -50%; background: #ffffff5c; border-inline: 1px solid #fff9 }
.today { position: absolute; inset-block: 5.2rem 0; border-left: 1.5px solid var(--blue) }
.today span { position: absolute; bottom: 0; padding-inline: 0.35rem; translate: -50%; color: white; font-size: 0.66rem; line-height: 1rem; background: var(--blue); border-radius: 3px; white-space: nowrap }

.board footer { display: flex; flex-wrap: wrap; justify-content: space-between; gap: 0.3rem 2rem; padding: 0.2rem 0.7rem 0.5rem; font-size: 0.78rem }
.board footer p { margin: 0; font-style: italic }
.key { display: flex; flex-wrap: wrap; gap: 0.3rem 1.1rem; margin: 0; padding: 0; list-style: none }
.key li { display: flex; align-items: center; gap: 0.4rem; margin: 0 }
.swatch { width: 1.6rem; height: 0.9rem }

/* Dragging. Where the board has to scroll, a finger on a lane scrolls it and doesn't draw. */
.mat:not(.over), .span { cursor: grab; touch-action: none }
.drawable { min-height: var(--track); cursor: crosshair }
.edge { position: absolute; inset-block: 0; width: min(12px, 40% + 4px); cursor: ew-resize }
.edge-start { left: -5px }
.edge-end { right: -5px }
.caption {
  position: fixed;
  inset: 3.4rem 1rem auto;
  z-index: 7;
  width: fit-content;
  margin: 0 auto;
  padding: 0.15rem 1rem;
  border: 2px solid var(--brass);
  border-radius: 1rem;
  color: var(--ivory);
  font-size: 0.85rem;
  font-weight: 600;
  line-height: 1.6rem;
  text-align: center;
  background: var(--ink);
  pointer-events: none;
}
.caption.refused { background: var(--red) }

@media (width >= 68rem) {
  .drawable { touch-action: pan-y }
}

@media (prefers-reduced-motion: no-preference) {
  .mat, .track .peg { transition: left 120ms ease-out }
}

@media (width < 50rem) {
  .board { --names: 8.6rem }
  .names { gap: 0.2rem; padding-inline: 0.3rem; grid-template-columns: 1fr 1.3fr }
  .names b { font-size: 0.7rem }
  .names span { font-size: 0.7rem }
}
