/* The three panels under the board. */
.panels { display: grid; grid-template-columns: minmax(0, 5fr) minmax(0, 6fr) minmax(0, 3.6fr); gap: 1rem; align-items: start; margin-top: 1rem }
.panel { display: grid; grid-template-columns: minmax(0, 1fr); gap: 0.6rem; padding: 0.8rem 1rem 1rem; background: var(--card); border: 1px solid var(--border); border-radius: 14px; overflow-wrap: anywhere }
.panel header { display: flex; flex-wrap: wrap; align-items: center; gap: 0.3rem 0.6rem; min-height: 2rem }
.panel header .end { margin-left: auto }
.panel h2 { margin: 0; font-size: 1.35rem }
.panel p { margin: 0 }
.panel ul { display: grid; gap: 0.45rem; margin: 0; padding: 0; list-style: none }
.panel ul:empty { display: none }
.panel li { margin: 0 }

.match-list { max-width: 64rem; margin: auto; padding: 1rem 1.2rem; background: var(--background); border: 1px solid var(--border); border-radius: 14px }

form.inline { display: flex; flex-flow: row wrap; align-items: end; gap: 0.5rem }
form.inline button { align-self: end }
form.inline label { font-size: 0.8rem }

.round { outline: none }
.round ul { gap: 0 }
.round li { display: flex; align-items: center; gap: 0.6rem; padding-block: 0.35rem; border-top: 1px solid var(--border); line-height: 1.3 }
.round li > div { display: grid; flex: 1 }
.round li > :not(div) { flex: none; font-size: 0.8rem }
.round .link { justify-self: start; font-size: 0.8rem; text-align: left; white-space: normal }
.round label { align-items: center }
.round label input { margin-block: 0 }
.round b { font-weight: 600 }
.round em { color: light-dark(var(--blue), #8db9f5); font-style: normal; font-weight: 600 }

.flags p, .closures p, .moves p, .flags .link { font-size: 0.85rem; text-align: left }
.flags li { display: flex; align-items: center; gap: 0.6rem; padding: 0.35rem 0.6rem; color: var(--ink); background: #fcd88f; border-radius: 8px }
.flags li div, :is(.closures, .moves) li button { display: grid; gap: 0; justify-content: start; justify-items: start; line-height: 1.3 }
:is(.closures, .moves) li button { width: 100%; padding: 0.15rem 0.6rem; border-left: 4px solid #7b7f8a; border-radius: 0 6px 6px 0 }
:is(.closures, .moves) li button:hover { background: var(--muted) }
.moves li button { border-left-color: light-dark(var(--plum), #c9a0e0) }

/* The tray is lined with baize, and each match in it is a slip of card. */
.tray { background: radial-gradient(at 50% 0, #26684c, var(--baize)); border: 6px solid #5d3a1c; border-radius: 16px; padding: 0.5rem 0.7rem 0.7rem; box-shadow: inset 0 2px 10px #0007; outline: none }
.tray h2 { color: var(--brass) }
.tally { color: #dce9e0; font-size: 0.85rem }
.brass { color: var(--ink); background: var(--brass); border-color: transparent }
.brass:hover { background: #f2d694 }
.nothing { padding: 2rem 15%; color: #dce9e0; text-align: center; border: 1.5px dashed #ffffff45; border-radius: 10px }
.tray > h3 { margin: 0.2rem 0 0; color: var(--brass); font: 700 1.05rem var(--font-heading) }
.replays li { display: grid; grid-template-columns: 6.5rem 1fr; color: var(--ivory) }

.slip { display: flex; flex-wrap: wrap; align-items: baseline; justify-content: space-between; gap: 0.35rem 0.8rem; padding: 0.5rem 0.7rem 0.6rem; background: var(--ivory); border-radius: 8px; box-shadow: 0 2px 4px #0006 }
.slip.open { outline: 3px solid #5fd39b }
.slip h3 { margin: 0; font-size: 1.02rem }
.slip p { font-size: 0.78rem }
.slip .why { color: var(--muted-foreground) }
.offers { display: flex; flex-basis: 100%; flex-wrap: wrap; align-items: center; gap: 0.3rem }
.offers button { max-width: 100%; height: auto; white-space: normal }
.offers .link { margin-left: 0.3rem; font-size: 0.8rem }
.offer { color: #12452f; background: #e1f2e6; border: 1px solid #7fb596 }
.offer:hover { color: white; background: #1f5c43 }
.offer.tight:not(:hover) { background: none; border-style: dashed }

@media (prefers-reduced-motion: no-preference) {
  .slip { animation: drop 260ms ease-out }
}
@keyframes drop { from { translate: 0 -1.2rem; rotate: -1deg } }

@media (width < 72rem) {
  .panels { grid-template-columns: repeat(auto-fit, minmax(min(21rem, 100%), 1fr)) }
}
