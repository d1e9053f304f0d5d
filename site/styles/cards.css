.card-tools { margin-bottom: 1rem }
.card-tools select { width: auto; max-width: 100% }
.fixture-cards { display: grid; grid-template-columns: repeat(auto-fill, minmax(min(23rem, 100%), 1fr)); gap: 1.2rem }
.card-slot { display: contents }

.fixture-card {
  padding: 1.1rem 1.1rem 0.9rem;
  color: #221a10;
  background: var(--ivory);
  border-radius: 10px;
  outline: 3px double #1f5c43;
  outline-offset: -9px;
  box-shadow: 0 2px 8px #2a160533;
  overflow-wrap: break-word;
}
.fixture-card header { margin-bottom: 0.4rem; font-family: var(--font-heading); text-align: center }
.fixture-card header p { margin: 0; font-size: 0.85rem }
.fixture-card .moved { color: var(--plum); font-weight: 700 }
.fixture-card h2 { margin: 0; color: #1f5c43; font-size: 1.6rem; line-height: 1.2 }
.fixture-card h2::before, .fixture-card h2::after { content: "♦" / ""; display: inline-block; margin-inline: 0.6rem; color: var(--red); font-size: 0.9rem; vertical-align: 0.2em }

/* A table's own layout either splits words that would fit, or overflows with one that won't. A grid
   widens all its tracks at the same rate, so a column of names has many that stop at its longest word,
   and one that goes on. That makes room for both columns' words first, and whole names after that.
   Nothing depends on there being just 64. It's enough that the one that goes on takes only a pixel or
   two from the other column's word. They're spelled out, since Chromium widens a repeat()'s as one. */
.fixture-card table {
  --word-track: minmax(0, min-content);
  --4-word-tracks: var(--word-track) var(--word-track) var(--word-track) var(--word-track);
  --16-word-tracks: var(--4-word-tracks) var(--4-word-tracks) var(--4-word-tracks) var(--4-word-tracks);
  --64-word-tracks: var(--16-word-tracks) var(--16-word-tracks) var(--16-word-tracks) var(--16-word-tracks);
  --name-column: var(--64-word-tracks) minmax(0, auto);
  display: grid;
  grid-template-columns: auto auto [against] var(--name-column) [pub] var(--name-column) [score] auto;
  width: 100%;
  font-size: 0.78rem;
}
.fixture-card :is(thead, tbody, tr) { display: contents }
.fixture-card tr > :nth-child(3) { grid-column: against / pub }
.fixture-card tr > :nth-child(4) { grid-column: pub / score }
.fixture-card :is(th, td) { align-content: center; height: auto; padding: 0.16rem 0.25rem; border-bottom: 1px solid #d9cdb4; font-size: inherit; line-height: 1.3 }
.fixture-card th, .fixture-card td:first-child { white-space: nowrap }
.fixture-card td:last-child { border-left: 1px solid #d9cdb4 }
.fixture-card td b { display: block; width: 1.3em; text-align: center; border-radius: 50% }
.fixture-card .side-home b { color: white; background: var(--red); print-color-adjust: exact }
.fixture-card .undated td:first-child { color: var(--red); font-style: italic }
.fixture-card .side-bye { font-style: italic }
.fixture-card footer { display: flex; justify-content: center; gap: 1rem; margin-top: 0.4rem; color: #65583f; font-size: 0.7rem }

/* Cards are printed two abreast, apart from any that's too tall for half a sheet's width. None is split
   between sheets unless it's taller than one. */
@media print {
  @page { margin: 10mm }
  html { font-size: 14px }
  .card-tools { display: none }
  .fixture-cards {
    --sheet-height: calc(297mm - 2 * 10mm); /* This is A4, upright, less the margins of @page above. */
    --card-gap: 4mm;
    display: flex;
    flex-wrap: wrap;
    gap: var(--card-gap);
    container-type: inline-size;
  }
  .fixture-card { padding-top: 0.9rem; background: none; border: 1px dashed #999; border-radius: 0; box-shadow: none }

  /* A card that's too tall for A4 at half its width takes the whole width. Only the browser knows how
     the names wrap, so it decides. It finds a slot's width by laying out the half-width card, and
     then an empty box, in columns that are a sheet tall. If the card overfills the first, the box
     starts a second. The card is then stretched to the slot, which grows if it's still too tall. */
  .card-slot { display: flex; flex-flow: column wrap; column-gap: var(--card-gap); max-height: var(--sheet-height); min-height: min-content; break-inside: avoid }
  .card-slot::after { content: "" }
  .card-slot::after, .fixture-card { width: calc(50cqw - var(--card-gap) / 2) }
  .fixture-card { flex: 1 0 auto; min-width: 100% }
}
