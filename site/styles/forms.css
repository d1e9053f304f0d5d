.pair { display: grid; grid-template-columns: repeat(auto-fit, minmax(9rem, 1fr)); gap: 0.8rem; align-items: start }
.apart { margin-right: auto }
dialog h2 { font-size: 1.45rem }

dialog.league { width: 48rem; max-width: calc(100vw - 1rem); padding-bottom: 0; scroll-padding-bottom: 5rem }
dialog.league form { max-width: none }
dialog.league fieldset .row { --gap: 0.4rem 1.3rem }
dialog.league footer { position: sticky; bottom: 0; flex-wrap: wrap; padding-block: 0.8rem; background: var(--popover); border-top: 1px solid var(--border) }
dialog.league footer .alert { width: 100%; margin: 0 }
.pubs { outline: none }
.pub-row { display: grid; grid-template-columns: minmax(0, 1fr) 8rem minmax(0, 1.2fr) 5.5rem; gap: 0.5rem; align-items: start; padding-block: 0.45rem; border-bottom: 1px solid var(--border) }
.pub-row.headings { font-size: 0.85rem }
.pub-row :is(input, select) { width: 100%; min-width: 0 }
.pub-row > small { grid-column: 1 / -1 }
.teams { display: grid; gap: 0.3rem }
.teams > div { display: flex; gap: 0.2rem }

@media (width < 40rem) {
  .pub-row { grid-template-columns: minmax(0, 1fr) 7.5rem }
  .pub-row.headings { display: none }
  .teams { padding-left: 1rem }
}
