.app { min-height: 100dvh; background: var(--sidebar) }

.top-bar {
  display: flex;
  align-items: center;
  gap: 4px;
  padding: 8px 20px;
  border-bottom: 1px solid var(--border);
  background: var(--card);
}
.top-bar h1 { display: flex; align-items: center; gap: 8px; margin: 0; font-size: 1.05rem }
.top-bar h1 svg { flex: none; width: 24px; height: 24px; color: var(--primary-text) }
.farm-name { flex: 1; margin-left: 12px; color: var(--muted-foreground) }

main {
  display: grid;
  grid-template-columns: minmax(0, 1fr) 390px;
  align-items: start;
  gap: 20px;
  max-width: 1560px;
  margin: 0 auto;
  padding: 16px 20px 40px;
  overflow-wrap: break-word;
}
.overview { display: grid; grid-template-columns: minmax(0, 1fr); gap: 12px }

.headline { display: flex; flex-wrap: wrap; align-items: center; gap: 8px 24px }
.headline hgroup { flex: 1 1 20rem; min-width: 0 }
.headline h2 { margin: 0; font-size: 1.4rem }
.headline p { margin: 0; color: var(--muted-foreground) }
.headline .week-name { color: var(--primary-text); font-weight: 600 }
.totals { display: flex; gap: 24px; margin: 0 }
.totals dt { font-size: 0.75rem; color: var(--muted-foreground) }
.totals dd { margin: 0; font-size: 1.1rem; font-weight: 600; font-variant-numeric: tabular-nums }

.cage-table {
  display: grid;
  grid-template-columns: minmax(0, 1fr);
  gap: 10px;
  grid-column: 1 / -1;
  padding: 16px;
  border: 1px solid var(--border);
  border-radius: 12px;
  background: var(--card);
}
.cage-table h2 { margin: 0; font-size: 1.15rem }

/* Ten columns only fit a small laptop or a sheet of A4 if their headings wrap. */
.cage-table.ahead thead :is(th, th *) { white-space: normal }
.cage-table.ahead thead button { height: auto; text-align: inherit }
@media screen and (min-width: 761px) and (max-width: 1200px) {
  .cage-table.ahead :is(th, td) { padding-inline: 6px }
  /* The names of currents and cages give way, so that the last column stays in view. */
  .cage-table.ahead td:is(.wrap, .current-name) { min-width: 5.5em; white-space: normal; overflow-wrap: anywhere }
}
@media screen and (min-width: 769px) and (max-width: 900px) {
  .cage-table.ahead :is(th, td) { padding-inline: 4px; font-size: 0.78rem }
}

@media (max-width: 960px) {
  main { grid-template-columns: minmax(0, 1fr); padding-inline: 12px }
  .top-bar { padding-inline: 12px }
  .top-bar h1 { flex: 1; font-size: 0.9rem }
  .farm-name { display: none }
}

@media (max-width: 560px) {
  .top-bar { flex-wrap: wrap }
  .top-bar h1 { flex-basis: 100%; font-size: 1.05rem }
}

dialog.help { width: 40rem; max-width: calc(100vw - 2rem) }
dialog.help h2 { margin: 0 }

@media print {
  main { display: block }
  .side-panel:not(.printed), .top-bar button, .map button, .map-hint { display: none }
  .week-picker button, .week-hint { display: none }
  .side-panel :is([role="tablist"], button, .swaps-hint) { display: none }
  .side-panel h2, .side-panel h2 + p { break-after: avoid }
  .swaps li { break-inside: avoid }
  .farm-name { display: block }
  .side-panel, .cage-table { margin-top: 16px }
  .cage-table table { font-size: 0.75rem }
  .cage-table :is(th, td) { padding-inline: 4px }
  .cage-table.ahead .wrap { min-width: 0 }
  .overview .current-picker strong { white-space: normal }
}
