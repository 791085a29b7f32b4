.lead-chart { display: grid; gap: 1.25rem; margin: 0 }
.group-title { display: flex; flex-wrap: wrap; gap: 0 1rem; align-items: center; margin-bottom: 0.4rem }
.group-title h3 { display: flex }

.chart-row { display: grid; grid-template-columns: 13rem 1fr 1fr; gap: 0 0.5rem; margin-bottom: 2px }
.variety { display: grid; align-self: center; justify-items: start; padding-inline-start: 1.6rem }
.under { grid-column: 2 / -1; padding: 0.4rem 0.5rem 0.75rem }
.name { font-weight: 600 }
.name, .other-names { overflow-wrap: anywhere }
.cell {
  position: relative;
  display: grid;
  align-content: start;
  min-width: 0;
  padding: 0.3rem 0.5rem;
  border-radius: 4px;
  background: var(--tone-soft);
  text-align: center;
}

.head .cell { padding-block: 0.6rem; border-top: 3px solid var(--tone); color: var(--tone) }
.head strong { display: flex; gap: 0.4rem; align-items: center; justify-content: center }
.axis-key { display: flex; gap: 0.75rem; color: inherit }
.axis-key span { flex: 1; text-align: start }
.axis-key span:first-child { text-align: end }

/* The line down the middle of a track stands for the standards. */
.track { position: relative; height: 1.75rem; margin-inline: 1.4rem }
.track::after { content: ""; position: absolute; inset: 0 50%; outline: 1px solid var(--foreground) }
.bar { position: absolute; inset: 0.3rem auto 0.3rem 50%; border-radius: 0 3px 3px 0; background: var(--tone) }
.bar b { position: absolute; top: 50%; left: 100%; padding-inline: 0.35rem; translate: 0 -50%; font-size: 0.875rem }
.bar.behind { left: auto; right: 50%; border-radius: 3px 0 0 3px }
.bar.behind b { left: auto; right: 100% }
.bar.hollow { background: none; box-shadow: inset 0 0 0 1.5px var(--tone) }
.bar, .cell { print-color-adjust: exact }
.evidence, .times-ahead { color: var(--muted-foreground); font-size: 0.75rem }

@media (width < 48rem) {
  .chart-row { grid-template-columns: 1fr 1fr }
  .chart-row > :first-child, .under { grid-column: 1 / -1 }
  .variety { padding: 0.4rem 0 0.2rem }
}
