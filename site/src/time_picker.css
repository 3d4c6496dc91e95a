.possible { --fill: var(--success-soft); --text: var(--success) }
.ask { --fill: var(--warning-soft); --text: var(--warning) }
.busy { opacity: 0.8; --fill: var(--secondary); --text: var(--muted-foreground) }

.legend { gap: 0.25rem 1.25rem; font-size: 0.8rem }
.swatch { display: inline-block; width: 0.75rem; height: 0.75rem; margin-inline-end: 0.4rem; border: 1px solid var(--text); border-radius: 3px; background: var(--fill); vertical-align: -1px }

.times { display: grid; gap: 0.75rem }
.day { display: grid; grid-template-columns: repeat(3, minmax(0, 1fr)); grid-auto-rows: minmax(2.5rem, auto); gap: 4px }
.day h3 { grid-column: 1 / -1; align-self: center; margin: 0; font-size: 0.9rem }

/* Its word goes under the time when there's no room beside it. */
.time { display: flex; flex-wrap: wrap; align-items: center; place-content: center space-between; gap: 0 0.3rem; min-height: 0; padding: 1px 0.6rem; border-radius: 6px; background: var(--fill); color: var(--text); font-weight: 600; line-height: 1; text-align: start; white-space: normal }
.time small { color: inherit; font-weight: 400; line-height: inherit }
.time:not(.busy):hover { box-shadow: inset 0 0 0 2px var(--text) }
.on-hold .times { filter: grayscale(1); opacity: 0.6 }
.reasons { display: grid; gap: 0.4rem; margin: 0; padding: 0; list-style: none }

@media (min-width: 56rem) {
  .times { display: flex }
  .day { flex: 1; max-width: 16rem; grid-template-columns: 1fr; grid-auto-rows: 2rem }
  .time { grid-row: var(--row); white-space: nowrap }
}
