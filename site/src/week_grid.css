.calendar { display: grid; gap: 1.25rem; align-self: start }
.day { min-width: 0 }
.heading { display: flex; flex-direction: column; align-items: start; gap: 0.2rem; min-width: 0; padding-bottom: 0.4rem }
h3 { margin: 0; font-size: 0.85rem; font-weight: 500; color: var(--muted-foreground) }
h3 b { display: inline-grid; place-content: center; min-width: 1.7rem; height: 1.7rem; border-radius: 50%; font-size: 1rem; color: var(--foreground) }
.today h3 b { background: var(--primary); color: var(--primary-foreground) }

.deadline { display: flex; align-items: center; gap: 0.3rem; max-width: 100%; min-height: 0; font-size: 0.75rem; font-weight: 600; color: var(--ink) }
.deadline span { overflow: hidden; text-overflow: ellipsis; white-space: nowrap }
.deadline.missed { color: var(--destructive) }

.track { display: grid; grid-template-columns: minmax(0, 1fr); gap: 4px }
.hours, .working, .now { display: none }
.past .entry { opacity: 0.6 }

@media (min-width: 44rem) {
  .calendar { --half-hour: clamp(2rem, 4.6vh, 3rem); grid-template: auto auto / 4.25rem; grid-auto-flow: column; grid-auto-columns: minmax(0, 1fr); gap: 0 }
  .day { display: grid; grid-row: 1 / 3; grid-template: subgrid / minmax(0, 1fr) }
  .heading { padding-inline: 0.4rem }
  .hours { display: grid; grid-row: 2; grid-auto-rows: calc(2 * var(--half-hour)); padding-inline-end: 0.5rem; font-size: 0.72rem; text-align: end; color: var(--muted-foreground) }
  .hours { grid-column: 1; translate: 0 -0.7em }

  /* Hatching shows through wherever there's no working time. */
  .track {
    position: relative;
    overflow: hidden;
    height: calc((var(--last) - var(--first)) / 30 * var(--half-hour));
    outline: 1px solid var(--border);
    margin-inline-start: 1px;
    background: repeating-linear-gradient(135deg, var(--border) 0 1px, var(--muted) 1px 8px);
  }
  .working, .entry, .now {
    display: block;
    position: absolute;
    inset-inline: 0;
    top: calc((var(--start) - var(--first)) / 30 * var(--half-hour));
    height: calc(var(--length) * var(--half-hour));
  }
  .working { background: linear-gradient(to top, var(--secondary) 1px, var(--card) 1px) 0 0 / 100% var(--half-hour) }
  .entry { padding: 1px 3px 2px }

  /* Requests lie over the far side of the day, which they divide into lanes. */
  .request { --from: 38%; --to: 100% }
  .track .entry.request {
    --lane-width: calc((var(--to) - var(--from)) / var(--lanes));
    inset-inline: calc(var(--from) + var(--lane) * var(--lane-width)) auto;
    width: var(--lane-width);
    z-index: 1;
  }

  /* When the clocks go back, the hour that they repeat is drawn twice, side by side. */
  .entry.first_time { inset-inline-end: 50% }
  .entry.second_time { inset-inline-start: 50% }
  .request.first_time { --from: 19%; --to: 50% }
  .request.second_time { --from: 69% }

  .now { z-index: 2; height: 2px; background: var(--destructive); pointer-events: none }
  .nothing { display: none }
}

@media (prefers-reduced-motion: no-preference) {
  .entry { transition: top 0.4s, height 0.4s }
}
