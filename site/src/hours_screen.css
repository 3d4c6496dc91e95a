.columns { --column-width: 25rem }
.periods { display: grid; gap: 0.5rem }

/* The times are never squeezed, and go under the day's name when there's no room beside it. */
.period { display: flex; flex-wrap: wrap; align-items: center; gap: 0.25rem 0.5rem }
.period > label { min-width: 9.7em }
.from-to { display: flex; flex: 1; align-items: center; gap: 0.5rem }
.from-to :global(select) { flex: 1; width: auto; min-width: max-content }

.period:last-child { margin-top: 0.5rem; padding-top: 1rem; border-top: 1px solid var(--border) }
.period.off :global(select) { border-style: dashed; color: var(--muted-foreground); opacity: 0.7 }

@media (max-width: 28rem) {
  .periods { gap: 0.75rem }
  .period > label { min-width: 8.85em }
  .from-to > span { display: none }
}
