.periods { display: grid; gap: 0.5rem }
.period { display: grid; grid-template-columns: 8.5rem 1fr auto 1fr; align-items: center; gap: 0.5rem }
.period:last-child { margin-top: 0.5rem; padding-top: 1rem; border-top: 1px solid var(--border) }
.period.off :global(select) { border-style: dashed; color: var(--muted-foreground); opacity: 0.7 }

@media (max-width: 28rem) {
  .period { grid-template-columns: 7.75rem 1fr 1fr }
  .period > span { display: none }
}
