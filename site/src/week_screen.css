.week { display: grid; grid-template-columns: minmax(0, 1fr); align-content: start; gap: 1rem 2rem; width: 100%; max-width: 110rem; margin-inline: auto; padding: 1.25rem }
h1 { margin: 0; font-size: 1.4rem }
h2 { margin: 0 }
.totals { display: flex; flex-wrap: wrap; gap: 0 1.25rem; margin-block: 0; color: var(--muted-foreground) }
.totals b { color: var(--foreground) }

aside { display: grid; align-content: start; gap: 1rem }
aside > p { margin: 0 }
.figures { font-size: 0.72rem; color: var(--muted-foreground) }
.tasks { display: grid; gap: 0.6rem; margin: 0; padding: 0; list-style: none }
.tasks li { display: grid; gap: 0.35rem; margin: 0; padding: 0.7rem 0.8rem; border: 1px solid var(--border); border-radius: var(--radius); background: var(--card) }
.line { display: flex; align-items: center; justify-content: space-between; gap: 0.5rem }
.title { flex: 1; font-weight: 600; text-align: start; overflow-wrap: anywhere }
.title:hover { text-decoration: underline }

@media (min-width: 68rem) {
  .week { grid-template: auto 1fr / minmax(0, 1fr) 19.5rem }
  aside { grid-area: 1 / 2 / 3 }
}
