.shortfalls { padding: 0.75rem 1rem; border-radius: var(--radius); background: var(--destructive-soft) }
ul { margin: 0; padding: 0; list-style: none }
li { display: grid; grid-template-columns: 1fr auto; column-gap: 1rem; margin-top: 0.6rem; overflow-wrap: anywhere }
li > :nth-child(even) { text-align: end }
