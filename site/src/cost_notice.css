/* If it has to scroll, a shadow along its foot says that there are more tasks below. */
.shortfalls {
  padding: 0.75rem 1rem;
  border-radius: var(--radius);
  background:
    linear-gradient(var(--destructive-soft) 0 0) bottom / 100% 1rem no-repeat local,
    linear-gradient(transparent, color-mix(in srgb, var(--destructive) 35%, transparent)) bottom / 100% 0.75rem no-repeat,
    var(--destructive-soft);
}
ul { margin: 0; padding: 0; list-style: none }
li { display: grid; grid-template-columns: 1fr auto; column-gap: 1rem; margin-top: 0.6rem; overflow-wrap: anywhere }
li > :nth-child(even) { text-align: end }
