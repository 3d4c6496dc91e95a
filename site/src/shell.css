/* The week fills the window, so the bar above it does too. */
.shell > header { padding-inline: 1.25rem }
nav .badge { border-radius: 1rem; background: var(--destructive-fill); color: var(--destructive-foreground); font-weight: 700 }

/* On a tablet, the whole bar would be wider than the window. */
@media (48rem < width < 64rem) {
  .shell > header { gap: 0.75rem }
  nav :global(svg), .wide-only { display: none }
}
