/* The week fills the window, so the bar above it does too. */
.shell > header { padding-inline: 1.25rem }
nav .badge { border-radius: 1rem; background: var(--destructive-fill); color: var(--destructive-foreground); font-weight: 700 }
