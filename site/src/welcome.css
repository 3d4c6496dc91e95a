.welcome {
  display: grid;
  grid-template-columns: repeat(auto-fit, minmax(min(20rem, 100%), 1fr));
  place-content: center;
  align-items: center;
  gap: 2.5rem;
  min-height: 100dvh;
  max-width: 64rem;
  margin-inline: auto;
  padding: 1.5rem;
}
.wordmark { display: flex; align-items: center; gap: 0.5rem; font-size: 1.25rem; font-weight: 700; color: var(--primary-text) }
.pitch { font-size: clamp(1.6rem, 4vw, 2.4rem); font-weight: 700; line-height: 1.15; letter-spacing: -0.02em }
.sketch { display: flex; gap: 4px; font-size: 0.8rem; font-weight: 600 }
.sketch span { display: flex; flex: auto; align-items: center; gap: 0.3rem; padding: 0.9rem 0.6rem; border-radius: 6px; background: var(--tint-1); color: var(--ink-1) }
.sketch .booked { background: var(--primary); color: var(--primary-foreground) }
.sketch .due { flex: none; background: none; color: var(--muted-foreground) }
