.block { display: flex; flex-direction: column; align-items: stretch; justify-content: start; gap: 0; overflow: hidden; width: 100%; height: 100%; min-height: 0; padding: 0.5rem 0.7rem; border-radius: 5px; line-height: 1.2; text-align: start }
.block:hover { filter: brightness(0.96) }
b, small { flex: none; overflow: hidden; text-overflow: ellipsis; white-space: nowrap }

/* In a narrow block, a range is broken between its times, and never inside one. */
small { font-weight: 400; color: inherit; white-space: normal }
time { white-space: nowrap }

.repeats { display: inline-flex; margin-inline-end: 0.3em; vertical-align: -0.1em }
.repeats :global(svg) { width: 1em; height: 1em }

.focus { background: var(--tint); color: var(--ink) }
.accepted { background: var(--primary); color: var(--primary-foreground) }
.waiting { border: 1.5px dashed var(--warning-mark); background: var(--warning-soft); color: var(--warning) }

@media (min-width: 44rem) {
  .block { padding: 2px 0.45rem; font-size: 0.78rem }
  small { font-size: 0.68rem }
  .one-line { max-height: 1lh }
  .roomy { display: -webkit-box; -webkit-box-orient: vertical; -webkit-line-clamp: 2; margin-block: 2px; white-space: normal }
}
