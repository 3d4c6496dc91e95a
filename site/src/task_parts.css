.progress { display: flex; height: 6px; overflow: hidden; border-radius: 3px }
.progress > span { flex-grow: var(--halves) }
.finished { background: var(--ink) }
.scheduled { background: color-mix(in oklab, var(--ink) 22%, var(--tint)) }
.unplaced { background: repeating-linear-gradient(135deg, var(--destructive) 0 3px, var(--destructive-soft) 3px 6px) }
