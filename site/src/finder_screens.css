.search { display: grid; grid-template-columns: minmax(0, 36rem) 7rem; align-items: start; gap: 0 1rem; scroll-margin-block: 6rem }
.guests { display: grid; gap: 6px }

/* Its first line fits in the gap below. It takes its room while the name is still being typed, so
   that leaving the field doesn't move what's being pressed. */
.unpicked { grid-column: 1 / -1; margin: 0.4rem 0 calc(-1lh - 0.4rem) }
.held-back { visibility: hidden }
