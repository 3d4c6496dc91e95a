.search { display: grid; grid-template-columns: minmax(0, 36rem) 7rem; align-items: start; gap: 1rem }
.guests { display: grid; gap: 6px }
