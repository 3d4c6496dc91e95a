.series { overflow-wrap: anywhere }
h3 { padding-inline-end: 2rem; font-size: 1.1rem }
.close { position: absolute; inset-block-start: 0.75rem; inset-inline-end: 0.75rem }
.close + .series { margin-top: 0 }
