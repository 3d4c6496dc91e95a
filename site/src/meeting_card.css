.meeting { overflow-wrap: anywhere }
h3 { padding-inline-end: 2rem; font-size: 1.1rem }
.close { position: absolute; inset-block-start: 0.75rem; inset-inline-end: 0.75rem }
.close + .meeting { margin-top: 0 }
.note { white-space: pre-wrap }
.attendees { display: grid; gap: 0.4rem; margin: 0; padding: 0; list-style: none }
.attendees li { display: flex; align-items: center; gap: 0.6rem; margin: 0 }
.name { flex: 1 }
