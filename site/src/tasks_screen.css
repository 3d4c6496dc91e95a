.task-title { display: grid; gap: 0.3rem; min-width: 13rem; padding-block: 0.35rem; font-weight: 600; overflow-wrap: anywhere }
.task-buttons { display: flex; justify-content: end; gap: 0.25rem }
