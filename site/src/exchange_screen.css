.panels { display: grid; grid-template-columns: minmax(0, 1fr); align-items: start; gap: 1rem }
@media (width > 60rem) { .panels { grid-template-columns: minmax(0, 5fr) minmax(0, 3fr) } }
.changes:empty, .counts:empty { display: none }
