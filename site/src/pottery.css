.clay { fill: var(--clay) }
.rim { fill: var(--rim) }
