.house, .well { fill: #fffaf0; stroke: var(--ink); stroke-width: 2.5 }

.golden-thread { stroke: #ffbe1a; stroke-width: 18; stroke-linecap: round }

.trail { stroke: var(--ink); stroke-width: 5; stroke-linecap: round; stroke-dasharray: 0 13 }
.golden-spot { fill: #ffd666; stroke: var(--ink); stroke-width: 2.5; stroke-dasharray: 7 6 }
