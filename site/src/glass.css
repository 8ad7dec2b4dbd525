svg { width: 100%; max-width: 6rem; height: auto }
.water { fill: color-mix(in oklab, var(--primary) 30%, var(--background)); transition: fill .15s }
.marked .water { fill: var(--primary) }
.rim { fill: none; stroke: var(--muted-foreground); stroke-width: 1.5; stroke-linejoin: round }
.shine { stroke: #fff9; stroke-width: 2.5; stroke-linecap: round }
