figure { display: grid; gap: 0.5rem; max-width: 34rem; margin: 0 }
figcaption { overflow-wrap: anywhere }
svg { width: 100%; height: auto; font-size: 14px }

.zone rect { fill: var(--tone-soft) }
.zone text { fill: var(--tone); font-weight: 600 }
.axes line { stroke: var(--foreground); opacity: 0.07 }
.axes text { fill: var(--muted-foreground) }
.level { stroke: var(--muted-foreground); stroke-width: 1.5; stroke-dasharray: 5 5 }
.trend { stroke: var(--foreground); stroke-width: 2.5; stroke-linecap: round }
.dot circle { fill: var(--tone); stroke: var(--background); stroke-width: 1.5 }
.dot text { fill: var(--background); font-size: 11px; font-weight: 700 }
