polyline { fill: none; stroke: var(--ink) }
.lane { stroke-opacity: 0.09; stroke-linecap: square }
.route { stroke-width: 0.14; stroke-dasharray: 0.4 0.25; stroke-linejoin: round }

.landing { fill: var(--ink); fill-opacity: 0.2; stroke: var(--ink); stroke-width: 0.1 }
circle { fill: var(--ink) }
text { fill: black; font-size: 0.9px; font-weight: 800; text-anchor: middle }

.within-reach { fill: white; fill-opacity: 0.12 }
.needed { fill: var(--tone); fill-opacity: 0.15; stroke: var(--tone); stroke-width: 0.2 }
