.yard { fill: #20262c }
.concrete { fill: #39414a }
.grid { stroke: rgb(255 255 255 / 0.05); stroke-width: 0.04 }
.paint { fill: var(--tone); fill-opacity: 0.17; stroke: var(--tone); stroke-opacity: 0.5; stroke-width: 0.06 }

text { text-anchor: middle; fill: var(--tone, #6f7c89) }
.sign { font-size: 0.62px; font-weight: 800; text-transform: uppercase }
.translation { font-size: 0.66px }
.door { fill: var(--safety-yellow) }
.works-name { font: 700 1px Georgia, serif; letter-spacing: 0.12px; fill: #e9d3b4 }

.aisle-line { stroke: var(--safety-yellow); stroke-opacity: 0.7; stroke-width: 0.12 }
.arrow { fill: none; stroke: rgb(255 255 255 / 0.1); stroke-width: 0.25 }
.sill { fill: none; stroke: #7c4d3b; stroke-width: 0.3 }
.threshold { stroke: var(--safety-yellow); stroke-width: 0.4; stroke-dasharray: 0.385 }

.brick { fill: #6b4032 }
.dado { fill: #452e28 }
.window { fill: #6f93a8; stroke: #35231e; stroke-width: 0.09 }
.west .brick { fill: #553329 }
.runway { fill: #8b96a1 }

.face { fill: var(--shade); stroke: var(--shade); stroke-width: 0.8; stroke-linejoin: round; --shade: var(--paint) }
.south { --shade: color-mix(in srgb, var(--paint), black 25%) }
.east { --shade: color-mix(in srgb, var(--paint), black 45%) }

.partition { --paint: #6d7883 }
.machine { --paint: #3f8a6c }
.office { --paint: #8a7c69 }
.lit-window { --paint: #ffe6a1 }
.roller { stroke: #b9c4ce; stroke-width: 11 }
