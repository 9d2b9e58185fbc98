/* The crane is faint until it's lifting, so that it doesn't hide the floor. */
.gantry { pointer-events: none; opacity: 0.45; transition: opacity 0.3s }
.is-lifting { opacity: 0.95 }

.leg { fill: none; stroke: var(--safety-yellow); stroke-width: 3.5; stroke-linejoin: round }
.girder { stroke: var(--safety-yellow); stroke-width: 9; stroke-linecap: round }
.trolley { fill: #c2452d; stroke: #1d2329 }
.cable { stroke: #f3f6f8; stroke-width: 2 }

.trailer { --paint: #7a6a55 }
.cab { --paint: #d5452f }
.glass { --paint: #c9e6f5 }
.wheel { fill: #98a3ad; stroke: #0d1013; stroke-width: 6 }
