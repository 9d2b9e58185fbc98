.shell { fill: url(#mill-steel); stroke: #1d2329; stroke-width: 1 }
.polished .shell { fill: url(#mirror-steel) }
.mouth { fill: #242a31; stroke: #b8c2cb; stroke-width: 2.5 }
.crown { fill: rgb(255 255 255 / 0.14); stroke: rgb(0 0 0 / 0.16) }
.water { fill: rgb(30 150 240 / 0.6) }
.seam { fill: none; stroke: rgb(40 26 14 / 0.5) }
.polished .seam { stroke: rgb(30 50 70 / 0.22) }
.bad-seam { fill: none; stroke: #ff5b4d; stroke-width: 3; stroke-dasharray: 6 4 }

.turning { fill: none; stroke: #d9f7e6; stroke-width: 2; stroke-dasharray: 8 12 }
.sweep { fill: none; stroke: var(--tone); stroke-width: 4 }
.sparks { fill: #dff3ff }
.sparks path { stroke: #ffc45e; stroke-width: 1.6; stroke-linecap: round }

@media (prefers-reduced-motion: no-preference) {
  .turning { animation: turn 0.8s linear infinite var(--work-state, paused) }
  .sweep { animation: sweep 1.4s ease-in-out infinite alternate var(--work-state, paused) }
  .sparks { animation: flicker 0.5s steps(3) infinite alternate var(--work-state, paused) }
}

@keyframes turn { to { stroke-dashoffset: -20 } }
@keyframes sweep { to { transform: translateY(var(--rise)) } }
@keyframes flicker { to { transform: scale(0.6) rotate(40deg) } }
