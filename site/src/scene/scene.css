svg { display: block; width: 100%; user-select: none; text-rendering: geometricPrecision }

.cradle { fill: rgb(0 0 0 / 0.3); stroke: rgb(255 255 255 / 0.25); stroke-width: 0.05 }

.tag rect { fill: #151a1f; stroke: #77838f }
.tag text { fill: white; font-size: 15px; font-weight: 700; text-anchor: middle }
.tag.is-trapped rect { fill: #b8281c; stroke: #ffb3ab }
.tag.is-selected rect { stroke: var(--safety-yellow); stroke-width: 3 }
.tag.is-threatened rect { fill: var(--warning); stroke: white; stroke-width: 2 }
.tag .height { font-size: 13px; stroke: #151a1f; stroke-width: 3.5; stroke-linejoin: round; paint-order: stroke }
.tag.is-threatened .tag-name { fill: black }

.more { fill: #c9d2db; font-size: 17px; font-weight: 700; text-anchor: middle }

/* While a place is being tried, the floor shows through the tanks. */
.tank { transition: opacity 0.15s }
.is-placing .tank { opacity: 0.5 }
.ghost-tank { opacity: 0.85; filter: drop-shadow(0 0 5px var(--ink)); pointer-events: none }

.tank, .tag { cursor: grab; touch-action: none }

@media (width < 40rem) {
  .tag > * { scale: 1.7 }
  .height { display: none }
  .more { font-size: 29px }
}
