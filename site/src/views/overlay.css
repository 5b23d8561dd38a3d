.patch rect { fill: none; stroke: var(--bad); stroke-width: 4; stroke-dasharray: 12 8 }
.patch.good rect { fill: rgb(60 200 120 / 0.13); stroke: var(--good); stroke-width: 5; stroke-dasharray: none }
.ghost-patch rect { fill: none; stroke: var(--ink); stroke-opacity: 0.35; stroke-width: 2.5 }
.located rect { fill: none; stroke: var(--ink); stroke-width: 5 }

.cross { stroke: var(--bad); stroke-width: 5; stroke-linecap: round; filter: drop-shadow(0 0 2px #fff) }

.layers circle { fill: #2d4356 }
.layers text { font-size: 16px; font-weight: 700; text-anchor: middle; fill: #fff }
.thin circle { fill: #fff; stroke: #2d4356 }
.thin text { fill: #2d4356 }

.lifted rect { fill: rgb(240 189 88 / 0.3); stroke: #b9800f; stroke-width: 3; stroke-dasharray: 10 7 }
.drop { fill: var(--bad); stroke: #fff; stroke-width: 2.5 }
