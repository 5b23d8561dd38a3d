.patterns { position: absolute; width: 0; height: 0 }

#grain-cocoa { fill: #5a3226 }

.terrace { filter: drop-shadow(1px 2px 5px rgb(20 10 0 / 0.5)) }
.edge { fill: #ddd5c2; stroke: #8d8471; stroke-width: 0.8 }

.front .ground { fill: var(--linen-front) }
.back .ground { fill: var(--linen-back) }
.front .stripes { fill: #6d94b8; opacity: 0.6 }
.back .stripes { fill: #fff; opacity: 0.65 }
.hem { stroke: #6b6250; stroke-opacity: 0.4; stroke-dasharray: 6 4 }
.weave { stroke: #51606e; stroke-opacity: 0.3 }

/* Sauce is darkest where it was wiped, and at its rim. */
.wiped { --strength: 0.68 }
.soaked { --strength: 0.56 }
.printed { --strength: 0.42 }

.wash { fill: currentColor; fill-opacity: var(--strength); stroke: currentColor; stroke-width: 2; stroke-opacity: 0.75 }
.pool { fill: currentColor; fill-opacity: calc(0.6 * var(--strength)) }
.glints { fill: none; stroke: #fff; stroke-width: 2.5; stroke-linecap: round; stroke-opacity: 0.6 }

/* Once it has dried, it's dull and cracked. */
.crust { fill: color-mix(in srgb, currentColor 60%, #8d7f6c); fill-opacity: calc(0.85 * var(--strength)); stroke: color-mix(in srgb, currentColor 55%, #3a2a14); stroke-width: 2.5; stroke-dasharray: 14 4 }
#cracks { fill: none; stroke: var(--linen-front); stroke-width: 2.2; stroke-linejoin: round }

.haze { fill: #8a5a36; fill-opacity: 0.28; stroke: #8a5a36; stroke-opacity: 0.12; stroke-width: 9 }
.grain { fill-opacity: 0.72 }
.mess-scorch .grain { fill: url(#grain-scorch) }
.mess-cocoa .grain { fill: url(#grain-cocoa) }

.blot { transition: opacity 0.45s }
.faded { opacity: 0.08 }
