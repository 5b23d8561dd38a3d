.patterns { position: absolute; width: 0; height: 0 }

.terrace { filter: drop-shadow(1px 2px 5px rgb(20 10 0 / 0.5)) }
.edge { fill: #ddd5c2; stroke: #8d8471; stroke-width: 0.8 }

.front .ground { fill: var(--linen-front) }
.back .ground { fill: var(--linen-back) }
.front .stripes { fill: #6d94b8; opacity: 0.6 }
.back .stripes { fill: #fff; opacity: 0.65 }
.hem { stroke: #6b6250; stroke-opacity: 0.4; stroke-dasharray: 6 4 }
.weave { stroke: #51606e; stroke-opacity: 0.3 }
