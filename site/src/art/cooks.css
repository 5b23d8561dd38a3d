.portrait { display: block; width: 100%; height: auto; border-radius: 50% }

.odile { --backdrop: #e9a58f; --skin: #f3cdb0; --hair: #8f8a86; --scarf: #c43a28 }
.bashir { --backdrop: #ecc66e; --skin: #b57b52; --hair: #2c211c; --scarf: #26565c }
.wen { --backdrop: #b3b5e0; --skin: #eec49b; --hair: #221d29; --scarf: #5a4bab }

.backdrop { fill: var(--backdrop) }
.skin { fill: var(--skin) }
.hair { fill: var(--hair) }
.scarf { fill: var(--scarf) }
.whites { fill: #fff }
.eyes { fill: #2b2219 }
.cheeks { fill: #e0584a; opacity: 0.25 }
.smile { fill: #fff; stroke: #2b2219; stroke-width: 1.5; stroke-linejoin: round }

.line, .pleats, .glasses, .flour { fill: none; stroke-linecap: round; stroke-width: 2 }
.line { stroke: #2b2219 }
.nose { opacity: 0.35 }
.pleats { stroke: #dcd8d2 }
.glasses { stroke: #9c2c1e; stroke-width: 1.6 }
.flour { stroke: #fff; stroke-width: 3; opacity: 0.8 }
