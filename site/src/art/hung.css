.hung { display: block; width: 100%; height: auto; overflow: visible }

.crease-shade { stroke: #3a2a14; stroke-opacity: 0.07; stroke-width: 14 }
.crease { stroke: #3a2a14; stroke-opacity: 0.28; stroke-width: 2; filter: drop-shadow(2px 2px 0 #fff) }

.peg rect { fill: #dcae6c; stroke: #8a6230; stroke-width: 1.5 }
.peg path { stroke: #6b5a48; stroke-width: 2 }
