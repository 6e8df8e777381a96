.picture { display: block; width: 100%; height: var(--picture-height, 2.5rem); overflow: visible }
.picture * { vector-effect: non-scaling-stroke; stroke-linejoin: round }

.piece { fill: var(--wood); stroke: var(--bark); stroke-width: 1.5; transition: fill 0.15s }
.piece[data-grade=waste] { stroke-dasharray: 3 3; stroke-width: 1 }
.piece.uncut { fill: #d3b891 }
.kerf { fill: var(--card); stroke: var(--card); stroke-width: 2.5 }

.light { fill: #fff; opacity: 0.17 }
.shade { fill: #2a1402; opacity: 0.13 }
.grain { fill: none; stroke: #3d2008; stroke-width: 1; opacity: 0.2 }
.rot { fill: #4b4a24; opacity: 0.8 }
.rot.deep { fill: #20150c; opacity: 0.88 }
