svg { display: block; width: 100%; font-family: var(--font-type) }

.metal { max-height: 7rem; border-radius: 3px }
.bed { fill: #2a2420 }
.metal text { text-anchor: middle }
.piece rect { fill: #cdd1d5; stroke: #2a2420; stroke-width: 1px; vector-effect: non-scaling-stroke }
.piece text { fill: #1d2024 }
.piece.missing rect { fill: #5a1c14; stroke: #ff9d8a; stroke-dasharray: 3 2 }
.piece.missing text { fill: #ffc9bd }
.space rect { fill: #b38b3c }
.space text { fill: #241a05; font-family: var(--font-sans); font-weight: 600 }

.ink { max-height: 5rem; overflow: visible; fill: var(--ink) }
