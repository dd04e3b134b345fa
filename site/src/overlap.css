.overlap { width: 17rem; max-width: 100%; height: auto; margin: -.5rem auto; text-anchor: middle }
.log-1 { color: var(--heartwood) }
.log-2 { color: var(--primary-text) }
.log-3 { color: light-dark(#6b4a7a, #c3a3d3) }
.bark { fill: currentColor; fill-opacity: .1; stroke: currentColor; stroke-width: 2.5 }
.ring { fill: none; stroke: currentColor; stroke-opacity: .13 }
text { fill: currentColor; font-size: 13px; font-weight: 600 }
.count { dominant-baseline: central; font-weight: 400 }
.count.shared { font-size: 22px; font-weight: 700 }
