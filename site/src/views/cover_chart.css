figure { --tone: var(--bad); display: grid; gap: 0.15rem; margin: 0 }
figure.covered { --tone: var(--good) }
figcaption { margin: 0; color: var(--tone); font-size: 0.875rem; font-weight: 600; text-align: center }

svg { width: 100%; max-width: 27rem; height: auto; margin-inline: auto; overflow: visible }
.box { fill: color-mix(in srgb, var(--good) 13%, transparent); stroke: var(--good) }
.axes { fill: none; stroke: var(--input) }
line { stroke: var(--tone); stroke-dasharray: 4 3; stroke-width: 1.5 }
circle { fill: var(--tone); stroke: var(--card); stroke-width: 1.5 }

text { fill: var(--muted-foreground); font-size: 11px; text-anchor: middle }
.up { text-anchor: end }
.failed { fill: var(--tone); font-weight: 600; text-anchor: start }
.terms { color: var(--muted-foreground); font-size: 0.8rem; text-align: center }
