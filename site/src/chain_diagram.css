.scroller { overflow-x: auto }
svg { display: block; width: 100% }
line { stroke: var(--border); stroke-width: 1.5 }
rect { fill: var(--fill); stroke: var(--solid); stroke-width: 0.75 }
rect.shade-untrusted { stroke-dasharray: 3 2; stroke-width: 1.25 }
rect.shade-no_data { stroke-dasharray: 0.5 3; stroke-linecap: round; stroke-width: 2 }
circle { fill: var(--chain); stroke: var(--card); stroke-width: 2 }
.lane { fill: var(--foreground); font-size: 14px; font-weight: 600 }
.week { fill: var(--muted-foreground); font-size: 11px; text-anchor: middle }
.descent { fill: none; stroke: var(--chain); stroke-width: 2.5; stroke-linejoin: round }
.source { fill: var(--solid) }

@media screen {
  svg { min-width: 60rem }
}
