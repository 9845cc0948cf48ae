svg { display: block; width: 100%; overflow: visible; fill: var(--ink); break-inside: avoid }
line { stroke: var(--ink); stroke-width: 0.8; opacity: 0.6 }
text { font-family: var(--font-heading); text-anchor: middle; user-select: none }

.label-meter { font-size: 27px; font-weight: 700; font-variant-numeric: lining-nums }
.label-triplet { font-size: 13px; font-style: italic; font-weight: 700 }
.label-ending { font-size: 14px; font-weight: 700; font-variant-numeric: lining-nums }
.label-bar_number { font-size: 12px; font-style: italic; fill: var(--muted-foreground) }

.mark-gap { fill: var(--paper) }

.ring { fill: var(--tint); opacity: 0.38; transition: fill 0.2s }
.cursor { fill: none; stroke: var(--primary-text); stroke-width: 1.4 }
.target { fill: transparent }

.pickable .note { cursor: pointer }
.pickable .note:hover { fill: var(--primary-text) }

@media print {
  .ring, .cursor { display: none }
}
