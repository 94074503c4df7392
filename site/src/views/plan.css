.plan { display: block; color: var(--ink); }
.walls { fill: var(--kraft-dark); }
.floor { fill: light-dark(#f3e3c6, #4a3b27); }

.piece, .earlier, .band { vector-effect: non-scaling-stroke; stroke-width: 1px; }
.piece { fill: oklch(0.82 0.115 var(--hue)); stroke: oklch(0.38 0.07 var(--hue)); }
.earlier { fill: light-dark(#e3d0ad, #5c4b34); stroke: light-dark(#c2a97d, #7a6648); }
.band { fill: #ffffffb8; fill-rule: evenodd; stroke: #8a7247; stroke-dasharray: 3 2; }

text {
  fill: currentColor;
  font-weight: 700;
  text-anchor: middle;
  dominant-baseline: central;
  pointer-events: none;
}
