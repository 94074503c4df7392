.stage {
  container-type: size;
  position: relative;
  aspect-ratio: 8 / 7;
  max-height: 28rem;
  width: 100%;
  overflow: hidden;
  border-radius: 0.6rem;
  background: radial-gradient(closest-side, var(--sheet), var(--paper) 150%);
  perspective: 90rem;
  cursor: grab;
  touch-action: pan-y;
  user-select: none;
}

.stage.dragging { cursor: grabbing; }
.hint { position: absolute; inset: auto 0.6rem 0.4rem auto; color: var(--muted-foreground); font-size: 0.75rem; }

/* The carton's diagonal nearly spans the stage, so that it stays in view however it's turned. */
.carton {
  --mm: calc(94cqmin / var(--span));
  position: absolute;
  inset: 50% auto auto 50%;
  background: var(--kraft-light);
  box-shadow: 0 0 1.5rem rgb(60 35 0 / 0.35);
  translate: -50% -50%;
  transform: rotateX(var(--tilt)) rotateZ(var(--turn)) translateZ(calc(var(--height) * var(--mm) / -2));
  transition: transform 0.5s;
}

.dragging .carton { transition: none; }

.carton, .solid {
  width: calc(var(--length) * var(--mm));
  height: calc(var(--width) * var(--mm));
  transform-style: preserve-3d;
}

/* A side is stood up in the middle of its box, and pushed out to one of the four edges. */
.side {
  position: absolute;
  bottom: 50%;
  left: 50%;
  box-sizing: border-box;
  width: calc(var(--across) * var(--mm));
  height: calc(var(--height) * var(--mm));
  backface-visibility: hidden;
  translate: -50% 0;
  transform: rotateZ(var(--angle)) translateY(var(--push)) rotateX(-90deg);
  transform-origin: bottom;
}

.quarter-0, .quarter-2 { --across: var(--length); --depth: var(--width); --shade: 0.76; }
.quarter-1, .quarter-3 { --across: var(--width); --depth: var(--length); --shade: 0.68; }
.quarter-0 { --angle: 0deg; }
.quarter-1 { --angle: 90deg; }
.quarter-2 { --angle: 180deg; }
.quarter-3 { --angle: 270deg; }

/* The walls face inward, so those in front vanish and leave only their outlines. */
.wall {
  --push: calc(var(--depth) * var(--mm) / -2 - 1px);
  width: calc(var(--across) * var(--mm) + 3px);
  border: 1px solid var(--kraft-dark);
  border-top-width: 3px;
  background: oklch(calc(var(--shade) + 0.04) 0.085 73);
}

.cutaway {
  --push: calc(var(--depth) * var(--mm) / 2 + 1px);
  border: 1px solid rgb(176 129 71 / 0.75);
}

.solid {
  position: absolute;
  top: calc(var(--y) * var(--mm));
  left: calc(var(--x) * var(--mm));
  transform: translateZ(calc(var(--z) * var(--mm)));
  animation: drop 0.45s var(--delay) ease-out backwards;
}

.face {
  --push: calc(var(--depth) * var(--mm) / 2);
  display: flex;
  align-items: center;
  justify-content: center;
  overflow: hidden;
  border: 1px solid oklch(0.42 0.08 var(--hue));
  background: oklch(var(--shade) 0.115 var(--hue));
  color: rgb(42 33 24 / 0.7);
  font-size: min(1rem, min(var(--across), var(--height)) * var(--mm) * 0.6);
  font-weight: 700;
  line-height: 1;
}

.face :global(svg) { flex: none; width: 0.9em; height: 0.9em; }

.lid {
  --shade: 0.86;
  position: absolute;
  inset: 0;
  color: var(--ink);
  font-size: min(1.2rem, min(var(--length), var(--width)) * var(--mm) * 0.6);
  transform: translateZ(calc(var(--height) * var(--mm)));
}

.fragile .lid {
  background-image: repeating-linear-gradient(45deg, transparent 0 6px, rgb(255 255 255 / 0.5) 6px 12px);
}

@keyframes drop {
  from { scale: 0 0 0; translate: 0 0 9rem; }
  20% { scale: 1 1 1; }
}

.controls { display: flex; flex-wrap: wrap; align-items: center; gap: 0.2rem; }
.controls input { flex: 1 1 5rem; width: 5rem; margin-inline: 0.5rem; }
.shown { font-size: 0.85rem; font-variant-numeric: tabular-nums; white-space: nowrap; }

@media (prefers-reduced-motion) {
  .solid { animation: none; }
  .carton { transition: none; }
}

@media print {
  .stage, .controls { display: none; }
}
