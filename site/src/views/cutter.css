.cutter { --picture-height: 10rem; position: relative; cursor: copy; user-select: none }

/* A finger can always scroll up and down, or zoom. Sideways, it drags out a defect or moves a cut. */
.cutter.marking, .grip { touch-action: pan-y pinch-zoom }
.cutter.marking { cursor: crosshair }

.cut, .guide { position: absolute; inset-block: 0; width: 2rem; translate: -50% }
.cut:hover, .cut:focus-within { z-index: 1 }
.grip { position: absolute; inset: 0; cursor: ew-resize; outline: none }

/* A defect may start right at a cut, so while one is marked, a cut is held only by its label. */
.marking .cut { pointer-events: none }
.marking .grip span, .marking .remove { pointer-events: auto }

.grip::before, .guide::before {
  content: "";
  position: absolute;
  inset: 0.9rem auto 0.5rem calc(50% - 1px);
  border-left: 2px solid var(--blade);
}

.grip span, .guide span {
  position: absolute;
  bottom: 0.1rem;
  left: 50%;
  translate: -50%;
  padding: 0.15rem 0.5rem;
  border-radius: 1rem;
  background: var(--blade);
  color: var(--card);
  font-size: 0.8rem;
  font-weight: 700;
  font-variant-numeric: tabular-nums;
  white-space: nowrap;
  transition: box-shadow 0.12s;
}

.grip:hover span, .grip:focus span {
  box-shadow: 0 0 0 4px color-mix(in srgb, var(--blade) 30%, transparent);
}
.grip:focus-visible span { outline: 2px solid var(--foreground); outline-offset: 2px }

.guide { pointer-events: none; opacity: 0.6 }
.guide::before { border-left-style: dashed }
.cutter:has(.cut:hover) .guide { display: none }

.remove {
  position: absolute;
  top: 0;
  left: 50%;
  translate: -50%;
  display: grid;
  place-items: center;
  width: 1.5rem;
  height: 1.5rem;
  min-height: 0;
  padding: 0;
  border: 1.5px solid var(--blade);
  border-radius: 50%;
  background: var(--card);
  color: var(--blade);
  font-size: 0.75rem;
  visibility: hidden;
}
.cut:focus-within .remove { visibility: visible }
@media (hover: hover) { .cut:hover .remove { visibility: visible } }
