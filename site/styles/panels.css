.side-panel { align-self: stretch; border: 1px solid var(--border); border-radius: 12px; background: var(--card) }

.panel { display: grid; grid-template-columns: minmax(0, 1fr); gap: 12px; margin: 0; padding: 16px }
.panel :is(h2, h3, p, ol, ul) { margin: 0 }
.panel :is(ol, ul) { padding: 0; list-style: none }
.panel li { margin: 0 }
.panel h2 { font-size: 1.15rem }
.panel h3 { font-size: 0.9rem }
.panel header { display: flex; align-items: center; gap: 8px }
.panel header :is(h2, h3) { flex: 1 }
.panel section { display: grid; gap: 8px; padding-top: 12px; border-top: 1px solid var(--border) }

.swaps { display: grid; gap: 8px }
.swaps li { display: grid; gap: 2px; padding: 10px 12px; border: 1px solid var(--border); border-radius: 10px }
.swaps .on-map { border-color: var(--ring); background: var(--selected) }
.swaps header { margin-bottom: 4px }
.swaps h3 { font-size: 1rem }
.swap-number {
  width: 22px;
  border-radius: 50%;
  background: var(--sea);
  color: #fff;
  font-weight: 700;
  line-height: 22px;
  text-align: center;
  print-color-adjust: exact;
}
.move { display: flex; justify-content: space-between; gap: 8px; color: var(--muted-foreground); font-size: 0.82rem }
.alone { display: grid; gap: 2px; margin-top: 6px; padding-top: 8px; border-top: 1px dashed var(--border) }
.alone button { justify-self: end; margin-top: 4px }

.side-panel [role="tablist"] { margin: 0; padding: 4px 16px 0 }

.fields { display: grid; grid-template-columns: repeat(2, minmax(0, 1fr)); gap: 10px }
.fields.three { grid-template-columns: repeat(3, minmax(0, 1fr)) }
.fields :is(label, .input, input, select) { width: 100%; min-width: 0 }
.unit { flex: none; font-weight: 400 }

.load { display: flex; align-items: center; gap: 10px; white-space: nowrap }
.load progress { flex: 1; min-width: 0 }

.readings button { display: flex; align-items: center; gap: 8px; width: 100%; padding: 5px 8px; border-radius: 8px }
.readings button[aria-pressed="true"] { background: var(--selected) }
.readings .current-arrow { width: 20px; height: 20px }
.reading-name { flex: 1; min-width: 0; white-space: normal }

.budget li { display: grid; grid-template-columns: 6em minmax(0, 1fr) 3em; align-items: center; gap: 8px; padding: 1px 0 }
.budget li:is(:first-child, :last-child) { font-weight: 600 }
.budget span:last-child { font-variant-numeric: tabular-nums; text-align: end }
.budget svg { width: 100%; height: 13px }
.budget .left { fill: #2f8fc0 }
.budget .taken { fill: #d65ca8 }
.budget li:not(:first-child, :last-child) .left { opacity: 0.25 }
.panel .segmented { flex-wrap: wrap; justify-self: start }

.dial { justify-self: center; width: 275px; max-width: 100% }
.dial text { font-size: 11.5px; font-weight: 600; text-anchor: middle; dominant-baseline: central }
.dial .point { fill: var(--muted-foreground) }
.needle { fill: var(--primary-text) }
.wedge { cursor: pointer }
.wedge path { fill: var(--rating); stroke: var(--card); stroke-width: 1.5 }
:is(.wedge, .dial-key) .shade-mark { fill: var(--foreground); stroke: none }
.shade-note rect { fill: var(--foreground) }
.shade-note text { fill: var(--card) }
/* This brings the dial's middle into view too, where the shaded cage is named. */
html:has(.wedge:focus-visible) { scroll-padding-block: 130px }
.dial-key svg { display: inline; width: 12px }
.wedge text { fill: var(--on-rating) }
.wedge:hover { filter: brightness(0.92) }
.wedge.no-room { --rating: var(--muted); --on-rating: var(--muted-foreground); cursor: not-allowed }
