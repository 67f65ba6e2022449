.map {
  margin: 0;
  overflow: hidden;
  border: 1px solid var(--border);
  border-radius: 12px;
  background: var(--card);
  print-color-adjust: exact;
}
#sea { display: block; width: 100%; background: var(--sea); user-select: none }
#sea, .map button { touch-action: none }

.boundary rect, .boundary path { fill: none; stroke: #b9dcee; vector-effect: non-scaling-stroke }
.boundary rect { stroke-dasharray: 10 4 2 4; stroke-width: 1.5 }
.boundary text { fill: #e2f2fa; font-size: 14px }

.cage text { fill: var(--on-rating); text-anchor: middle }
.cage-name { font-size: 4.8px; font-weight: 500 }
.cage-name.harvested { font-size: 3.6px }
.cage-level { font-size: 8px; font-weight: 700 }
.cage.vacant { --rating: #082c4299; --on-rating: #e2f2fa }
.collar { fill: var(--rating); stroke: #fff; stroke-width: 0.8 }
.net-fouled, .net-clogged { stroke: #3d3310; stroke-width: 1.6; stroke-dasharray: 1.57 }
.net-clogged { stroke-dasharray: 2.6 0.54 }
.worst-arrow { fill: #fff; stroke: var(--deep-sea); stroke-width: 0.5; stroke-linejoin: round }

.map figcaption {
  display: flex;
  flex-wrap: wrap;
  justify-content: space-between;
  gap: 8px 24px;
  margin: 0;
  padding: 10px 14px;
  color: var(--foreground);
  font-size: 0.78rem;
}
.key { display: flex; flex-wrap: wrap; gap: 2px 14px; margin: 4px 0 0; padding: 0; list-style: none }
.key li { margin: 0 }
.key li::before {
  content: "";
  display: inline-block;
  width: 12px;
  height: 12px;
  margin-right: 5px;
  border: 1px solid #0004;
  border-radius: 50%;
  background: var(--rating);
  vertical-align: -1px;
}

.water { fill: none; stroke-linecap: square; pointer-events: none }

/* An em is a tenth of the map's width here, whatever the size of the lease. */
.streaks path {
  stroke: #fff;
  stroke-opacity: 0.3;
  stroke-width: 0.014em;
  stroke-linecap: round;
  stroke-dasharray: 0.12em 0.58em;
  animation: drift linear infinite;
}
@keyframes drift { to { stroke-dashoffset: -0.7em } }
@media (prefers-reduced-motion: reduce) { .streaks { display: none } }

.sea-key { display: block; width: 256px; margin-top: 4px }
.sea-key text { fill: var(--muted-foreground); font-size: 11px; text-anchor: middle }

.current-picker { display: grid; grid-template-columns: repeat(auto-fill, minmax(min(172px, 45%), 1fr)); gap: 8px }
.current-picker button {
  display: flex;
  align-items: center;
  justify-content: start;
  gap: 8px;
  padding: 6px 8px;
  border: 1px solid var(--border);
  border-radius: 10px;
  background: var(--card);
  line-height: 1.25;
}
.current-picker button[aria-pressed="true"] { border-color: var(--ring); background: var(--selected) }
.current-picker span { display: grid; min-width: 0 }
.current-picker strong { overflow: hidden; text-overflow: ellipsis; white-space: nowrap }
.current-picker small { font-size: 0.72rem; color: var(--muted-foreground) }

.week-picker { display: flex; flex-wrap: wrap; align-items: end; gap: 8px 12px }
.week-picker label { width: 10rem; margin: 0 }
.week-picker :is(.input, input, select) { width: 100%; min-width: 0 }
.week-picker p { flex: 1 1 14rem; margin: 0; padding-bottom: 6px; font-size: 0.82rem }

.current-arrow { flex: none; width: 26px; height: 26px }
.current-arrow circle { fill: var(--sea) }
.current-arrow path { fill: none; stroke: #fff; stroke-width: 2; stroke-linecap: round; stroke-linejoin: round }

.swap-arc * { fill: none; stroke: #6ff0ff; stroke-width: 2.5; vector-effect: non-scaling-stroke; pointer-events: none }

.cage { outline: none; cursor: pointer }
.halo { fill: none; stroke: none; stroke-width: 2.5; vector-effect: non-scaling-stroke }
.cage.upstream .halo { stroke: #fff; stroke-width: 1.5; stroke-dasharray: 3 3 }
.cage:is(.chosen, :hover) .halo { stroke: #fff }
.cage:focus-visible .halo { stroke: #6ff0ff; stroke-width: 4; stroke-dasharray: none }

.mooring { cursor: grab }
.ropes rect, .blocked rect { vector-effect: non-scaling-stroke }
.ropes { fill: #fff; fill-opacity: 0.04; stroke: #fff; stroke-opacity: 0.2 }
.mooring:is(.chosen, :hover) .ropes { fill-opacity: 0.1; stroke-opacity: 0.6 }
.blocked { fill: #ff4d4d55; stroke: #ffb3b3; pointer-events: none }

.handle { outline: none; fill: var(--deep-sea); stroke: #fff; stroke-width: 1.5 }
.handle path { fill: none; stroke-width: 2; stroke-linecap: round; stroke-linejoin: round }
.handle:is(:hover, :focus-visible) { stroke: #6ff0ff; stroke-width: 3 }

.map-hint { margin: 0; padding: 3px 14px; background: var(--deep-sea); color: #cfe7f3; font-size: 0.78rem; text-align: center }

/* A small map needs larger labels, and has no room for zoom buttons that do nothing. */
@media (max-width: 560px) {
  .boundary text { font-size: 26px }
  .map button:is(:disabled, [aria-disabled="true"]) { display: none }
}
