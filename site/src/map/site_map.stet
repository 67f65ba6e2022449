// The lease from above, with north at the top.
import extra/zoomable { Zoomable }
import ../mooring { Lease }
import ../plan
import ../selection
import ../survey { Rating }
import ./drag
import ./frame { Frame }
import ./grid_mark { GridMark, Ropes }
import ./sea { Sea, SeaKey }
import ./swap_arc { SwapArc }

pub view SiteMap() {
  live shown = Frame.around(plan.farm.lease)

  <figure class="map">
    <Zoomable label="Map" most={6.0}>
      <svg
        id="sea"
        viewBox="{@shown.left()} {@shown.top()} {@shown.width} {@shown.height}"
        role="group"
        aria-label="The lease and its cages"
      >
        <Sea farm={plan.farm_in_week} current={selection.current} shown={@shown}/>
        <Boundary lease={plan.farm.lease} unit={@shown.unit()}/>
        if selection.swap is some(swap) { <SwapArc swap={swap}/> }
        for letter, grid in plan.farm.grids key "{letter}" {
          <GridMark letter={letter} shape={grid.mooring} unit={@shown.unit()}/>
        }
        if drag.blocked is some(wanted) { <Ropes shape={wanted} class="blocked"/> }
      </svg>
    </Zoomable>
    <p class="map-hint">
      "Drag a grid to move it, or its round handle to turn it. Click a cage to open it."
    </p>
    <Legend/>
  </figure>
}

view Boundary(lease: Lease, unit: F64) {
  live bar = [200, 100, 50, 20].first_where(meters => F64(meters) < 160.0 * unit) else 10

  <g class="boundary">
    <rect y={-lease.height} width={lease.width} height={lease.height}/>
    <text transform="translate(0 {-lease.height}) scale({unit})" y="-12">
      "Lease {lease.width} × {lease.height} m"
    </text>
    <text transform="translate({lease.width} {-lease.height}) scale({unit})" x="-26" y="-12">
      "↑ N"
    </text>
    <g transform="scale({unit})">
      <path d="M 0 16 v 7 h {F64(@bar) / unit} v -7"/>
      <text x={F64(@bar) / unit + 8.0} y="25">"{@bar} m"</text>
    </g>
  </g>
}

view Legend() {
  <figcaption>
    <div>
      <strong>"Cages: oxygen in their worst current (the arrow), mg/L"</strong>
      <ul class="key">
        for rating in Rating.all.reversed() {
          <li class="rated-{rating.name}">
            "{rating.label} " <span class="muted">{rating.range}</span>
          </li>
        }
      </ul>
    </div>
    <div>
      <strong>"Water: oxygen used up in {selection.current.name}, mg/L"</strong>
      <SeaKey/>
    </div>
  </figcaption>
}
