# Fish Cage Oxygen Planner

A web page for the manager of a sea bass farm. It sends each typical current through the lease, shows which cages get water that their neighbors have already depleted, names each cage's worst current, and suggests which stocks should swap places. It has no server. It's written in Stet, whose pages are experimental.

    stet run --watch    # serves it, with Node 22.15 or later
    stet test           # runs the tests, some of them in Chromium
    stet prove          # proves the claims
    stet release        # writes the site to site/dist

## Using it

It opens on an invented farm. For your own, choose **Plan → Start an empty farm**.

- **Site** has the lease, the stocking limit and how quickly wakes fade.
- **Grid** adds and shapes grids. Drag one on the map, and turn it by its handle. The dial shows what each heading would do for that grid.
- **Cage** takes a stock and the state of its net, and shows who takes that cage's oxygen.
- **Currents** edits the current that's chosen above the map. That choice changes the water that's drawn, and never a rating.
- **Swaps** lists up to five swaps, in order. The list is worked out afresh after every change.

A field takes numbers as English or Greek writes them: 120,000 or 120.000, and 3.5 or 3,5. If it can't use an entry, it says why and goes back to its value.

The browser keeps one plan, which can be downloaded, opened and printed. Undo lasts until a reload, or until another tab changes the plan.

## The model

Its constants are round planning figures that **haven't been checked against a real farm**. It's for comparing layouts, and is no substitute for oxygen probes.

| | |
|-|-|
| Incoming oxygen | The current's saturation, times the solubility at its temperature and a salinity of 39 (Weiss, 1970) |
| Strips | 24 across each cage. They run straight, and are the same at every depth |
| Nets | Each wall passes 90%, 80% or 65% of the speed, as it's clean, fouled or clogged. An empty cage keeps its net |
| Fish | 210 mg per kg each hour at 300 g and 20 °C. That doubles every 10 °C, and goes as weight to the power −0.2 |
| Open water | A wake halves every 50, 100 or 200 m, or never fades |
| Rating | By the cage's average in mg/L: Good from 5, Watch from 4, Low from 3, and Critical below. "Short" is under 4. The map rounds down |
| Capacity | A weight: the net's volume times the stocking limit. A heavier stock can be entered, since fish outgrow cages, and is flagged |

It leaves out eddies, water that goes round or under a net, and dead slack water: a current is at least 0.5 cm/s. The lease is a rectangle, and a plan has up to 120 cages and 8 currents. At that size, finding swaps pauses the page for about a second. If two currents are equally bad, the first is named. Reshaping a grid keeps each stock in its row and column, but renumbers the cages.

Swaps are chosen one at a time, to cut the sum of the squares of each stocked cage's shortfall from 5 mg/L. That may not reach the best possible arrangement, and a swap may cost a better-off cage some oxygen.

## The rules that it keeps

These are proved, for every call that returns.

- **A cage is only affected by cages upstream of it.** Adding or removing any other cage, whatever its fish, net or size, leaves its reading in that current exactly as it was. Two cages are never upstream of each other (reading.stet). The geometry that says which cages are upstream is only tested.
- **A rating comes from the worst listed current.** Each cage has a reading for every listed current, none is lower than the one that's named, and the rating is that reading's (survey.stet). Listing the cages from the grids is only tested.
- **Suggested swaps move whole stocks.** Each exchanges the stocks of two cages, and leaves every other cage alone. After each, the number of fish is unchanged, and every cage whose stock has changed is within its capacity (advice.stet, farm.stet). The formula for capacity is only tested, and so is finding any swap at all.
- **Every farm has passed the checks that its grids are inside the lease and clear of each other** (farm.stet). The geometry of those checks is only tested.

These are only tested.

- The oxygen figures, against sums done by hand and a slow model that walks water across the site.
- That no suggestion lowers the farm's lowest stocked cage, that no list moves a stock twice, and that on small farms the first swap is about as good as a full search finds.
- All that the page shows and does, including dragging, Undo, saving and files.

## The code

In site/src, the rules have no vars or views. The plan is in current, stock, geometry, mooring, grid, cage and farm. The model is in flow, reading and survey, and the searches are in forecast, advice and turning. entry reads what's typed, plan and selection have the state, layout changes it, and map/, panels/ and the rest draw it.

It uses Stet's look, data_table, zoomable, undo, uploads, icons, dialog, toasts, tabs, menus, tooltips and shortcuts. It leaves out extra/panes, since the page scrolls as a whole and the side panel goes under the map on a phone.
