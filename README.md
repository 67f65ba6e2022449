# Fish Cage Oxygen Planner

A web page for the manager of a sea bass farm. It sends each typical current through the lease, shows which cages get water that their neighbors have already depleted, names each cage's worst current, and suggests which stocks should swap places. It has no server. It's written in Stet, whose pages are experimental.

    stet run --watch       # serves it, with Node 22.15 or later
    stet test              # runs the tests, some of them in Chromium
    stet test --scripts    # also tries a release, and presses during a pause, with `chromium` on the PATH
    stet prove             # proves the claims
    stet release           # writes the site to site/dist

## Using it

It opens on an invented farm. For your own, choose **Plan → Start an empty farm**.

- **Site** has the lease, the stocking limit, how quickly wakes fade and how quickly fish grow.
- **Grid** adds and shapes grids. Drag one on the map, and turn it by its handle. The dial shows what each heading would do for that grid, and marks those that shade another.
- **Cage** takes a stock, its harvest week and the state of its net, and shows who takes that cage's oxygen.
- **Currents** edits the current that's chosen above the map. That choice changes the water that's drawn, and never a rating. A name that another current has is refused, ignoring spaces at its ends. A saved plan that already has such a pair still opens, and can be edited.
- **Swaps** lists up to five swaps, in order. A card makes its swap with those above it, or **only** its own, as one Undo step. The list is worked out afresh after every change.

A swipe on a grid, or an arrow key after clicking a cage, moves that grid. Two fingers zoom the map wherever they land, so long as one is on it, and never move or turn a grid. If the second lands during a drag, the grid goes back. A finger on a grid still leaves any field, which saves what was typed there.

A field takes numbers as English or Greek writes them: 120,000 or 120.000, and 3.5 or 3,5. An entry is saved at Enter, or when the field is left. If it can't use an entry, it says why and goes back to its value. But a center, heading or shape that would cross the lease's edge isn't refused: it slides the grid back, with no message.

The Make buttons, the dial's button, **Start from this week**, **Remove grid** and **Remove current** make the change that they showed when they were pressed, or none.

- A click or a tap on one first saves any entry that's being typed. If that changes the plan, a Make button or the dial's does nothing more, and the page says "The plan has changed, so that wasn't done. Check the new advice." So does **Start from this week**, if the entry cuts off the week that's shown.
- A press that begins before the button's new change is on screen, as during a pause, does nothing and has no message. Nor does the second half of a double click do anything.

The browser keeps one plan, even if it crashes. The plan can be downloaded, opened and printed. A print has the map and every cage, though of a zoomed map it has only the part in view. While the Swaps panel is open it has that too: every card in order, without its buttons, or else the sentence that says why there's none. Undo lasts until a reload, or until another tab changes the plan.

## Looking ahead

**Look ahead**, above the map, takes 0 to 16 weeks. Today is week 0. The fish grow by Site's **Mean sea temperature** and **Growth coefficient**. None die, and every listed current applies unchanged in every week. Older plans open with no look-ahead, 25.0 °C, 0.60 and no harvests.

- A stock may have a **Harvest week**, from 0 to 52. It's in the water through that week, and afterwards its cage is labeled Harvested, and keeps its net. The harvest week goes wherever the stock is moved or copied. Setting its fish to 0 clears it, and an empty cage can't be given one.
- **Week shown** chooses the week for the map, the headline, the totals, the table, the Cage panel and the dial, on screen and in print. Fields still show and edit today's figures, and a stock is only copied to cages that are empty today. The choice isn't part of the plan, so a reload or another plan shows today. Shortening the look-ahead past it chooses the last week.
- With a look-ahead, the table gives each cage's first week short and first week over capacity, and the headline counts the cages of each kind, today included. While a grid is dragged, these wait for it to be let go.
- **Start from this week** makes the chosen week today, in one Undo step. Weights become that week's, harvested cages are emptied, and harvest weeks count down. The look-ahead keeps its length. Weights are rounded to the gram, so small fry may never grow if it's used a week at a time.

## What it advises

A stock is *newly* Low or Critical if it has that rating afterwards, and had a better one just before. These rules compare the hundredths that are shown.

- Swaps are made today, whichever week is shown. Each moved stock has to fit its new cage in every week of the look-ahead that it's in the water.
- No swap may lower the farm's lowest stocked cage, or leave a stock newly Critical, whether or not that stock is moved.
- A swap may leave stocks newly Low only as a *rescue*: the farm's lowest stocked cage is Critical just before it, and the farm's lowest figure rises by at least 0.10 mg/L. Its card names those stocks.
- Those two rules hold in each week, against that same week without the swap.
- A card gives each moved stock's greatest biomass, the lowest figure with its first week, and how many cages are ever short. It warns of each newly Low stock once, with the first week that this happens.
- Each card after the first also suggests its swap *alone*, on today's plan, with an "Alone" line that's counted in the same way, and a button such as **Make only swap 3**. If the swap alone is harmless, but wouldn't cut the sum of squared shortfalls by the 0.05 that gets a swap listed, the card has neither, and says "Only worth making after the swaps above."
- A swap alone is a suggested swap, so the rules above hold for it too, against today's plan. If it's a rescue, the card names the stocks that it alone leaves newly Low, under the "Alone" line.
- If a swap alone would break one of those rules, worthwhile or not, its card has no "Alone" line or button, and warns instead: "Don't make this alone: 140,000 fish would drop from 5.07 to 1.34, in A4." That's for the first week in which it breaks one. Of the stocks that are then newly Low, newly Critical, or below that week's lowest without the swap, it names the one that ends lowest, by the cage that it ends in, and of equals the first by grid and number.
- A heading *shades* a stocked cage of another grid if it would leave that cage newly Low or Critical, or below the farm's present lowest figure. The dial marks it with a triangle, and pointing at it or focusing it names the lowest such cage, or the first of equals. It can still be chosen.
- The dial offers the heading with the highest figure for its own grid among those that shade nothing, and of equals the smallest bearing. It offers none unless that's above the grid's lowest now. If no heading has a higher figure, the panel says just that.
- The dial's figures and marks are the chosen week's. Its button passes over any heading that would, in some week, shade a cage or lower the farm's lowest, and the panel says which headings and why.

## The model

Its constants are round planning figures that **haven't been checked against a real farm**. It's for comparing layouts, and is no substitute for oxygen probes.

| | |
|-|-|
| Incoming oxygen | The current's saturation, times the solubility at its temperature and a salinity of 39 (Weiss, 1970) |
| Strips | 24 across each cage. They run straight, and are the same at every depth. In a row of three clogged nets, ten times as many moved a figure by up to 0.07 mg/L |
| Nets | Each wall passes 90%, 80% or 65% of the speed, as it's clean, fouled or clogged. An empty cage keeps its net |
| Fish | 210 mg per kg each hour at 300 g and 20 °C. That doubles every 10 °C, and goes as weight to the power −0.2 |
| Growth | In week w, a mean weight of g grams becomes (∛g + coefficient × temperature × 7w ÷ 1000)³, to the nearest gram, and at most 5,000. This curve is a planning figure too, unchecked against a real farm |
| Open water | A wake halves every 50, 100 or 200 m, or never fades |
| Rating | By the cage's average in mg/L: Good from 5, Watch from 4, Low from 3, and Critical below. "Short" is under 4. The map rounds down |
| Capacity | A weight: the net's volume times the stocking limit. A heavier stock can be entered, since fish outgrow cages, and is flagged |

It leaves out eddies, water that goes round or under a net, and dead slack water: a current is at least 0.5 cm/s. The lease is a rectangle, and a plan has up to 120 cages and 8 currents. If two currents are equally bad, the first is named. Reshaping a grid keeps each stock in its row and column, but renumbers the cages.

Swaps are chosen one at a time, to cut the sum of the squares of each stocked cage's shortfall from 5 mg/L, by each stock's lowest figure in any week. The sum is reckoned by the hundredths that are shown, and a cut of 0.05 or more is worthwhile. That may not reach the best possible arrangement. No rule orders swaps that are equally good.

**The search's limit.** Every swap is tried on a farm of up to 25 cages, in every week. On a larger one, a quick guess ranks every swap by all of its weeks, and only the likeliest allowed ones are tried. A forbidden one takes no place among them. Beyond a look-ahead of 3 weeks there's time for fewer, down to about a quarter as many at 16. On 120 cages that's a few dozen, or as few as three if they're in single file. The guess is only rough where a strip runs out of oxygen altogether, so a large farm in slack water may not get the best swap, and its list may stop early.

The page pauses while it works. These times were measured by hand, with 8 currents. Surveying the swaps alone makes the search about a tenth longer with no look-ahead, and about a quarter longer with 16 weeks. Dragging a grid is as smooth with 16 weeks as with none.

| | No look-ahead | 16 weeks |
|-|-|-|
| Finding swaps, on three grids of 40 cages | 1 s | 2 to 8 s |
| A change there, outside the Swaps panel | 0.1 s | 0.2 to 1 s |
| Finding swaps, on 110 cages in single file along every current | 4 s, and at times 7 | 13 to 16 s |
| A change there, outside the Swaps panel | up to 1 s | 1 to 3 s |

## The rules that it keeps

These are proved of the page's calculations, whenever one gives an answer. Three gaps apply throughout:

- That the page shows those answers, and that a button makes the change shown beside it, are only tested.
- The oxygen figures, the weights on the growth curve, and the sines and cosines that place cages and currents are only tested. The rules take them as given.
- Suggesting nothing would keep every rule on swaps and on the dial. So finding a swap or a heading, how much it helps, and which swaps are offered alone are only tested.

Ratings and weeks:

- **A cage is only affected by cages upstream of it.** Adding or removing a cage that isn't upstream leaves its reading in that current exactly as it was. To within a millimeter, a cage is upstream just when the water comes to it first, however far off, and the two overlap as seen along the current. A reading lists every upstream cage, and two cages are never upstream of each other (flow.stet, reading.stet).
- **A rating comes from the worst listed current.** Every cage is rated once, with its own net, fish and size, against every listed current. Of equally bad currents, the first is named. A cage counts as short just when it has fish and some current leaves it under 4 mg/L (farm.stet, survey.stet).
- **From week to week, only the stocks change.** Each keeps all of its fish through its harvest week, which counts down, and has none afterwards. Week 0 has today's stocks (farm.stet, growth.stet).
- **A cage's first week short, and its first week over capacity, are right.** It has none only if that never happens within the look-ahead (prospect.stet).

Swaps, each against the plan just before it. That's today's plan for a swap alone, and otherwise the plan that the swaps above it leave:

- **A suggested swap moves whole stocks.** It exchanges the stocks of two different cages, with their harvest weeks, and changes nothing else, so the number of fish is unchanged. A swap alone exchanges the same two cages' stocks as its card, and no list moves a stock twice (advice.stet, farm.stet).
- **A moved stock fits its new cage, in every week of the look-ahead.** A cage's capacity is its net's volume times the stocking limit, or up to a kilogram less (advice.stet, farm.stet).
- **No suggested swap lowers the farm's lowest stocked cage, or leaves a stock newly Critical, or newly Low except in a rescue.** That holds in every week, for every stock, moved or not (advice.stet, setback.stet). A stock that's already Critical can still fall as far as the farm's lowest figure, and its card doesn't warn of that. The warnings of newly Low stocks are only tested.
- **A later card with no "Don't make this alone" keeps those rules if it's made alone, on today's plan** (advice.stet). That a warning is deserved, and the week and the stock that it names, are only tested.
- **A card's outcome, alone or with those above it, is that of the plan that it leaves.** The lowest figure is the least that any stocked cage has in any week, its week is the first with that figure, and the count is of the cages that are short in some week (advice.stet).

The layout and the currents:

- **The heading that the dial offers never lowers the farm's lowest stocked cage, and never leaves another grid's stock newly Low or Critical, in any week** (turning.stet). It can leave the turned grid's own stocks newly Low or Critical, with no warning. The dial's marks, and its reasons for passing over a heading, are only tested.
- **Renaming a current is refused just when another has that name** (farm.stet). How names are compared, and that a new current gets a free name, are only tested.
- **Adding, moving, reshaping or removing a grid leaves the other grids' places, nets and stocks as they were.** Each net and stock that's left in a reshaped grid keeps its row and column (farm.stet, grid.stet).
- **Every farm has at most 120 cages, and has passed the checks that its grids are inside the lease and clear of each other** (farm.stet). The geometry of those checks is only tested.

These are checked at run time, and the checks are tested.

- A plan that's opened from a file or from the browser's storage is refused if it fails the checks on grids and cages, or has a figure that's out of range.
- An entry in a field is refused if it's out of range, with a sentence that gives the range.

These are only tested.

- The oxygen figures, against sums done by hand and a slow model that walks water among cages of any size, up to 1,400 m apart. The model shares the formulas for solubility and breathing, which only have worked examples.
- Where each cage lies in every shape of grid, and the checks on the lease and on overlaps, against a model of the grids' corners.
- That the forecast of each swap matches a full survey, and that the quick guess does while no strip runs dry. On farms of six cages and on the sample farm, in slack water and with growth and harvests too, each swap is as good as a full search of the allowed swaps finds, and a list only stops short if none of those is worthwhile.
- Which swaps are offered alone or warned against, and what a warning names, against a full survey of each on today's plan, on farms of six cages and on the sample farm. That a cut of exactly 0.05 is worthwhile, against sums in whole numbers.
- The dial's figures, marks and offer, against a full survey of every heading and week, on farms of six cages and on the sample farm.
- All that the page shows and does, including the dial, choosing a week and starting from it, dragging, pinching, Undo, saving and files. That a save outlasts a crash was tried by hand, and a test only checks where it's kept. Every cage's rating and worst current are read back from the map, the table and its panel. The largest farm is checked to print whole, within the width of A4, and so are the swaps' cards, but not how a print is split into sheets. With a look-ahead, every column of the table is checked to be in view at 800 px.
- That a press does nothing if it begins on older advice: after an entry, an Undo or another tab's save, and during a real pause on 120 cages (test/pause.mjs). Touches are emulated in Chromium, and haven't been tried on a real phone.
- That a fresh copy, with an empty cache, can be built and released, and that the released site opens on the sample farm when it's served as plain files (test/release.mjs). The other tests of the page don't run on the released site.

## The code

In site/src, the rules have no vars or views. The plan is in current, stock, growth, geometry, mooring, grid, cage and farm. The model is in flow, reading, survey and prospect, and the searches are in course, forecast, advice and turning. setback finds who a swap harms, and whether that's allowed. entry reads what's typed, plan and selection have the state (plan.farm is always today's, and plan.farm_in_week is only for showing), layout changes it, and map/, panels/ and the rest draw it. A button whose change depends on what's shown is a panels/change_button, and map/pinch hands zoomable the fingers that land on a grid.

It uses Stet's look, data_table, zoomable, undo, uploads, icons, dialog, toasts, tabs, menus, tooltips and shortcuts. Fields are read by entry.stet with the fields module, since outside a form Stet's own reading doesn't give a type's sentence. It leaves out extra/panes, since the page scrolls as a whole and the side panel goes under the map on a phone. The dial names a shaded cage in its middle, and not in a tooltip, since a tooltip is hidden when moving the focus scrolls the page.
