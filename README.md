# Fish Cage Oxygen Planner

On warm, still days, sea bass in the last cage of a row can run short of oxygen. This web page, for a farm's manager, sends each typical current through the lease, shows which cages get water that their neighbors have depleted, and suggests which stocks should swap places. It has no server.

Its constants and its growth curve are round planning figures that **haven't been checked against a real farm**. Use it to compare layouts. It is no substitute for oxygen probes.

## Make a swap on the sample farm

You need Stet, whose pages are experimental, and Node 22.15 or later. Run this in the project's folder:

    stet run --watch

1. Open http://127.0.0.1:8080. A first visit shows an invented farm, and **Plan → Load the sample farm** brings it back later.
2. Read the headline: "2 cages of 17 run short of oxygen", and "The lowest is A5, with 3.23 mg/L in August calm." A cage is *short* if it has under 4 mg/L in its worst current.
3. Read the first card in the **Swaps** panel, which is A4 ⇄ B3. It moves 110,000 fish from A4, just upstream of A5, to the empty cage B3. It promises "Then the lowest is 3.60, with 1 cage short."
4. Click **Make swap 1**. The headline now says "1 cage of 17 runs short of oxygen", and "The lowest is A10, with 3.60 mg/L in August calm." The farm still has 2,230,000 fish, and **Undo** takes the swap back.

For your own farm, choose **Plan → Start an empty farm**, and fill in the other four panels.

- **Site** has the lease, the stocking limit, how quickly wakes fade and how quickly fish grow.
- **Grid** adds and shapes grids of cages. Its dial shows what each heading would do for a grid.
- **Cage** takes a stock, its harvest week and the state of its net, and shows who takes that cage's oxygen.
- **Currents** edits the current that's chosen above the map. That choice changes the water that's drawn, and never a rating.

## What is proved, and what is only tested

The main rules on ratings, swaps and the dial are proved. Each rule below that's marked **Proved** holds for every plan, whenever the page's calculation gives an answer. The rest is only tested, and the proofs leave three gaps:

- They don't cover what the page shows, or whether a button makes the change that's shown beside it.
- They take as given the oxygen figures, the weights on the growth curve, and the sines and cosines that place cages and currents.
- Suggesting nothing would keep every rule on swaps and on the dial. So finding a swap or a heading, how much it helps, and which swaps are offered alone are only tested.

## The rules

### Oxygen and ratings

A cage is rated by its average oxygen in mg/L. It's Good from 5, Watch from 4, Low from 3, and Critical below that. The map rounds its figures down.

- **Proved: a cage is only affected by cages upstream of it.** Adding or removing any other cage leaves its reading in that current exactly as it was. To within a millimeter, a cage is upstream just when the water comes to it first, however far off, and the two overlap as seen along the current. A reading lists every upstream cage, and two cages are never upstream of each other.
- **Proved: a rating comes from the worst listed current.** Every cage is rated once, with its own net, fish and size, against every listed current. Of equally bad currents, the first is named. A cage is short just when it has fish and some current leaves it under 4 mg/L.
- **Proved: a cage's capacity is its net's volume times the stocking limit,** or up to a kilogram less.
- A stock that's over capacity can be entered, since fish outgrow cages, and is flagged.

| | The model |
|-|-|
| Incoming oxygen | It's the current's saturation, times the solubility at its temperature and a salinity of 39 (Weiss, 1970). |
| Strips | 24 strips of water cross each cage. They run straight, and are the same at every depth. In a row of three clogged nets, ten times as many moved a figure by up to 0.07 mg/L. |
| Nets | Each wall passes 90%, 80% or 65% of the speed, as it's clean, fouled or clogged. An empty or harvested cage keeps its net. |
| Fish | They use 210 mg per kg each hour at 300 g and 20 °C. That doubles every 10 °C, and goes as weight to the power −0.2. |
| Growth | In week w, a mean weight of g grams becomes (∛g + coefficient × temperature × 7w ÷ 1000)³, to the nearest gram, and at most 5,000. |
| Open water | A wake halves every 50, 100 or 200 m, or never fades. |

The model leaves out eddies, water that goes round or under a net, and dead slack water, so a current is at least 0.5 cm/s.

### Looking ahead

**Look ahead** takes 0 to 16 weeks, and today is week 0. The fish grow by Site's **Mean sea temperature** and **Growth coefficient**, and every listed current applies in every week. A stock may have a **Harvest week** from 0 to 52, after which its cage is labeled Harvested.

- **Proved: from week to week, only the stocks change.** Each keeps all of its fish through its harvest week, which counts down, and has none afterwards. Week 0 has today's stocks.
- **Proved: a cage's first week short, and its first week over capacity, are right.** It has none only if that never happens within the look-ahead.
- With a look-ahead, the table gives those weeks, and the headline counts the cages of each kind, today included. While a grid is dragged, these wait for it to be let go.
- A harvest week goes wherever its stock is moved or copied. Setting the fish to 0 clears it, and an empty cage can't have one.
- **Week shown** chooses the week for the map, the headline, the totals, the table, the Cage panel and the dial, on screen and in print. Fields always have today's figures, and a stock is only copied to cages that are empty today.
- A reload or another plan shows today. Shortening the look-ahead past the chosen week chooses the last week.
- **Start from this week** makes the chosen week today, in one Undo step. Weights become that week's, harvested cages are emptied, harvest weeks count down, and the look-ahead keeps its length. It rounds to the gram, so small fry may never grow if it's used a week at a time.

### Swaps

The panel lists up to five swaps in order, afresh after every change. Swaps are made today, whichever week is shown. A card makes its swap with those above it, as one Undo step. A later card may also offer its swap *alone*, with a button such as **Make only swap 3**.

Each swap is judged against the plan just before it, which for a swap alone is today's. A stock is *newly* Low or Critical if it has that rating afterwards, and had a better one before. The rules compare the hundredths that are shown.

- **Proved: a swap moves whole stocks.** It exchanges the stocks of two different cages, with their harvest weeks, and changes nothing else, so the number of fish is unchanged. A swap alone exchanges the same two cages' stocks as its card, and no list moves a stock twice.
- **Proved: a moved stock fits its new cage,** in every week of the look-ahead that it's in the water.
- **Proved: a swap keeps the rules on harm.** It doesn't lower the farm's lowest stocked cage, or leave a stock newly Critical. It leaves a stock newly Low only in a *rescue*, where the lowest stocked cage was Critical and the farm's lowest figure rises by at least 0.10 mg/L. That holds for every stock, moved or not, and in each week, against that same week without the swap.
- **Proved: a later card with no "Don't make this alone" keeps the rules on harm if it's made alone.**
- **Proved: a card's outcome, alone or with those above it, is that of the plan that it leaves.** It gives the least that any stocked cage has in any week, the first week with that figure, and how many cages are ever short.
- A card gives each moved stock's greatest biomass. It warns of each newly Low stock once, with the first week that this happens, and its "Alone" line has warnings of its own.
- A stock that's already Critical can still fall as far as the farm's lowest figure, and its card doesn't warn of that.
- If a swap would break a rule on harm alone, worthwhile or not, its card has no "Alone" line or **Make only** button. It warns instead: "Don't make this alone: 140,000 fish would drop from 5.07 to 1.34, in A4." That's for the first week in which it breaks one. Of the stocks that are then newly Low, newly Critical or below that week's lowest without the swap, it names the one that ends lowest, by the cage that it ends in. Of equals, it names the first by grid and number.
- If a swap is harmless alone but isn't worthwhile, its card has no "Alone" line or button either, and says "Only worth making after the swaps above."

Swaps are chosen one at a time, which may not reach the best arrangement. Each is chosen to cut the sum of the squares of each stock's shortfall from 5 mg/L, by its lowest figure in any week. A cut of 0.05 or more is *worthwhile*. No rule orders swaps that are equally good.

On a farm of up to 25 cages, every swap is tried in every week. On a larger one, a quick guess ranks every swap by all of its weeks, and only the likeliest are tried. A forbidden swap takes no place among them, unless there's no look-ahead and it only lowers the farm's lowest. Beyond 3 weeks there's time for fewer, down to about a quarter as many at 16. On 120 cages that's a few dozen, or as few as three in single file. The guess is rough where a strip runs out of oxygen, so a large farm in slack water may not get the best swap, and its list may stop early.

### The dial

A heading *shades* a stocked cage of another grid if it would leave that cage newly Low or Critical, or below the farm's present lowest figure. The dial marks such a heading with a triangle, though it can still be chosen. Pointing at it or focusing it names the lowest such cage, or the first of equals. The figures and marks are the chosen week's.

- **Proved: the heading that the dial offers never lowers the farm's lowest stocked cage, or leaves another grid's stock newly Low or Critical, in any week.**
- It can leave the turned grid's own stocks newly Low or Critical, with no warning.
- The dial offers the heading with the highest figure for its own grid among those that shade nothing, and of equals the smallest bearing. It offers none unless that's above the grid's lowest now. If no heading has a higher figure, the panel says just that.
- It passes over any heading that would shade a cage or lower the farm's lowest in some week, and the panel says which headings and why.

### Changing a plan

The lease is a rectangle, and a plan has up to 8 currents.

- **Proved: every farm has at most 120 cages, and has passed the checks that its grids are inside the lease and clear of each other.** The geometry of those checks is only tested.
- **Proved: adding, moving, reshaping or removing a grid leaves the other grids' places, nets and stocks as they were.** Each net and stock that's left in a reshaped grid keeps its row and column, though the cages are renumbered.
- **Proved: renaming a current is refused just when another has that name.** That spaces at a name's ends are ignored, and that a new current gets a free name, are only tested. A saved plan that has two currents with one name still opens, and can be edited.
- A field takes numbers as English or Greek writes them: 120,000 or 120.000, and 3.5 or 3,5. An entry is saved at Enter, or when the field is left. If it can't be used, the field says why, with its range if that's the reason, and goes back to its value.
- A center, heading or shape that would cross the lease's edge isn't refused. It slides the grid back, with no message, so long as the grid then fits.
- Dragging a grid moves it, and dragging its handle turns it. A swipe on a grid, or an arrow key after clicking a cage, moves that grid too. A finger on a grid leaves any field, which saves what was typed there.
- Two fingers zoom the map wherever they land, so long as one is on it, and never move or turn a grid. If the second lands during a drag, the grid goes back.

The Make buttons, the dial's button, **Start from this week**, **Remove grid** and **Remove current** make the change that they showed when they were pressed, or none.

- A click or a tap on one first saves any entry that's being typed. If that changes the plan, a Make button or the dial's does nothing more, and the page says "The plan has changed, so that wasn't done. Check the new advice." So does **Start from this week**, if the entry cuts off the week that's shown.
- A press that begins before the button's new change is on screen, as during a pause, does nothing and has no message. The second half of a double click does nothing either.

### Saving and printing

- The browser keeps one plan, even if it crashes. Undo lasts until a reload, or until another tab changes the plan.
- A plan can be downloaded and opened. One from a file or from the browser's storage is refused if it fails the checks on grids and cages, or has a figure that's out of range. Older plans open with no look-ahead, 25.0 °C, a coefficient of 0.60 and no harvests.
- A print has the map and every cage, but of a zoomed map it has only the part in view. While the Swaps panel is open, a print also has every card in order, without its buttons, or else the sentence that says why there's none.

## How long it takes

The page pauses while it works, and each change waits for its own search. Dragging stays smooth with any look-ahead. These times were measured by hand, with 8 currents.

| | No look-ahead | 16 weeks |
|-|-|-|
| Finding swaps, on three grids of 40 cages | 1 s | 2 to 8 s |
| A change there, outside the Swaps panel | 0.1 s | 0.2 to 1 s |
| Finding swaps, on 110 cages in single file along every current | 4 s, and at times 7 | 13 to 16 s |
| A change there, outside the Swaps panel | up to 1 s | 1 to 3 s |

## For programmers

    stet prove             # proves the claims
    stet test              # runs the tests, some of them in Chromium
    stet test --scripts    # also tries a release, and presses during a pause, with `chromium` on the PATH
    stet release           # writes the site to site/dist

### How it's tested

- The oxygen figures are compared with sums done by hand, and with a slow model that walks water among cages of any size, up to 1,400 m apart. The formulas for solubility and breathing only have worked examples.
- Cages' places, and the checks on the lease and on overlaps, are compared with a model of the grids' corners.
- Swaps are compared with a full search, on farms of six cages and on the sample farm, in slack water and with growth and harvests too. The forecast, the swaps alone, their warnings and the dial are compared with full surveys, and the cut of 0.05 with sums in whole numbers.
- Page tests read back what's shown, and try dragging, pinching, Undo, saving and files. Touches are emulated, and haven't been tried on a real phone. That a save outlasts a crash was tried by hand.
- The largest farm and the cards are checked to print within the width of A4, but not how they're split into sheets. With a look-ahead, every column of the table is checked to be in view at 800 px.
- test/pause.mjs presses buttons during a real pause on 120 cages. test/release.mjs releases a fresh copy, and checks that it opens on the sample farm. No other test uses the released site.

### The code

In site/src, the rules have no vars or views.

- The plan is in current, stock, growth, geometry, mooring, grid, cage and farm. The model is in flow, reading, survey, prospect and status.
- advice lists the swaps. It takes a shortlist from search, which relies on forecast and course, and has judgment survey each in full. strain is the score, and step has a card's figures. turning works out the dial.
- setback has the checks on harm. harmless says separately what the claims mean by harm, and swap_model.tests is a slow model of it.
- plan and selection have the state, and layout changes it. entry reads what's typed, and keys hears the shortcuts. map/, panels/ and the rest draw the page.

The page uses Stet's look, data_table, zoomable, undo, uploads, icons, dialog, toasts, tabs, menus, tooltips and shortcuts. entry reads fields with the fields module, since outside a form Stet's own reading doesn't give a type's sentence. The page leaves out extra/panes, since it scrolls as a whole and the side panel goes under the map on a phone. The dial names a shaded cage in its middle, since a tooltip is hidden when moving the focus scrolls the page.
