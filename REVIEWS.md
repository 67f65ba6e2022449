# Reviews

## 2027-01-09, second review, of 60f7943

The code hasn't changed since the review below, so its two bugs are still open.

### Bugs, worst first

**1. A second click on a Make button, while the page is paused, makes a second swap.**

- Input: keep the sample's currents, with a lease of 400 × 600 m and Look ahead 16. Have three grids of 4 rows of 10, at heading 90, with centers 200 m east and 100, 300 and 500 m north. Each has a diameter of 25, a gap of 10 and a depth of 10. Every cage has a clean net and 120,000 fish: of 300 g in A, 150 g in B and 30 g in C. Card 1 reads A25 ⇄ C1. Click **Make swap 1**. The card stays as it is for 2 s, with no word that the page is working. Click it again after 1.5 s.
- Right: only A25 and C1 are exchanged. Both clicks were on that card, and README.md says that a card makes its own swap.
- Seen: **A16 and C2** are exchanged too, and saved, with no message. Taps do the same. So did two taps on **Make only swap 2**, a second apart, on another farm of 120 cages with no look-ahead. README.md gives pauses of up to 16 s.

**2. Pinching the map to zoom moves a grid, and saves that.**

- Input: open the sample farm on a touch screen 390 px wide, where a cage is about 20 px across. Put one finger on B2 and another on B7, and spread them up and down by 50 px each.
- Right: the map zooms, as it does when both fingers start on open water, and the plan stays as it was.
- Seen: the map doesn't zoom. Grid B moves **57 m north**, from 62 to 119, with no message. That outlasts a reload, and Undo doesn't. One finger on a grid is enough, even if it lands second. Every pinch that was tried with a finger on a cage moved its grid.

**3. The dial's button can turn a grid to another heading than the one on it.** It's like bug 1 of the review below, on another button.

- Input: on the sample farm, open Grid, type 15 in grid A's Gap, and don't press Enter. Click **Best on the dial: 315°, with 5.47 mg/L**.
- Right: the grid turns to 315°, or doesn't turn and the new offer is shown.
- Seen: it turns to **150°** and slides 17 m south, and that's saved with no message. With 200 typed in "Center, east" instead, it turns to 210°.

### For the owner to decide

- **Scrolling can move a grid.** At 390 px, swiping up 100 px from B2 takes grid B 127 m north, and the headline goes from 2 cages short to 4. A swipe on open water doesn't scroll the page either. With a mouse, click a cage and press Down to reach the table: each press moves its grid 5 m south. Both are saved with no message. Should moving a grid take a more deliberate act?
- **Quick presses each wait for their own search for swaps.** With the Swaps panel open on the farm of bug 1, 20 presses of Ctrl+Z in 4 s took 44 s to finish. On 120 cages with 8 currents and 16 weeks, 10 of them took 63 s, and 10 of an arrow key 66 s. README.md allows it, but only the last list is of use.
- **A grid that would cross the lease's edge is slid back with no message.** Entering 10 in grid A's "Center, east" saves 94, though README.md says that an entry that can't be used is explained and put back. A test expects the slide. Turning grid B to 0° on the dial, and back, leaves it 2 m from where it was.
- **A print of a zoomed map has only the part that's in view.** After two presses of Zoom in, the sample farm's map has parts of 4 cages, and not the lowest. The table still has them all.
- **Small fry never grow if the plan is moved on a week at a time.** At 16 °C, fish of 3 g are 16 g in week 16, but still 3 g after 16 uses of "Start from this week" on week 1, since each rounds to the gram.

### What was tried

All of it was on the released site, in Chromium. Touches were emulated, and no real phone was used. Nothing was wrong in these, except as said.

- Killing the browser 0.3 to 8 s after a save, full storage, and coming back to a frozen tab, or by Back, after another tab had saved.
- Downloading with odd farm names, opening the same file twice, a file with a byte order mark, and double clicks on the menu items that replace a plan.
- Ctrl+Z on a Greek keyboard, inside a field and behind the help. Drags that end outside the window, or with both mouse buttons down.
- 770 random entries, clicks and drags, in 11 runs. The page's head count always matched the saved plan, and each run could be wholly undone and redone.
- Prints in dark mode, and with long Greek names for currents.
- 235 random farms of 40 to 120 cages in slow water, for a list that stops early, as README.md allows. Two had fewer than five cards, and a full search by a separate model found that one of those had stopped early. It missed a cut of 0.30 in a sum of 1,898, on a farm whose every stock was already short.

## 2027-01-09, of b9a079d

### Bugs, worst first

**1. A swap's button can move other stocks than those on its card.**

- Input: on the sample farm, enter 4 in Look ahead. Type 8 over it, and don't press Enter. Card 2 reads A9 ⇄ B6. Click its **Make only swap 2**.
- Right: A9 and B6 are exchanged, or no fish move and the new list is shown. The ticket says that "Make only" exchanges the two stocks on its card, and README.md lets an entry be finished by leaving its field.
- Seen: **A8** and B6 are exchanged, and A9 stays. There's no message, and it outlasts a reload. No card showed A8 ⇄ B6 when the button was pressed.
- The other buttons do it too. In the same state **Make swap 1**, on A4 ⇄ B3, exchanges A3 and B3, by mouse or by a tap at 390 px. **Make swaps 1–3** moves A1 and A8, and leaves A9 and B1.

**2. A swap that cuts the sum by exactly 0.05 can be missed.** This one is small.

- Input: start an empty farm, add a grid, and give it 1 row of 2 cages. Set the current's speed to 2. Put 152,000 fish in A1 and 107,000 in A2, both of 350 g. They read 5.62 and 4.70.
- Right: A1 ⇄ A2 is listed. Exchanged by hand, they read 5.78 and 4.80, so the sum falls from 0.09 to 0.04, and no fish are harmed. The ticket and README.md say that a cut of 0.05 gets a swap listed, and README.md that the rules compare the hundredths that are shown.
- Seen: "No worthwhile swap was found." With 153,000 and 108,000 fish, a cut of 0.052, it's listed.

### For the owner to decide

README.md allows each of these, but they could hurt fish.

- **A swap can take nearly all the oxygen from a stock that's already Critical, with no warning.** On the sample farm with August calm at 0.5 cm/s, card 3 (A3 ⇄ A8) takes 120,000 fish from 1.72 to 0.42 mg/L. The card only says that the lowest is 0.06. On a random farm, a card took a stock from 2.88 to 0.02. Should a card warn of that, or should it be forbidden?
- **The dial's offer can leave the turned grid's own fish newly Critical or Low, with no warning.** On the sample farm with Dawn backflow at 0.5 cm/s, grid A's "Best on the dial: 135°" takes A10 from 3.60 to 2.74. With Meltemi at 0.5 instead, its 285° takes A3 from 5.14 to 3.97. No swap may do the first, and one that did the second would name the stock.
- **A swap that's dangerous alone is only called not worth making.** On the sample farm with August calm at 1.0 cm/s, card 4 (A4 ⇄ B4) says "Only worth making after the swaps above." Alone it would cut the sum by 5.5, and take 140,000 fish from 5.07 to 1.34. Someone who has to skip a card above isn't told of the danger. The ticket gives that sentence only to a cut under 0.05. About one in five of the random farms' later cards was withheld for harm in this way.

### What was tried

All of it was on the released site, in Chromium.

- 482 random farms of 18 cages, with slack water, fouled nets, harvests and up to 16 weeks, against a separate model written for this review. Every figure, worst current and first week in the table agreed. So did all 1,908 cards: the best swap, both outcomes, the warnings, and which are offered alone. One "Make only" on each farm that had one saved just its swap.
- The dial's offer on about 50 farms. None harmed another grid, or lowered the farm's lowest.
- Odd numbers and Greek names in fields, damaged and contradictory files, the table's sorts, Undo by key, double taps, and a change from a second tab while typing. Nothing was wrong.
- Prints to A4 sheets, of the sample farm and of 120 cages. The sheets that were looked at have every column, and no card is split.
- 38 farms of 110 or 120 cages, with 8 currents and 16 weeks. None took minutes. Opening one of the slowest, in single file, took 25 s on an idle machine, where README.md gives 13 to 16 s for its swaps. A list that stops early on a large farm, which README.md allows, was looked for on 16 plans and not found.
- Widths from 320 to 1,210 px. With a look-ahead, the table fits them all. With none, it scrolls sideways at 780 to 900 px, by 174 px at 800.
