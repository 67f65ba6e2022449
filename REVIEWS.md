# Reviews

## 2027-01-09, of b9a079d

### Bugs, worst first

**1. A swap's button can move other stocks than those on its card.**

- Input: on the sample farm, enter 4 in Look ahead. Type 8 over it, and don't press Enter. Card 2 reads A9 ⇄ B6. Click its **Make only swap 2**.
- Right: A9 and B6 are exchanged, or no fish move and the new list is shown. The ticket says that "Make only" exchanges the two stocks on its card, and README.md lets an entry be finished by leaving its field.
- Seen: **A8** and B6 are exchanged, and A9 stays. There's no message, and it outlasts a reload. No card showed A8 ⇄ B6 when the button was pressed.
- The other buttons do it too. In the same state **Make swap 1**, on A4 ⇄ B3, exchanges A3 and B3, by mouse or by a tap at 390 px. **Make swaps 1–3** moves A1 and A8, and leaves A9 and B1.

**2. A swap that cuts the sum by exactly 0.05 can be missed.** This one is small.

- Input: start an empty farm, add a grid, and give it 1 row of 2 cages. Set the current's speed to 2. Put 152,000 fish in A1 and 107,000 in A2, both of 350 g. They read 5.62 and 4.70.
- Right: A1 ⇄ A2 is listed. Exchanged by hand, they read 5.78 and 4.80, so the sum falls from 0.09 to 0.04, and no fish are harmed. The ticket and README.md say that a cut of 0.05 gets a swap listed, and README.md that the rules compare the hundredths that are shown.
- Seen: "No worthwhile swap was found." With 153,000 and 108,000 fish, a cut of 0.052, it's listed.

### For the owner to decide

README.md allows each of these, but they could hurt fish.

- **A swap can take nearly all the oxygen from a stock that's already Critical, with no warning.** On the sample farm with August calm at 0.5 cm/s, card 3 (A3 ⇄ A8) takes 120,000 fish from 1.72 to 0.42 mg/L. The card only says that the lowest is 0.06. On a random farm, a card took a stock from 2.88 to 0.02. Should a card warn of that, or should it be forbidden?
- **The dial's offer can leave the turned grid's own fish newly Critical or Low, with no warning.** On the sample farm with Dawn backflow at 0.5 cm/s, grid A's "Best on the dial: 135°" takes A10 from 3.60 to 2.74. With Meltemi at 0.5 instead, its 285° takes A3 from 5.14 to 3.97. No swap may do the first, and one that did the second would name the stock.
- **A swap that's dangerous alone is only called not worth making.** On the sample farm with August calm at 1.0 cm/s, card 4 (A4 ⇄ B4) says "Only worth making after the swaps above." Alone it would cut the sum by 5.5, and take 140,000 fish from 5.07 to 1.34. Someone who has to skip a card above isn't told of the danger. The ticket gives that sentence only to a cut under 0.05. About one in five of the random farms' later cards was withheld for harm in this way.

### What was tried

All of it was on the released site, in Chromium.

- 482 random farms of 18 cages, with slack water, fouled nets, harvests and up to 16 weeks, against a separate model written for this review. Every figure, worst current and first week in the table agreed. So did all 1,908 cards: the best swap, both outcomes, the warnings, and which are offered alone. One "Make only" on each farm that had one saved just its swap.
- The dial's offer on about 50 farms. None harmed another grid, or lowered the farm's lowest.
- Odd numbers and Greek names in fields, damaged and contradictory files, the table's sorts, Undo by key, double taps, and a change from a second tab while typing. Nothing was wrong.
- Prints to A4 sheets, of the sample farm and of 120 cages. The sheets that were looked at have every column, and no card is split.
- 38 farms of 110 or 120 cages, with 8 currents and 16 weeks. None took minutes. Opening one of the slowest, in single file, took 25 s on an idle machine, where README.md gives 13 to 16 s for its swaps. A list that stops early on a large farm, which README.md allows, was looked for on 16 plans and not found.
- Widths from 320 to 1,210 px. With a look-ahead, the table fits them all. With none, it scrolls sideways at 780 to 900 px, by 174 px at 800.
