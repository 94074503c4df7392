# Reviews

## 2027-01-09, after padding

**No bug found.** The released page was driven in Chromium:

- The ticket's cases for the cake, the bulbs, the vase and the baguette, and a catalog from before padding.
- 601 random grocery orders, and 453 of odd sizes, cartons and rates up to the limits, all with padding.
  A separate script read each recommendation off the page, and judged its items, overlap, support,
  marks, padding, bands, words, weights and charges. It didn't judge balance. None failed or panicked.
- Changing the padding during a search, two tabs editing the rates, Reset, a saved catalog that's cut
  short, odd numbers and names, 60 layers, and the print view of a split.

### Gaps for the owner to decide

These use the made-up cartons, groceries and rates, unless they say otherwise.

1. **Where padding leaves two fragile items too little floor, the reason doesn't name it.** Two Birthday
   cakes go in the Family at 0.6 cm. At 0.7 cm they can't, since side by side they need 50.1 cm of its
   50, and neither may lie on the other. Its row says "None of 525 tries worked, but it may still fit".
   The notice offers $8.90 of savings in the Big cube, which can't take them either. You settled that
   a lack of floor stays in doubt, but the ticket says that a reason names the padding where only that
   keeps an item out. Which should win? The same happens at 0.1 cm to two of Dozen eggs in a carton of
   32 × 21 × 15 cm.
2. **With padding, even Search harder can miss a packing of two items.** A Birthday cake and Corn flakes
   at 2 cm get the Grocer, for $9.80. They go in the Big cube, for $8.90: lay the flakes flat against
   the left wall and 4.5 cm from the back, and put the cake on them, 2 cm from both those walls. The
   page's own check accepts that. With only the Big cube in stock, it recommends two, for $17.80. It
   does name the Big cube as in doubt. Strawberries and Paper towels at 3 cm, and Light bulbs and
   Crackers at 5 cm, each cost $0.45 too much in the same way.
3. **The largest orders can be slower than README.md measured.** With 60 different boxes, a third of
   them fragile, and 24 tight cartons, changing the padding froze the page for 2.2 to 3.3 s, and 1.9 s
   at 0. Search harder took 111 s at 2 cm. It shows its progress, and Stop works.
4. **A reason can name the padding when less of it wouldn't help.** With a Birthday cake and a small
   item of 20 kg at 0.6 cm, the Pantry's row names only the cake's padding. It carries just 15 kg.

Smaller things: a Padding of 5.1 or 0.25 is refused with only "This isn't valid", which doesn't give
the limits. Escape closes the drawer without saving the field that's being typed in, though a click
beside the drawer saves it.
