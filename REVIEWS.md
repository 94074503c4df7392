# Reviews

## 2027-01-09, after padding

**No bug found.** The released page was driven in Chromium:

- The ticket's cases for the cake, the bulbs, the vase and the baguette, and a catalog from before padding.
- 601 random grocery orders, and 453 of odd sizes, cartons and rates up to the limits, all with padding.
  A separate script read each recommendation off the page, and judged its items, overlap, support,
  marks, padding, bands, words, weights and charges. It didn't judge balance. None failed or panicked.
- Changing the padding during a search, two tabs editing the rates, Reset, a saved catalog that's cut
  short, odd numbers and names, 60 layers, and the print view of a split.

### Gaps for the owner to decide

These use the made-up cartons, groceries and rates, unless they say otherwise.

1. **Where padding leaves two fragile items too little floor, the reason doesn't name it.** Two Birthday
   cakes go in the Family at 0.6 cm. At 0.7 cm they can't, since side by side they need 50.1 cm of its
   50, and neither may lie on the other. Its row says "None of 525 tries worked, but it may still fit".
   The notice offers $8.90 of savings in the Big cube, which can't take them either. You settled that
   a lack of floor stays in doubt, but the ticket says that a reason names the padding where only that
   keeps an item out. Which should win? The same happens at 0.1 cm to two of Dozen eggs in a carton of
   32 × 21 × 15 cm.
2. **With padding, even Search harder can miss a packing of two items.** A Birthday cake and Corn flakes
   at 2 cm get the Grocer, for $9.80. They go in the Big cube, for $8.90: lay the flakes flat against
   the left wall and 4.5 cm from the back, and put the cake on them, 2 cm from both those walls. The
   page's own check accepts that. With only the Big cube in stock, it recommends two, for $17.80. It
   does name the Big cube as in doubt. Strawberries and Paper towels at 3 cm, and Light bulbs and
   Crackers at 5 cm, each cost $0.45 too much in the same way.
3. **The largest orders can be slower than README.md measured.** With 60 different boxes, a third of
   them fragile, and 24 tight cartons, changing the padding froze the page for 2.2 to 3.3 s, and 1.9 s
   at 0. Search harder took 111 s at 2 cm. It shows its progress, and Stop works.
4. **A reason can name the padding when less of it wouldn't help.** With a Birthday cake and a small
   item of 20 kg at 0.6 cm, the Pantry's row names only the cake's padding. It carries just 15 kg.

Smaller things: a Padding of 5.1 or 0.25 is refused with only "This isn't valid", which doesn't give
the limits. Escape closes the drawer without saving the field that's being typed in, though a click
beside the drawer saves it.

## 2027-01-09, a second look

**No bug found.** The released page was driven in Chromium, where the review above hadn't looked:

- **Balance and the table.** For 933 random orders, a separate script judged the balance of every
  carton that's offered and of the parcels shown, and each row's verdict and charge. All were right.
- **How good the splits are.** 917 orders of up to five items, with odd cartons and rates, matched the
  best of every way of sharing. None of 516 larger ones, most with padding, lost to moving a line.
  In 345 splits, no parcel was offered a cheaper carton when it was entered by itself. Of 1,931
  orders of one grocery, five lost to packing in plain rows, each by $0.45.
- **Saving.** Storage that's full or blocked, a frozen tab, the Back button, a reload, an edit over a
  damaged catalog, and a tab left open from the release before padding. None lost anything unannounced.
- Searches started and stopped among random edits in two tabs, decimal commas in English and German,
  sorting 24 cartons, a phone, PDFs in dark mode and of a 60-item layer, and 60 thin or tiny items.

### Gaps for the owner to decide

These use the made-up cartons, groceries and rates, unless they say otherwise.

1. **A large order can miss a much cheaper split, which the page finds at another Most parcels.** Take
   7 Paper towels, 5 Spaghetti, 8 Baguette, 7 Candles and 6 Milk, in that order. At 2 it's two Jumbos,
   for $43.90. At 3 it's still two parcels, a Jumbo and a Long, for $29.95. Search harder finds that at
   2 as well, but not always: 1 Yogurt four-pack, 8 Baguette, 8 Dozen eggs, 7 Flour, 6 Sponges and
   1 Canned tuna cost $56.30 at the default of 4, and $54.50 after Search harder, yet at 6 they go in
   four parcels for $50.00. Of 309 random orders of 7 to 45 groceries, tried at 2, 3, 4 and 6, 17 missed
   by $0.90 or more at some setting, and six of them at 4. README.md does allow a miss.
2. **Undo goes back only 100 changes,** though README.md says "any change". Clear an order and make 101
   more changes: Undo stops after 100 presses, and the cleared order is gone. The limit looks
   deliberate. Should it go, or should README.md give it?
3. **Search harder all but stops while the page is hidden.** For six of Dozen eggs it takes 2.7 s. With
   the window minimized it was 6% done after 80 s. It finishes once the page is shown again.

Smaller things: a Padding of 1.50, or a Length of 10.50, is refused as not valid, though it's a whole
number of millimeters. A tab left open from before padding goes on showing unpadded packings, with no
warning, until it's reloaded.
