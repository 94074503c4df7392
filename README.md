# Right Carton Finder

A web page for packers at a supermarket distribution center. It packs an order into every stocked
carton, keeps those where everything goes in, and ranks them by shipping charge and then by empty
space. Where several cartons would cost less, or no one carton will do, it splits the order. It has no
server. It's written in Stet, whose pages are experimental, and has been tried only in Chromium.

    stet run --watch    # serves it at http://127.0.0.1:8080, and needs Node 22.15 or later
    stet prove          # proves the claims
    stet test           # runs the tests, some of them in Chromium, and with --scripts test/ too
    stet release        # writes the site to site/dist

## Using it

- **Make an order.** Pick a made-up one, add groceries by name, or enter an item with its size,
  weight and marks. Click a line to change it. Undo takes back the last 100 changes to the order,
  until the page is reloaded or another tab changes the order.
- **Read the packing.** The three best cartons are the finalists. Each has a picture of every layer
  to follow or print, and a model to turn and unpack. Any other carton that fits opens from the
  table below them. A recommended split comes before them, with a sheet for each parcel. Print gives
  whichever is open.
- **See why the rest aren't offered.** A carton is *certainly too small*, or the order is *too heavy
  for it*, or there was *no packing found*. Only the last may still fit, and **Search harder** gives
  each of those 500 more tries on top of the first 25. It then looks for a split 20 times over, which
  took 15 s for 60 items. What it finds isn't saved, and a split that it finds goes if a rate changes.
  It goes on while the page is hidden, as the first look for a split does.
- **Set up your own center** under **Cartons and rates**. That and the order are saved in the browser,
  and shared by its tabs. A form saves only the fields that were changed in it. A number that's
  refused, there or for an item, is answered with its field's limits and how fine it goes.

## The rules

Items are boxes, measured to the millimeter and packed square to the walls of a carton whose lid is
at the top. Nothing goes in on a slant, and "certainly too small" is certain under that rule.

- Each item is placed once, inside the carton, and overlaps no other.
- An item is on the floor, or has at least three quarters of its base on the tops of others. It's
  also balanced: it stands on two spots that are solid down to the floor, with its middle halfway
  between them. So no item levers another off its supports, if each weighs evenly about its middle.
- An upright item may be turned round, but not tipped. Nothing rests on a fragile one, or hangs
  over it. Other items bear any weight.
- A carton is certainly too small if an item goes in no way that its marks allow, if the items have
  more volume than it does, or if some two of them can't be in it together.
- The charge is a price per parcel, plus a price for each half kilogram, rounded up. The weight that's
  billed is the greater of the real one, with the carton, and the carton's outside volume over the
  carrier's divisor. Walls are 4 mm thick. The cartons, groceries and rates are made up.
- An order has 60 items at most, and a catalog 24 cartons, so that the search keeps up with each
  change. With 60 different items a change took up to 0.4 s, and with 24 tight cartons too, 1.3 s.
  With padding and 24 tight cartons, a change took up to 3.3 s, and Search harder nearly two minutes.
  A side is 0.1 to 200 cm, and a weight 1 g to 50 kg. No two lines, or cartons, share a name.
  "Milk" and "milk" are two names.
- A side or a padding may be written with two decimals, if it's a whole number of millimeters, and
  with a decimal comma. Nothing is rounded. Three decimals are refused, since 1,000 may be a thousand.
- **Two items are packed in every stocked carton that can carry them and has a packing,** at any
  padding and without Search harder. A parcel of two items gets the best of those cartons.
- It's enough that a packing stands still, so a thin item may stand on its edge beside empty space.
- A lack of floor for fragile items leaves a carton in doubt, however hard it's searched. So two
  cakes don't rule out a carton that's tall enough for both, though neither may lie on the other.
- Search harder waits to be asked.

### Padding

*Padding (cm)* is saved with the rates. It's 0 to 5 cm, to the millimeter, and by default 0.

- **As a fragile item lies in the carton, it's at least that far from each of the four walls.** It's
  also at least that far, along the carton's length or its width, from each item that's level with
  any part of it. It needs no room beneath it or under the lid. This holds in every packing shown, in
  a single carton or a parcel. Items that aren't fragile may still touch the walls and each other.
- Two fragile items share the padding between them. An item that ends at the height where another
  begins isn't level with it. So in a picture, a band may cross an item that's wholly higher or lower.
- Padding weighs nothing and counts as empty space, so it changes no carton's figures. Items keep
  their real sizes in the order and in the pictures.
- Each layer's picture has a pale band, as wide as the padding, round its fragile items, and their
  instructions say how much to pad them. Both are printed.
- A carton is certainly too small if it has no room for an item's padding, or for that of some two
  items together. The reason names the padding only if the carton isn't certainly too small without
  it. The same goes for an order that can't be sent. Where the padding only leaves too little floor,
  the carton stays in doubt, and the padding isn't named.
- At 0, or for an order with nothing fragile, padding changes no answer. Such an order also keeps
  what Search harder found for it when the padding is changed. Any other order loses that.

### Splits

A split shares the order among two or more parcels, each in a stocked carton. A size may repeat, and
a line may be divided. Every item is in exactly one parcel. Each parcel keeps the rules above and its
carton's weight limit, and is charged as an order by itself. The total is the sum of those charges.

- **Two settings** are saved with the rates. *Most parcels* is 1 to 6, by default 4, and at 1 nothing
  is split. *Cost of an extra parcel* is $0 to $99.99, by default $1.00. It stands for the packer's
  time, so it counts in choosing, but is in no charge or saving that's shown.
- **The recommendation** is the single carton or split with the lowest total charge, plus that cost
  for each parcel after the first. Ties go to fewer parcels, and then to less empty space.
- **Most parcels is only a limit.** Before Search harder, if any setting gets a recommendation of N
  parcels, every setting of N or more gets one at least as good. The best split may still be missed.
- With six items or fewer, no way of sharing them does better, taking for each part the carton that
  the page would first offer for it alone. A larger order nearly always does at least as well as
  moving any one line to a second parcel.
- Search harder also looks harder for a split, and never makes the recommendation worse. The notice
  names a carton in doubt only if, once packed, it would be recommended. So while a split is still
  being looked for, it names only one that no split could beat.
- Single cartons appear at once. A split may follow, and meanwhile the page says that it's still
  looking. A split for an earlier order, catalog or rates is never shown, and nor is a partial one.
- The look for a split is never cut short, so a large order can take a few seconds.
- Parcels are numbered dearest first. Each starts a page of the printout, and every printout gives
  the carton's size.
- **"This order can't be sent"** is said in just three cases: no stocked carton can both hold and
  carry some item by itself, with its padding, the order weighs more than the allowed number of the
  strongest carton can carry, or it has more volume than that many of the largest can hold.
  Otherwise, with nothing to offer, the page says "No split found". With Most parcels at 1 it says
  "No carton to offer".

## What's proved

The claims are in site/src/rules and site/src/views/guide.stet. They hold for every input on which
the code returns, so they don't rule out a panic. They cover the answers that are worked out. Handing
them the current order and settings, and putting them into words and pictures, is only tested.

The searches can miss a split that exists, or a packing of three items or more. What they find is
checked on every call, by checks that are proved to accept exactly what keeps the rules.

### Packings

- **Every packing that's offered keeps the rules.** Each item is placed once, inside the carton,
  overlapping nothing, supported and balanced. Upright items stay upright, and nothing is over a
  fragile one.
- **Each fragile item has room for its padding,** from the walls and from the items beside it, in a
  single carton or a parcel. At 0, or with nothing fragile, this rule refuses no packing.
- **Support is real.** Three quarters of a raised item's base lie on other items' tops, with no part
  counted twice. So it rests on something in each half of its base. That a stack of balanced items
  can't tip is only tested.
- Each item is in exactly one layer, at its place in the packing, and is matched to its own line of
  the order. The first layer is what's on the floor, and no item is over one of the same layer or a
  later one. The written instructions, with what an item lies on and how much to pad it, are only tested.
- The search for a packing, and the splitting into layers, always end.

### Cartons and charges

- Every stocked carton gets a verdict, and no other does. None is offered for more than it can
  carry, or called too heavy for less.
- **A carton that's called certainly too small has no packing at all,** with the padding counted.
- A carton is always called that if the items have more volume than it does, or if some two have no
  room side by side or one above the other. The padding is blamed only if the carton wouldn't be
  ruled out without it. That an item which is too large by itself is always spotted, and named, is
  only tested. That goes for an order that can't be sent, too.
- **An order of two items is packed in every stocked carton that can carry it and has a packing.**
  That a parcel of two items gets the best such carton is only tested.
- "None of 525 tries worked" means that each of those tries was made, and gave no packing. Search
  harder changes only a "no packing found", and packs the carton if any of its tries works. What it
  finds is used only for the very same items, stocked cartons and padding.
- The charge is for the fewest half kilograms that cover both the weight, with the carton, and the
  carton's outside volume. A carton that's no heavier, and no larger along any side, never costs
  more. The empty space is what the packing leaves.
- The offers are exactly the cartons that were packed, in order of charge and then of empty space.
  The cartons in doubt are ranked in the same way.
- **If a single carton could beat the recommendation, the notice names a carton in doubt** that's at
  least as good, once the look for a split has ended. The one that's named would be recommended if it
  were packed, but it may not fit. There's no such promise about a better split.

### Splits

- **Every item is in exactly one parcel.** Each parcel is in a stocked carton, keeps the packing
  rules and the weight limit, and is charged as an order by itself. The total is the sum, the dearest
  comes first, and there are no more parcels than allowed.
- **A split that was found is recommended exactly when it beats every offered carton,** counting the
  cost of its extra parcels. So it always saves money. A split for other items, cartons or rates is
  never recommended.
- **Most parcels doesn't steer the first look for a split,** and each setting gets the best that it
  allows of the splits that the look kept. So no other setting gets a better one that yours would
  allow. That the page gives the look the same single carton to beat at every setting, runs it to its
  end and shows that split is only tested.
- The page skips the look for a split only where none could be recommended. No step of that search
  loses its best split, or takes a worse one.
- **An order that "can't be sent" has no way to be sent,** whole or in the parcels allowed. One
  that's over the weight or the volume of those parcels is always spotted. The padding is blamed only
  if there's no other reason.
- A parcel's list of what to pick has each of its lines once, with the right number.

### The order and the catalog

- The items that are packed are the order's lines, each as many times as its quantity.
- Adding, changing or removing a line or a carton leaves the others as they were, and in their order.
  A change is refused only for a name that's taken, a limit or a line that's gone, and then does
  nothing.

## What's only tested

- **That the search finds packings.** It can miss one that exists, so a cheaper carton may be left in
  doubt. The tests cut a carton of 40 × 30 × 27 cm into items at random, so that a packing is known,
  and fail if the search does more than a little worse than this, out of 100 orders:

  | Items | Room to spare along each side | Packed at first | After Search harder |
  |-:|-:|-:|-:|
  | 4 | none | 96 | |
  | 6 | none | 58 | 99 |
  | 6 | 3 cm | 82 | |
  | 8 | 3 cm | 49 | 95 |
  | 12 | 3 cm | 20 | 53 |
  | 20 | 6 cm | 99 | |

  With 12 or 20 items and a centimeter or less to spare, the first 25 tries packed none. These
  figures, and those for splits below, are without padding. With it, one try in four keeps every item
  off two of the walls, so that a fragile one can rest squarely on another of its size.
- **That padding changes no answer at 0, or with nothing fragile.** The tests compare the search's
  tries for generated items with nothing fragile, and what's shown for the Top-up order.
- **That the search finds good splits,** and that it ends. With six items or fewer, its answer is
  compared with a slow model that tries every way of sharing, for groceries and for generated items
  and cartons. Larger orders were compared with the best single carton or move of one line, with the
  made-up cartons and rates and without Search harder. The tests repeat that for 100 "Surprise me"
  orders. They make both comparisons with padding too, the second for 30 orders. The table is for
  the hunt within four parcels alone. The look's other four hunts made 31 of 400 random grocery orders
  cheaper at some setting, and none dearer. The tests compare 24 orders at all six settings.

  | Random orders | How many | Split | Better than moving a line | Worse | Nothing found |
  |-|-:|-:|-:|-:|-:|
  | "Surprise me", with over six items | 895 | 246 | 160 | 0 | 0 |
  | 10 to 20 lines of 1 to 3 groceries | 200 | 139 | 106 | 0 | 0 |
  | 6 lines of 4 to 10 groceries | 200 | 144 | 135 | 0 | 11 |
  | 60 groceries, each on its own line | 60 | 60 | 60 | 0 | 0 |
  | 60 different small boxes | 60 | 14 | 6 | 1 | 0 |

  The one that did worse cost $0.45 more. The 11 each have nine cakes or more, and a carton takes two.
  In Chromium, a few orders of eight grocery lines, with one to three of each, took 0.4 s at most.
  With 60 items and up to 24 cartons the look took 4 s at most, and held up the page for 0.25 s at
  most at a time.
- **That the searches go on while the page is hidden.** test/hidden.mjs minimizes Chromium during each
  kind, and expects the same answer as in view, within twice the time and 5 s.
- That the first 25 tries are five packing orders in five styles, that the lowest packing is
  preferred, and that the search doesn't panic.
- That the page hands the rules its current order, cartons and rates. After every event of every page
  test, the verdicts are compared with the order and the stock, and each packing's padding with the
  setting. That a split goes at each change, and that Search harder goes on from the split that's
  shown, have tests of their own.
- That a change in one tab keeps what another has done. Two saves within a few milliseconds of each
  other can still lose one, since a browser has no lock on its storage.
- **The packing as it's drawn.** site/src/shown.tests reads the model, the layers and the
  instructions off the page, and judges them by the rules, apart from balance, with arithmetic of its
  own. It does so for every carton that's offered for the six made-up orders, and for the best one
  for random, tight and 60-item orders. For five splits it also checks the pick lists, the weights
  and the charges. For five of the made-up orders and three splits it does the same with padding,
  and checks the room that's left, the bands and their words.
- All else that the page shows and does: the figures, the wording, the forms, Undo and saving. Each
  number field is tried on both sides of the limits that it gives. Two tests measure the model in
  Chromium, from above and from the side. That each parcel starts a sheet of paper was only checked by
  eye, in a PDF.

What's saved in the browser is checked as it's read, and set aside if it breaks a limit or repeats a
name. The page then says that what it shows is made up.

## The code

site/src/rules has the rules and the search, with no vars or views. site/src/state has what the page
remembers, and site/src/views draws it. The page tests are at the top of site/src. For splits, begin
with split.stet and choice.stet. hunt.stet searches within one limit on the parcels: it fills cartons
in turn, moves each line, and then shares two parcels afresh for as long as that helps. look.stet makes
a hunt for each limit, and memo.stet saves them from repeating each other's tries.

The page uses Stet's look, data table, tabs, dialogs, combobox, toasts, undo and icons. It leaves out
extra/zoomable, which pans a flat picture, since the model has to turn and the layers fit whole. The
order's lines and the stock are short lists of controls with nothing to sort, so they aren't data
tables. On a phone the catalog has two-line rows in place of the table's cards, which were cramped.
