# Right Carton Finder

This is a web page that helps a packer at a supermarket distribution center choose a carton. It packs
an order into every stocked carton, recommends the cheapest one that takes everything, and shows how
to pack it, layer by layer. Where several cartons would cost less, or no one carton will do, it splits
the order among them. The cartons, groceries and rates that it starts with are made up.

The page runs in the browser and has no server. It's written in Stet, whose pages are experimental,
and it has been tried only in Chromium.

## Try it

You need Stet, and Node 22.15 or later. Start the page from this folder:

    stet run --watch

1. Open http://127.0.0.1:8080, and press **Clear** to empty the made-up order.
2. Type `baguette` in **Add a grocery**, and press Enter. The page says "Use the Long carton", and
   the Long's card gives its charge, $8.00.
3. Add `milk` in the same way. The milk has to stand upright, so only the Jumbo takes both, for
   $21.95. After a moment the page recommends a split instead:

       Use 2 cartons: Long and Bottle
       It costs $14.65 in all, which is $7.30 less than the Jumbo.

4. Below that, each parcel has a list of what to pick, a picture of each layer to follow, and a model
   that you can turn and unpack.

## Using it

- **Make an order.** Pick a made-up one, add groceries by name, or enter an item with its size,
  weight and marks. Click a line to change it. **Undo** takes back the last 100 changes to the order,
  until the page is reloaded or another tab changes the order.
- **Read the packing.** The three best cartons are the finalists, and a recommended split comes before
  them. Any other carton that fits opens from the table below. **Print** gives whichever is open, with
  the carton's size, and starts a page for each parcel.
- **See why the rest aren't offered.** The table says that a carton is *certainly too small*, that the
  order is *too heavy for it*, or that there was *no packing found*. Only a carton of the last kind
  may still fit, so it's *in doubt*.
- **Search harder** if the notice beside that button says that it may help. It waits to be asked.
- **Set up your own center** under **Cartons and rates**.

## The rules

### Packings

Items are boxes, packed square to the walls of a carton whose lid is at the top. Nothing goes in on a
slant, and "certainly too small" is certain under that rule.

- Each item is placed once, inside the carton, and overlaps no other. The items together weigh no more
  than the carton carries.
- An item is on the floor, or has at least three quarters of its base on the tops of others. It's
  also balanced: it stands on two spots that are solid down to the floor, with its middle halfway
  between them. So no item levers another off its supports, if each weighs evenly about its middle.
  It's enough that a packing stands still, so a thin item may stand on its edge beside empty space.
- An upright item may be turned round, but not tipped. Nothing rests on a fragile one, or hangs
  over it. Other items bear any weight.
- A carton is certainly too small if an item goes in no way that its marks allow, if the items have
  more volume than it does, or if some two of them can't be in it together. The padding counts in
  that, but the reason names it only if the carton isn't certainly too small without it.
- A lack of floor for fragile items leaves a carton in doubt, however hard it's searched. So two
  cakes don't rule out a carton that's tall enough for both, though neither may lie on the other.
  That holds where the padding is what takes up the floor too, and the padding isn't then named.

### Padding

- As a fragile item lies in a carton, it's at least the *Padding* away from each of the four walls.
  It's also that far, along the carton's length or its width, from each item that's level with any
  part of it. It needs no room beneath it or under the lid. Other items may touch the walls and each
  other, and two fragile items share the padding between them.
- Each layer's picture has a pale band, as wide as the padding, round its fragile items, and their
  instructions say how much to pad them. Both are printed. An item that ends at the height where
  another begins isn't level with it, so a band may cross an item that's wholly higher or lower.
- Padding weighs nothing and counts as empty space, so it changes no carton's figures. Items keep
  their real sizes in the order and in the pictures.
- At 0, or for an order with nothing fragile, padding changes no answer.

### Charges and the recommendation

- The charge is a price per parcel, plus a price for each half kilogram, rounded up. The weight that's
  billed is the greater of the real one, with the carton, and the carton's outside volume over the
  carrier's divisor. Walls are 4 mm thick.
- A split shares the order among two or more parcels, up to *Most parcels*, so at 1 nothing is split.
  Every item is in exactly one parcel. A carton's size may repeat, and a line may be divided. Each
  parcel keeps the rules above and is charged as an order by itself, and the total is the sum.
  Parcels are numbered dearest first.
- The page recommends the single carton or split with the lowest total charge, plus the *Cost of an
  extra parcel* for each after the first. Ties go to fewer parcels, and then to less empty space. The
  single cartons are ranked in the same way. That cost stands for the packer's time, so it's in no
  charge or saving that's shown.
- The notice names a carton in doubt only if, once packed, it would be recommended. So while a split
  is still being looked for, it names only one that no split could beat.
- The page says "This order can't be sent" in just three cases: no stocked carton can both hold and
  carry some item by itself, with its padding; the order weighs more than the allowed number of the
  strongest carton can carry; or it has more volume than that many of the largest can hold. It blames
  the padding only if there's no other reason. Otherwise, with nothing to offer, it says "No split
  found". With Most parcels at 1 it says "No carton to offer".

### Searching

- Each carton that isn't ruled out gets 25 tries, and the single cartons appear at once. A split may
  follow, and meanwhile the page says that it's still looking. It never shows a partial split, or one
  for an earlier order, catalog or settings.
- Two items are packed in every stocked carton that can carry them and has a packing, at any padding
  and without Search harder. A parcel of two items gets the best of those cartons.
- With six items or fewer, no way of sharing them does better than the recommendation, taking for each
  part the carton that the page would first offer for it alone. A larger order nearly always does at
  least as well as moving any one line to a second parcel, but its best split may be missed.
- Most parcels is only a limit. Before Search harder, if any setting gets a recommendation of N
  parcels, every setting of N or more gets one at least as good.
- Search harder gives each carton in doubt 500 more tries, and then looks for a split 20 times over.
  It never makes the recommendation worse.
- What Search harder finds isn't saved, and counts only for the same items, stocked cartons and
  padding. A split that it finds also goes if another setting changes. An order with nothing fragile
  keeps all of it when the padding changes.
- Both searches go on while the page is hidden.

### Limits

| Number | What it takes | Default |
|-|-|-:|
| A side | 0.1 to 200 cm, to the millimeter | |
| A weight | 1 to 50,000 whole grams | |
| Per parcel | $0 to $999.99 | $3.50 |
| Per 0.5 kg | $0 to $999.99 | $0.45 |
| cm³ per kg, the divisor | 1,000 to 20,000 | 5,000 |
| Most parcels | 1 to 6 | 4 |
| Cost of an extra parcel | $0 to $99.99 | $1.00 |
| Padding | 0 to 5 cm, to the millimeter | 0 |

- A number that's refused is answered with its field's limits and how fine it goes. Nothing is rounded.
  A side or a padding may have a decimal comma, and two decimals if it's a whole number of
  millimeters. Three decimals are refused, since 1,000 may be a thousand.
- An order has 60 items at most, and a catalog 24 cartons, so that the search keeps up with each
  change. No two lines, or cartons, share a name. "Milk" and "milk" are two names.
- The look for a split is never cut short, so it can take a few seconds for a large order.

### Saving

The order, the cartons and the settings are saved in the browser, and shared by its tabs. A form saves
only the fields that were changed in it, so it keeps what another tab has done. Two saves within a few
milliseconds of each other can still lose one, since a browser has no lock on its storage. What's saved
is checked as it's read, and set aside if it breaks a limit or repeats a name. The page then says that
what it shows is made up.

## What to expect

A small order is answered in well under a second. These times are for the largest orders, in Chromium.
The page can be used during the look for a split and Search harder, but not during a change.

| An order of 60 items | A change | The look for a split | Search harder |
|-|-:|-:|-:|
| Groceries, in the made-up cartons | 0.1 s | up to 4 s | up to 20 s |
| All different, with padding and 24 tight cartons | up to 3.5 s | up to 4 s | up to 2 minutes |

The search can miss a packing that exists, so a cheaper carton may be left in doubt. This is how many
of 100 orders it packed, without padding. Each was made by cutting a carton of 40 × 30 × 27 cm into
items at random, so each has a packing.

| Items | Room to spare along each side | Packed at first | After Search harder |
|-:|-:|-:|-:|
| 4 | none | 96 | |
| 6 | none | 58 | 99 |
| 6 | 3 cm | 82 | |
| 8 | 3 cm | 49 | 95 |
| 12 | 3 cm | 20 | 53 |
| 12 or 20 | 1 cm | 0 | |
| 20 | 6 cm | 99 | |

## What's proved

The claims are in site/src/rules and site/src/views/guide.stet. They hold for every input on which
the code returns, so they don't rule out a panic. They cover the answers that are worked out, and not
the page's words or pictures. What the searches find is checked on every call, by checks that are
proved to accept exactly what keeps the rules.

- **Every packing that's offered keeps the rules** of place, support, balance, marks and padding, in a
  single carton or a parcel. No part of an item's support is counted twice, so it rests on something
  in each half of its base. At 0, or with nothing fragile, the rule for padding refuses no packing.
- **The layers match the packing.** Each item is in exactly one layer, at its place, and is matched to
  its own line of the order. The first layer is what's on the floor, and no item is over one of the
  same layer or a later one. A parcel's list of what to pick has each of its lines once, with the
  right number.
- **Every stocked carton gets a true verdict,** and no other gets one. None is offered for more than
  it can carry, or called too heavy for less. One that's called certainly too small has no packing at
  all. A carton is always called that if the items have more volume than it does, or if some two have
  no room side by side or one above the other. The padding is blamed only where it's the reason.
- **An order of two items is packed** in every stocked carton that can carry it and has a packing.
- **"None of 525 tries worked" means** that each of those tries was made, and gave no packing. Search
  harder changes only a "no packing found", and packs the carton if any of its tries works. What it
  finds is used only for the very same items, stocked cartons and padding. The search for a packing,
  and the splitting into layers, always end.
- **The charge follows its rule,** and a carton that's no heavier, and no larger along any side, never
  costs more. The empty space is what the packing leaves. The offers are exactly the cartons that were
  packed, in order of charge and then of empty space, and the cartons in doubt are ranked likewise.
- **If a single carton could beat the recommendation, the notice names a carton in doubt** that's at
  least as good, once the look for a split has ended. The one that's named would be recommended if it
  were packed, but it may not fit. There's no such promise about a better split.
- **A split has every item in exactly one parcel,** each in a stocked carton that can carry it. Its
  charges, their total, the parcels' order and their number follow the rules.
- **A split that was found is recommended exactly when it beats every offered carton,** counting the
  cost of its extra parcels, so it always saves money. One for other items, cartons or settings is
  never recommended. The page skips the look only where no split could be recommended, and no step of
  the look loses its best split or takes a worse one.
- **Most parcels doesn't steer the look for a split** before Search harder, and each setting gets the
  best that it allows of the splits that the look kept.
- **An order that "can't be sent" has no way to be sent,** whole or in the parcels allowed. One
  that's over the weight or the volume of those parcels is always spotted. The padding is blamed only
  if there's no other reason.
- **The items that are packed are the order's lines,** each as many times as its quantity. Adding,
  changing or removing a line or a carton leaves the others as they were, and in their order. A change
  is refused only for a name that's taken, a limit or a line that's gone, and then does nothing.

## What's only tested

- **The search finds packings,** about as often as the table above says, and doesn't panic. Its first
  25 tries are five packing orders in five styles, and it prefers the lowest packing. With padding,
  one try in four keeps every item off two of the walls, so that a fragile one can rest squarely on
  another of its size.
- **The look finds good splits, and ends.** With six items or fewer, it's compared with a slow model
  that tries every way of sharing. Larger orders are compared with moving one line, and at all six
  settings of Most parcels. Each comparison is made with padding and without. Other tests see that a
  parcel of two items gets its best carton.
- **Some parts of the rules have no proof of their own.** These are that a stack of balanced items
  can't tip, that an item which is too large by itself is always spotted and named, and that padding
  changes no answer at 0 or with nothing fragile.
- **The page hands the rules its current order, cartons and settings.** After every event of every
  page test, the verdicts are compared with the order and the stock, and each packing's padding with
  the setting. Other tests see that a split goes at each change, that the look is run to its end and
  shown at every Most parcels, and that Search harder goes on from the split that's shown.
- **The packing is drawn and described correctly.** site/src/shown.tests reads the model, the layers,
  the instructions, the bands and the parcels' charges off the page. It judges them by the rules,
  apart from balance, with arithmetic of its own, for made-up, random, tight and 60-item orders.
- **The searches go on while the page is hidden.** test/hidden.mjs minimizes Chromium during each
  kind, and expects the same answer as in view, within twice the time and 5 s.
- **The rest of the page has tests too:** the example above, the figures, the wording, the forms, each
  number's limits, Undo, saving, and changes in two tabs at once. That each parcel starts a sheet of
  paper was only checked by eye, in a PDF.

## The code

    stet prove             # proves the claims
    stet test --scripts    # runs the tests, some of them in Chromium
    stet release           # writes the site to site/dist

site/src/rules has the rules and the searches, with their tests beside them. site/src/state has what
the page remembers, and site/src/views draws it. The page's tests are at the top of site/src, filed by
subject, and share the helpers in pages.tests.

- For single cartons, begin with packing.stet, which has the rules. A *survey* gives each stocked
  carton a verdict, pricing.stet works out its figures, and standings.stet ranks the cartons.
- For splits, begin with split.stet and choice.stet. The *look* makes one *hunt* for each limit on the
  parcels. A hunt is a *sweep* of every way to share a small order, or a *climb* toward a good way to
  share a larger one, and its *referee* keeps the best split. The *memo* saves the hunts from
  repeating each other's tries.

The page uses Stet's look, data table, tabs, dialogs, combobox, toasts, undo and icons. It leaves out
extra/zoomable, which pans a flat picture, since the model has to turn and the layers fit whole. The
order's lines and the stock are short lists of controls with nothing to sort, so they aren't data
tables. On a phone the catalog has two-line rows in place of the table's cards, which are cramped.
