# Right Carton Finder

A web page for packers at a supermarket distribution center. It packs an order into every stocked
carton, keeps those where everything goes in, and ranks them by shipping charge and then by empty
space. It has no server. It's written in Stet, whose pages are experimental, and has been tried only
in Chromium.

    stet run --watch    # serves it at http://127.0.0.1:8080, and needs Node 22.15 or later
    stet prove          # proves the claims
    stet test           # runs the tests, some of them in Chromium
    stet release        # writes the site to site/dist

## Using it

- **Make an order.** Pick a made-up one, add groceries by name, or enter an item with its size,
  weight and marks. Click a line to change it. Undo takes back any change to the order.
- **Read the packing.** The three best cartons are the finalists. Each has a picture of every layer
  to follow or print, and a model to turn and unpack. Any other carton that fits opens from the
  table below them.
- **See why the rest aren't offered.** A carton is *certainly too small*, or the order is *too heavy
  for it*, or there was *no packing found*. Only the last may still fit, and **Search harder** gives
  each of those 500 more tries on top of the first 25.
- **Set up your own center** under **Cartons and rates**. That and the order are saved in the browser.

## The rules

Items are boxes, measured to the millimeter and packed square to the walls of a carton whose lid is
at the top. Nothing goes in on a slant, and "certainly too small" is certain under that rule.

- Each item is placed once, inside the carton, and overlaps no other.
- An item is on the floor, or has at least three quarters of its base on the tops of others.
- An upright item may be turned round, but not tipped. Nothing rests on a fragile one. The search
  goes further, and leaves the space over a fragile item empty. Other items bear any weight.
- A carton is certainly too small if an item goes in no way that its marks allow, if the items have
  more volume than it does, or if some two of them can't be in it together.
- The charge is a price per parcel, plus a price for each half kilogram, rounded up. The weight that's
  billed is the greater of the real one, with the carton, and the carton's outside volume over the
  carrier's divisor. Walls are 4 mm thick. The cartons, groceries and rates are made up.
- An order has 60 items at most, and a catalog 24 cartons, so that the search keeps up with each
  change. A side is 0.1 to 200 cm, and a weight 1 g to 50 kg. No two lines, or cartons, share a name.

## What's proved

The claims are in site/src/rules, and hold for every input on which the code returns.

- **Every offered carton has a packing that keeps the first three rules above,** apart from the extra
  space over fragile items. The search itself isn't proved. Its answer is checked on every call, by
  a check that's proved to accept exactly the packings that keep those rules.
- **A carton that's called certainly too small has no packing at all,** for each of the three reasons.
- Every stocked carton gets a verdict, and no other does. None is offered for more than it can
  carry, or called too heavy for less. Searching harder changes only a "no packing found".
- The offers are exactly the cartons that were packed, in order of charge and then of empty space.
- Given a parcel's weight and volume, the charge is for the fewest half kilograms that cover both,
  so a heavier or bulkier parcel never costs less.
- Each item is in exactly one layer, and is never over an item of the same layer or a later one.
- The items that are packed are the order's lines, each as many times as its quantity. A change to
  the order that's refused leaves it as it was.

## What's only tested

- That the search finds packings. It can miss one that exists, so a cheaper carton may be left in
  doubt, and the page says when that's so. That two items which clash are noticed is only tested too.
- The area where two items touch, which the rule about support uses.
- Adding up a parcel's weight, outside volume and empty space, which the charge and the ranking use.
- All that the page shows and does: the pictures, the wording, the forms, Undo and saving. Page tests
  read back its figures and the coordinates of its drawings. How the model looks was checked by eye.

## The code

site/src/rules has the rules and the search, with no vars or views. site/src/state has what the page
remembers, and site/src/views draws it. The page tests are at the top of site/src.

The page uses Stet's look, data table, tabs, dialogs, combobox, toasts, undo and icons. It leaves out
extra/zoomable, which pans a flat picture, since the model has to turn and the layers fit whole. The
order's lines and the stock are short lists of controls with nothing to sort, so they aren't data
tables. On a phone the catalog has two-line rows in place of the table's cards, which were cramped.
