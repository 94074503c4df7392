// Made-up groceries, and made-up orders of them.
import random
import ./geometry { Dimensions, Side }
import ./item { Grams, Item }
import ./order { Line, Order, Quantity }

// The sides are in millimeters.
pub table Product | label: Str | length: Side | width: Side | height: Side | grams: Grams
    | is_upright: Bool | is_fragile: Bool {
  baguette     | "Baguette"         | 560 | 70  | 55  | 250  | false | true
  bananas      | "Bananas"          | 200 | 150 | 90  | 900  | false | true
  beans        | "Baked beans"      | 75  | 75  | 110 | 460  | false | false
  berries      | "Strawberries"     | 180 | 120 | 60  | 420  | true  | true
  bread        | "Sliced bread"     | 250 | 120 | 115 | 800  | false | true
  butter       | "Butter"           | 100 | 65  | 40  | 250  | false | false
  cake         | "Birthday cake"    | 240 | 240 | 110 | 1200 | true  | true
  candles      | "Candles"          | 120 | 70  | 15  | 30   | false | false
  cereal       | "Corn flakes"      | 190 | 70  | 290 | 560  | false | false
  cheese       | "Cheddar"          | 130 | 85  | 35  | 350  | false | false
  chips        | "Potato chips"     | 240 | 170 | 70  | 160  | false | true
  chocolate    | "Chocolate bar"    | 160 | 80  | 10  | 105  | false | false
  coffee       | "Ground coffee"    | 100 | 60  | 170 | 510  | false | false
  cola         | "Cola six-pack"    | 200 | 135 | 120 | 2150 | true  | false
  crackers     | "Crackers"         | 210 | 70  | 65  | 230  | false | false
  detergent    | "Laundry liquid"   | 160 | 100 | 280 | 2100 | true  | false
  dish_soap    | "Dish soap"        | 85  | 50  | 220 | 560  | true  | false
  eggs         | "Dozen eggs"       | 300 | 105 | 70  | 760  | true  | true
  flour        | "Flour"            | 110 | 80  | 170 | 1010 | false | false
  foil         | "Kitchen foil"     | 310 | 45  | 45  | 190  | false | false
  jam          | "Jam jar"          | 75  | 75  | 95  | 590  | true  | false
  juice        | "Orange juice"     | 95  | 65  | 195 | 1080 | true  | false
  light_bulbs  | "Light bulbs"      | 125 | 62  | 115 | 90   | false | true
  milk         | "Milk"             | 72  | 72  | 235 | 1060 | true  | false
  olive_oil    | "Olive oil"        | 70  | 70  | 270 | 1150 | true  | true
  paper_towels | "Paper towels"     | 230 | 115 | 230 | 380  | false | false
  pizza        | "Frozen pizza"     | 270 | 270 | 35  | 430  | false | false
  rice         | "Rice"             | 130 | 55  | 190 | 1020 | false | false
  spaghetti    | "Spaghetti"        | 270 | 70  | 30  | 510  | false | false
  sponges      | "Sponges"          | 140 | 90  | 60  | 40   | false | false
  tea          | "Tea bags"         | 140 | 75  | 70  | 130  | false | false
  tomatoes     | "Canned tomatoes"  | 75  | 75  | 110 | 470  | false | false
  toothpaste   | "Toothpaste"       | 190 | 45  | 35  | 130  | false | false
  tuna         | "Canned tuna"      | 85  | 85  | 40  | 190  | false | false
  wine         | "Red wine"         | 78  | 78  | 305 | 1250 | true  | true
  yogurt       | "Yogurt four-pack" | 130 | 130 | 65  | 520  | true  | true
}

pub fn Product.item(self) -> Item {
  Item {
    name: @label,
    size: Dimensions(@length, @width, @height),
    grams: @grams,
    is_upright: @is_upright,
    is_fragile: @is_fragile,
  }
}

pub table Sample | label: Str {
  breakfast      | "Breakfast"
  top_up         | "Top-up"
  pasta_night    | "Pasta night"
  party          | "Party"
  cleaning       | "Cleaning day"
  big_shop       | "Big shop"
}

fn Sample.contents(self) -> List<(Product, Quantity)> {
  match self {
    :breakfast => [
      (:cereal, 2), (:juice, 2), (:eggs, 1), (:coffee, 1), (:jam, 2), (:butter, 2), (:tea, 2),
      (:berries, 1),
    ]
    :top_up => [(:toothpaste, 1), (:chocolate, 3), (:tea, 1), (:tuna, 2)]
    :pasta_night => [
      (:spaghetti, 3), (:tomatoes, 4), (:olive_oil, 1), (:wine, 1), (:cheese, 2), (:crackers, 1),
    ]
    :party => [(:cake, 1), (:cola, 2), (:chips, 1), (:pizza, 2), (:candles, 1), (:crackers, 2)]
    :cleaning => [
      (:detergent, 1), (:dish_soap, 2), (:paper_towels, 1), (:sponges, 3), (:toothpaste, 2),
      (:light_bulbs, 2),
    ]
    :big_shop => [
      (:cereal, 2), (:rice, 2), (:flour, 1), (:beans, 6), (:tuna, 4), (:spaghetti, 2), (:milk, 2),
      (:cheese, 2), (:tea, 2), (:eggs, 1), (:bananas, 1),
    ]
  }
}

pub fn Sample.order(self) -> Order { order_of(@contents()) }

// From four to eight kinds of item, most of them singly.
pub fn surprise(seed: Int) -> Order {
  var rng = random.new(seed)
  products = rng.sample(Product.all, Size(rng.between(4, 8)))
  order_of(products.map(product => (product, Quantity(max(1, rng.below(4))))))
}

fn order_of(contents: [(Product, Quantity)]) -> Order {
  var made = Order()
  for (product, quantity) in contents {
    made.add(Line { item: product.item(), quantity }) catch _ {
      panic("a made-up order is refused")
    }
  }

  made
}
