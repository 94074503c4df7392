// The fields that take a number, and what a person is told when one is refused. The limits
// themselves are beside their types, in the rules.
import notices { Notice, Notices }
import ../rules/geometry { max_side, min_side }
import ../rules/item { max_grams, min_grams }
import ../rules/order { max_items, min_quantity }
import ../rules/padding { max_padding, min_padding }
import ../rules/settings { max_parcel_cost, max_parcels, min_parcels }
import ../rules/tariff { Dollars, max_divisor, max_price, min_divisor, min_price }
import ./units

type Limits = whole(Int, Int) | millimeters(Int, Int) | money(Dollars, Dollars)

pub table NumberField | label: Str                    | limits: Limits {
  length              | "Length (cm)"                 | :millimeters(min_side, max_side)
  width               | "Width (cm)"                  | :millimeters(min_side, max_side)
  height              | "Height (cm)"                 | :millimeters(min_side, max_side)
  item_grams          | "Weight of one (g)"           | :whole(min_grams, max_grams)
  quantity            | "Quantity"                    | :whole(min_quantity, max_items)
  carton_grams        | "Weight when empty (g)"       | :whole(min_grams, max_grams)
  max_load            | "Most it carries (g)"         | :whole(min_grams, max_grams)
  per_parcel          | "Per parcel ($)"              | :money(min_price, max_price)
  per_step            | "Per 0.5 kg ($)"              | :money(min_price, max_price)
  divisor             | "cm³ per kg"                  | :whole(min_divisor, max_divisor)
  most_parcels        | "Most parcels"                | :whole(min_parcels, max_parcels)
  extra_parcel        | "Cost of an extra parcel ($)" | :money(min_price, max_parcel_cost)
  padding             | "Padding (cm)"                | :millimeters(min_padding, max_padding)
}

fn Limits.in_words(self) -> Text {
  match self {
    :whole(low, high) => "a whole number from {low} to {high}"
    :millimeters(low, high) => "{units.decimal(low, 1)} to {units.length(high)}, to the millimeter"
    :money(low, high) =>
      "${units.decimal(low.units, 2)} to ${units.decimal(high.units, 2)}, to the cent"
  }
}

// The type of the `value` that it's given is what refuses a number.
pub view NumberInput(field: NumberField, ...input) {
  mode = if field.limits is :whole(_, _) { "numeric" } else { "decimal" }

  <label>{field.label} <input inputmode={mode} .../></label>
}

// A notice about a field begins with its label.
fn field_of(notice: Notice) -> NumberField? {
  NumberField.all.first_where(field => notice.text.starts_with("{field.label}: "))
}

// Stet says only that a number isn't valid, so this adds the limits. Other notices pass it by. A
// dialog needs one of its own, and a form has to pass `form` on, or the browser's bubble is used.
pub view Refusals(is_floating: Bool = false) {
  <Notices class="refusals" class.floating={is_floating}>
    view show(notice) {
      if field_of(notice) is some(field) {
        <p class="alert danger">
          <span>"{notice.text} It takes {field.limits.in_words()}."</span>
          <notices.Buttons notice={notice}/>
        </p>
      }
    }
  </Notices>
}
