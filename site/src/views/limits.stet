// The fields that take a number, and what a person is told when one is refused.
import notices { Notice, Notices }

const side_limits = "0.1 to 200 cm, to the millimeter"
const weight_limits = "a whole number from 1 to 50000"
const price_limits = "$0 to $999.99, to the cent"

pub table NumberField | label: Str                    | limits: Str {
  length              | "Length (cm)"                 | side_limits
  width               | "Width (cm)"                  | side_limits
  height              | "Height (cm)"                 | side_limits
  item_grams          | "Weight of one (g)"           | weight_limits
  quantity            | "Quantity"                    | "a whole number from 1 to 60"
  carton_grams        | "Weight when empty (g)"       | weight_limits
  max_load            | "Most it carries (g)"         | weight_limits
  per_parcel          | "Per parcel ($)"              | price_limits
  per_step            | "Per 0.5 kg ($)"              | price_limits
  divisor             | "cm³ per kg"                  | "a whole number from 1000 to 20000"
  most_parcels        | "Most parcels"                | "a whole number from 1 to 6"
  extra_parcel        | "Cost of an extra parcel ($)" | "$0 to $99.99, to the cent"
  padding             | "Padding (cm)"                | "0 to 5 cm, to the millimeter"
}

// A notice about a field begins with its label.
fn field_of(notice: Notice) -> NumberField? {
  NumberField.all.first_where(field => notice.text.starts_with("{field.label}: "))
}

// Stet says only that a number isn't valid, so this adds the limits. Other notices pass it by. A
// dialog needs one of its own, and a form has to pass `form` on, or the browser's bubble is used.
pub view Refusals(is_floating: Bool = false) {
  <Notices class="refusals" class.floating={is_floating}>
    view show(notice) {
      if field_of(notice) is some(field) {
        <p class="alert danger">
          <span>"{notice.text} It takes {field.limits}."</span>
          <notices.Buttons notice={notice}/>
        </p>
      }
    }
  </Notices>
}
