// The order: made-up ones to pick from, and the lines of the one that's on the desk.
import icons { Icon }
import widgets/toasts
import ../rules/item { total_grams, total_volume }
import ../rules/order { Line, Order }
import ../rules/samples { Sample }
import ../state/desk
import ./item_form { ItemForm }
import ./product_picker { ProductPicker }
import ./tags { Marks, Tag }
import ./units
import ./wording

type Form = closed | adding | changing(Line)

pub view OrderPanel() {
  var form = Form.closed
  live items = desk.order.items()

  <section class="order panel" aria-label="Order">
    <header>
      <h2>"The order"</h2>
      <button class="ghost small" disabled={not desk.can_undo} on.click={desk.undo_change()}>
        <Icon name={icons.undo_2}/>"Undo"
      </button>
      <button
        class="ghost small"
        disabled={@items.is_empty()}
        on.click={desk.replace_order(Order())}
      >
        <Icon name={icons.eraser}/>"Clear"
      </button>
    </header>
    <Samples/>
    <div class="adding">
      <ProductPicker/>
      <button on.click={@form = :adding}><Icon name={icons.ruler}/>"Enter an item"</button>
    </div>
    <ul class="lines" tabindex="-1">
      for position, line in desk.order.lines key line.item.name {
        <OrderLine position={position} line={line} on.open={@form = :changing(line)}/>
      }
    </ul>
    if not @items.is_empty() {
      <p class="totals">
        <span>{@items.size.with_noun("item", "items")}</span>
        <span>{units.weight(total_grams(@items))}</span>
        <span>{units.liters(total_volume(@items))}</span>
      </p>
    }
    match @form {
      :closed => {}
      :adding => <ItemForm original={none} on.close={@form = :closed}/>
      :changing(line) => <ItemForm original={line} on.close={@form = :closed}/>
    }
  </section>
}

view Samples() {
  <div class="samples" role="group" aria-label="Made-up orders">
    for sample in Sample.all {
      <button
        class="small"
        aria-pressed={desk.order == sample.order()}
        on.click={desk.replace_order(sample.order())}
      >
        {sample.label}
      </button>
    }
    <button class="small" on.click={desk.replace_order(samples.surprise(Random.below(1 << 30)))}>
      <Icon name={icons.dices}/>"Surprise me"
    </button>
  </div>
}

view OrderLine(position: Size, line: Line, on.open) {
  live name = line.item.name

  fn step(by: Int) {
    desk.step(@name, by) catch refusal { toasts.show(wording.explain(refusal), kind: :warning) }
  }

  <li class="line">
    <Tag position={position}/>
    <button class="about plain" aria-label="Change {@name}" on.click={on.open()}>
      <span class="title">
        <span class="name">{line.item.name}</span>
        <Marks item={line.item}/>
      </span>
      <small>
        "{units.sides(line.item.size)} · {units.weight(line.item.grams)}"
        <Icon name={icons.pencil} class="pencil"/>
      </small>
    </button>
    <div class="stepper">
      <button
        class="icon ghost small"
        aria-label="One less {@name}"
        disabled={line.quantity == 1}
        on.click={step(-1)}
      >
        <Icon name={icons.minus}/>
      </button>
      <span class="quantity">"{line.quantity}"</span>
      <button class="icon ghost small" aria-label="One more {@name}" on.click={step(1)}>
        <Icon name={icons.plus}/>
      </button>
      <button
        class="icon ghost small remove"
        aria-label="Remove {@name}"
        on.click={desk.remove(@name)}
      >
        <Icon name={icons.x}/>
      </button>
    </div>
  </li>
}
