// The order: made-up ones to pick from, and the lines of the one that's on the desk.
import icons { Icon }
import ../rules/item { total_grams, total_volume }
import ../rules/order { Line }
import ../rules/samples { Sample }
import ../state/desk
import ./tags { Marks, Tag }
import ./units

pub view OrderPanel() {
  live items = desk.order.items()

  <section class="order panel" aria-label="Order">
    <header><h2>"The order"</h2></header>
    <Samples/>
    <ul class="lines" tabindex="-1">
      for position, line in desk.order.lines key line.item.name {
        <OrderLine position={position} line={line}/>
      }
    </ul>
    if not @items.is_empty() {
      <p class="totals">
        <span>{@items.size.with_noun("item", "items")}</span>
        <span>{units.weight(total_grams(@items))}</span>
        <span>{units.liters(total_volume(@items))}</span>
      </p>
    }
  </section>
}

view Samples() {
  <div class="samples" role="group" aria-label="Made-up orders">
    for sample in Sample.all {
      <button
        class="small"
        aria-pressed={desk.order == sample.order()}
        on.click={desk.replace_order(sample.order())}
      >
        {sample.label}
      </button>
    }
    <button class="small" on.click={desk.replace_order(samples.surprise(Random.below(1 << 30)))}>
      <Icon name={icons.dices}/>"Surprise me"
    </button>
  </div>
}

view OrderLine(position: Size, line: Line) {
  <li class="line">
    <Tag position={position}/>
    <div class="about">
      <span class="title"><span class="name">{line.item.name}</span><Marks item={line.item}/></span>
      <small>"{units.sides(line.item.size)} · {units.weight(line.item.grams)}"</small>
    </div>
    <span class="quantity">"{line.quantity}"</span>
  </li>
}
