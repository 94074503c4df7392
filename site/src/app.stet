import icons { Icon }
import widgets/dialog
import widgets/toasts
import ./state/depot
import ./state/desk
import ./views/catalog { Catalog }
import ./views/finalists { Finalists }
import ./views/limits { Refusals }
import ./views/no_results { NoResults }
import ./views/order_panel { OrderPanel }
import ./views/stockroom { Stockroom }

view Page() {
  var is_in_stockroom = false

  <div class="page">
    <header class="masthead">
      <span class="logo"><Icon name={icons.package_open}/></span>
      <hgroup>
        <h1>"Right Carton Finder"</h1>
        <p>"It packs your order into every stocked carton, and shows the cheapest that works."</p>
      </hgroup>
      <button aria-label="Cartons and rates" on.click={@is_in_stockroom = true}>
        <Icon name={icons.boxes}/><span class="wide-only">"Cartons and rates"</span>
      </button>
    </header>
    <main class="workspace">
      <OrderPanel/>
      <div class="results">
        if desk.is_unreadable {
          <p class="alert warning" role="alert">
            "The saved order couldn't be read, so this is a made-up one."
          </p>
        }
        if depot.is_unreadable {
          <p class="alert warning" role="alert">
            "The saved cartons and rates couldn't be read, so these are the made-up ones."
          </p>
        }
        if desk.order.lines.is_empty() {
          <NoResults title="Nothing to pack yet">
            "Pick a made-up order, or add items to your own."
          </NoResults>
        } else if not depot.cartons.any(carton => carton.is_stocked) {
          <NoResults title="No cartons are in stock">
            "Switch some on under “Cartons and rates”."
          </NoResults>
        } else {
          <Finalists/>
          <Catalog/>
        }
      </div>
    </main>
    if @is_in_stockroom { <Stockroom on.close={@is_in_stockroom = false}/> }
    <Refusals is_floating/>
    <dialog.ConfirmDialog/>
    <toasts.ToastList/>
  </div>
}
