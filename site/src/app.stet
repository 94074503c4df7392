import icons { Icon }
import widgets/toasts
import ./state/desk
import ./views/catalog { Catalog }
import ./views/finalists { Finalists }
import ./views/notice { Notice }
import ./views/order_panel { OrderPanel }

view Page() {
  <div class="page">
    <header class="masthead">
      <span class="logo"><Icon name={icons.package_open}/></span>
      <hgroup>
        <h1>"Right Carton Finder"</h1>
        <p>"It packs your order into every stocked carton, and shows the cheapest that works."</p>
      </hgroup>
    </header>
    <main class="workspace">
      <OrderPanel/>
      <div class="results">
        if desk.order.lines.is_empty() {
          <Notice title="Nothing to pack yet">
            "Pick a made-up order, or add items to your own."
          </Notice>
        } else {
          <Finalists/>
          <Catalog/>
        }
      </div>
    </main>
    <toasts.ToastList/>
  </div>
}
