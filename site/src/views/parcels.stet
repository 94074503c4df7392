// The parcels of a split, each with what to pick for it and how to pack it.
import ../rules/split { Split }
import ../rules/survey { Offer }
import ../state/desk
import ./guide { pick_list }
import ./packing_sheet { PackingSheet }
import ./tags { Tag }
import ./units

pub view Parcels(split: Split) {
  for i, parcel in split.parcels key i {
    title = "Parcel {i + 1} of {split.parcels.size}"
    <section class="parcel" aria-label={title}>
      <header>
        <h3>{title}</h3>
        <Figures parcel={parcel}/>
      </header>
      <ul class="picks" aria-label="What to pick">
        for pick in pick_list(parcel.packing, desk.order) {
          <li><Tag position={pick.line}/>" {pick.count} × {pick.item.name}"</li>
        }
      </ul>
      <PackingSheet offer={parcel} has_print_button={i == 0}/>
    </section>
  }
}

view Figures(parcel: Offer) {
  percent = units.percent(parcel.empty, parcel.carton.inside.volume())

  <p class="figures">
    <span>"{units.weight(parcel.quote.actual_grams)} with carton"</span>
    <span>"{units.liters(parcel.empty)} empty ({percent}%)"</span>
    <b>{units.money(parcel.quote.cents)}</b>
  </p>
}
