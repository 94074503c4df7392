// The parcels of a split, each with what to pick for it and how to pack it.
import ../rules/geometry { Dimensions }
import ../rules/pricing { Figures }
import ../rules/split { Split }
import ../state/desk
import ./guide { pick_list }
import ./packing_sheet { PackingSheet }
import ./tags { Tag }
import ./units

pub view Parcels(split: Split) {
  for i, parcel in split.parcels key i {
    title = "Parcel {i + 1} of {split.parcels.size}"
    <section class="parcel" aria-label={title}>
      <header>
        <h3>{title}</h3>
        <FigureList figures={parcel.figures} room={parcel.carton.inside}/>
      </header>
      <ul class="picks" aria-label="What to pick">
        for pick in pick_list(parcel.packing, desk.order) {
          <li><Tag position={pick.line}/>" {pick.count} × {pick.item.name}"</li>
        }
      </ul>
      <PackingSheet offer={parcel} has_print_button={i == 0}/>
    </section>
  }
}

view FigureList(figures: Figures, room: Dimensions) {
  percent = units.percent(figures.empty, room.volume())

  <p class="figures">
    <span>"{units.weight(figures.quote.actual_grams)} with carton"</span>
    <span>"{units.liters(figures.empty)} empty ({percent}%)"</span>
    <b>{units.money(figures.cents())}</b>
  </p>
}
