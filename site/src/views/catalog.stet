// Every stocked carton, and what became of it.
import fields
import extra/data_table
import ../rules/geometry { Dimensions }
import ../rules/packing
import ../rules/pricing { figures_for }
import ../rules/survey { Finding }
import ../state/depot
import ../state/singles
import ../state/viewing
import ./doubts { Doubts }
import ./glyph { CartonGlyph }
import ./units
import ./wording { Outcome }

// A figure that isn't shown is none, so that the table doesn't sort by it.
data Row {
  name: Text,
  inside: Dimensions,
  outcome: Outcome,
  reason: Text,
  cents: Int?,
  empty: Int?,
}

Row is fields.Fields

fn row_for(finding: Finding) -> Row {
  items = singles.survey.items
  outcome = wording.outcome_of(finding.verdict)
  figures = figures_for(items, finding.carton, depot.tariff)
  Row {
    name: finding.carton.name,
    inside: finding.carton.inside,
    outcome,
    reason: wording.reason_for(finding, items, singles.survey.padding),
    cents: if outcome is :fits | :not_found { figures.cents() } else { none },
    empty: if outcome == :fits { figures.empty } else { none },
  }
}

// Until a header is clicked, the offers and then the cartons in doubt come first, in their ranking.
live ranking = singles.offers.map(offer => offer.carton.name)
  + singles.prospects.map(prospect => prospect.carton.name)

live rows = singles.survey.findings.map(row_for)
  .sorted_by(row => (Int(row.outcome), @ranking.find(row.name) else 0))

pub view Catalog() {
  live columns = [
    data_table.column("name", "Carton"),
    data_table.column("outcome", "Result", cell_class: "wrap"),
    data_table.column("cents", "Charge"),
    data_table.column("empty", "Empty space"),
  ]
  live table = data_table.table(@rows, row => row.name, @columns)

  <section class="catalog panel">
    <h2>"Every stocked carton"</h2>
    if not doubts.come_first { <Doubts/> }
    <data_table.Table table={@table} cards={false} label="Every stocked carton">
      view cell(row, field) { <Cell row={row} field={field}/> }
    </data_table.Table>
    <p class="footnote">
      "Items are packed as boxes, square to the walls. "<b>"Certainly too small"</b>
      " means that no such packing exists. "<b>"No packing found"</b>
      " means only that the search hasn't met one. In every packing shown, an item is on the floor "
      "or has {packing.min_support_percent}% of its base on others, and nothing is on a fragile one."
    </p>
  </section>
}

fn show(carton_name: Text) {
  viewing.open(carton_name)
  Window.scroll_to("finalists")
}

view Cell(row: Row, field: Text) {
  match field {
    "name" => {
      <div class="carton" class.ruled-out={row.outcome is :too_small | :too_heavy}>
        <CartonGlyph size={row.inside}/>
        <div class="two-lines"><b>{row.name}</b><small>{units.sides(row.inside)}</small></div>
      </div>
    }
    "outcome" => {
      <div class="two-lines">
        <span class="outcome status {row.outcome.tone}">{row.outcome.label}</span>
        if row.outcome == :fits {
          <button
            class="link"
            aria-label="Show the packing in {row.name}"
            on.click={show(row.name)}
          >
            "Show the packing"
          </button>
        } else {
          <small class="reason">{row.reason}</small>
        }
      </div>
    }
    "cents" => match row.cents {
      some(cents) if row.outcome == :fits => <b class="charge">{units.money(cents)}</b>
      some(cents) => <span class="charge muted">"{units.money(cents)} if it fits"</span>
      none => <span class="charge muted">"–"</span>
    }
    else => if row.empty is some(empty) {
      <span class="air">
        "{units.liters(empty)} ({units.percent(empty, row.inside.volume())}%)"
      </span>
    } else {
      <span class="air muted">"–"</span>
    }
  }
}
