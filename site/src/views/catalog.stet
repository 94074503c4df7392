// Every stocked carton, and what became of it.
import fields
import extra/data_table
import ../rules/geometry { Dimensions }
import ../rules/survey { Finding, empty_space, quote_for }
import ../rules/tariff { Tariff }
import ../state/results
import ./glyph { CartonGlyph }
import ./units
import ./wording { Outcome }

data Row { name: Text, inside: Dimensions, outcome: Outcome, reason: Text, cents: Int, empty: Int? }
Row is fields.Fields

fn row_for(finding: Finding) -> Row {
  items = results.survey.items
  outcome = wording.outcome_of(finding.verdict)
  Row {
    name: finding.carton.name,
    inside: finding.carton.inside,
    outcome,
    reason: wording.reason_for(finding, items),
    cents: quote_for(items, finding.carton, Tariff {}).cents,
    empty: if outcome == :fits { empty_space(items, finding.carton) } else { none },
  }
}

pub view Catalog() {
  live columns = [
    data_table.column("name", "Carton"),
    data_table.column("outcome", "Result", cell_class: "wrap"),
    data_table.column("cents", "Charge"),
    data_table.column("empty", "Empty space"),
  ]
  live rows = results.survey.findings.map(row_for)
  live table =
    data_table.table(@rows, row => row.name, @columns, default_sort: "outcome,cents,empty")

  <section class="catalog panel">
    <h2>"Every stocked carton"</h2>
    <data_table.Table table={@table} label="Every stocked carton">
      view cell(row, field) { <Cell row={row} field={field}/> }
    </data_table.Table>
  </section>
}

view Cell(row: Row, field: Text) {
  match field {
    "name" => {
      <div class="carton" class.ruled-out={row.outcome is :too_small | :too_heavy}>
        <CartonGlyph size={row.inside}/>
        <div class="two-lines"><b>{row.name}</b><small>{units.sides(row.inside)}</small></div>
      </div>
    }
    "outcome" => {
      <div class="two-lines">
        <span class="outcome status {row.outcome.tone}">{row.outcome.label}</span>
        <small class="reason">{row.reason}</small>
      </div>
    }
    "cents" => match row.outcome {
      :fits => <b class="charge">{units.money(row.cents)}</b>
      :not_found => <span class="charge muted">"{units.money(row.cents)} if it fits"</span>
      else => <span class="charge muted">"–"</span>
    }
    else => if row.empty is some(empty) {
      <span class="air">
        "{units.liters(empty)} ({units.percent(empty, row.inside.volume())}%)"
      </span>
    } else {
      <span class="air muted">"–"</span>
    }
  }
}
