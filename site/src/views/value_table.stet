// Every quantity, with its bounds drawn on a number line.
import fields
import extra/data_table
import ../desk
import ../logic/rules { ceiling }
import ../notation/names { with_minus }
import ../research/findings { Case, Standing }
import ./number_line { NumberLine }

data Row {
  position: Int,
  name: Text,
  typed: Text,
  // A missing lower bound has a number here, so that it's sorted before every other.
  lower: Int,
  upper: Int?,
  gap: Int?,
  standing: Standing,
}

pub Row is fields.Fields

const standings =
  Standing.all.map(it => data_table.FilterOption { value: it.name, label: it.label })

fn row(position: Int, case: Case) -> Row {
  name = desk.findings.theory.names[case.quantity]
  Row {
    position,
    name: name.printed(),
    typed: name.typed(),
    lower: case.proved.lower else (-ceiling - 1),
    upper: case.proved.upper,
    gap: case.proved.gap(),
    standing: case.standing,
  }
}

pub view ValueTable() {
  live columns = [
    data_table.column("typed", "Quantity", also_shows: ["name"]),
    data_table.column("lower", "At least", numeric: true, searchable: false),
    data_table.column("upper", "At most", numeric: true, searchable: false),
    data_table.column("gap", "Gap", numeric: true, searchable: false),
    data_table.column("line", "Possible values", sortable: false, has_data: false),
    data_table.column("standing", "Standing", filter: true, options: standings, searchable: false),
  ]
  live rows = List.filled_by(desk.cases.size, position => row(position, desk.cases[position]))
  live table = data_table.table(@rows, it => it.typed, @columns, default_sort: "standing")

  <section class="panel values">
    <hgroup>
      <h2>"What is known"</h2>
      <p>
        "Choose a value to see the entries that justify it. A dashed bead is ruled out only tentatively."
      </p>
    </hgroup>
    <div class="row">
      <data_table.Search table={@table} label="Search the values"/>
      <data_table.Filter table={@table} field="standing"/>
    </div>
    <data_table.Table table={@table} label="Values" cards={false}>
      view cell(it, field) {
        case = desk.cases.get(it.position) else return
        match field {
          "typed" => <button
            class="plain row-link math"
            on.click={desk.inspect(desk.findings.theory.names[case.quantity])}
          >
            {it.name}
          </button>
          "lower" if case.proved.lower is none => "−∞"
          "upper" if it.upper is none => "∞"
          "gap" if it.gap is none => "∞"
          "line" => <NumberLine case={case}/>
          "standing" => <span class="tag {case.standing.name}">{it.standing.label}</span>
          else => "{with_minus(@table.cell_text(it, field))}"
        }
      }
    </data_table.Table>
    <data_table.Footer table={@table}/>
  </section>
}
