// A table of each window by itself, and of the whole apartment.
import fields
import extra/data_table { column }
import ../names
import ../rules/advice { Advice }
import ../rules/daylight { Daylight }
import ../rules/site { Floor }
import ../state
import ../words

data Row { name: Text, periods: Text, total: Text, lowest: Text }
Row is fields.Fields

const columns = [
  column("name", "Window", sortable: false),
  column("periods", "Sunny periods", sortable: false),
  column("total", "In all", sortable: false, numeric: true),
  column("lowest", "Lowest floor for the wish", sortable: false, numeric: true),
]

fn row_for(name: Str, daylight: Daylight, lowest_floor: Floor?) -> Row {
  periods = daylight.sunny_periods().map(it => "{words.clock(it.from)}–{words.clock(it.to)}")
  Row {
    name,
    periods: if periods.is_empty() { "None" } else { periods.join(", ") },
    total: words.duration(daylight.sunny),
    lowest: lowest_floor.map(floor => "Floor {floor}") else "No floor",
  }
}

pub view Comparison() {
  live lowest_floors = List.filled_by(state.apartment.outlooks.size, i => {
    Advice(state.apartment.only(i), state.wish).lowest_floor
  })

  live rows = List.filled_by(
    @lowest_floors.size,
    i => row_for(state.window_names[i], state.window_days[i], @lowest_floors[i]),
  ) + [row_for(names.whole_apartment, state.daylight, state.advice.lowest_floor)]
  live table = data_table.table(@rows, row => row.name, columns)

  <section class="panel" id="windows">
    <header>
      <h2>"Each window on floor {state.floor}, on {words.date(state.day)}"</h2>
      <p class="muted">"A minute that’s sunny at several windows counts once for the apartment."</p>
    </header>
    <data_table.Table table={@table} label="Direct sun by window">
      view cell(row, field) {
        match field {
          "name" => <span class="window-name">{row.name}</span>
          "periods" => <span class="times">
            for i, period in row.periods.words().list() key i { <span>{period}</span>" " }
          </span>
          "total" => "{row.total}"
          else => "{row.lowest}"
        }
      }
    </data_table.Table>
  </section>
}
