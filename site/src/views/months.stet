// The year's figures as a table, which is also how a screen reader gets what the charts show.
import fields
import extra/data_table { column }
import ../rules/calendar { Month }
import ../rules/year { MonthSummary }
import ../state
import ../words

data Row { month: Month, average: Int, least: Int, most: Int, total: Int, obstacle: Text }
Row is fields.Fields

const columns = [
  column("month", "Month"),
  column("average", "Average day", numeric: true),
  column("least", "Darkest day", numeric: true),
  column("most", "Sunniest day", numeric: true),
  column("total", "In all", numeric: true),
  column("obstacle", "Most lost to"),
]

fn row_for(summary: MonthSummary) -> Row {
  Row {
    month: summary.month,
    average: summary.average,
    least: summary.least,
    most: summary.most,
    total: summary.total,
    obstacle: summary.main_obstacle.map(it => words.obstacle_name(state.neighbor_names, it))
      else "Nothing",
  }
}

pub view Months() {
  live rows = Month.all.map(month => row_for(state.year.summary(month)))
  live table = data_table.table(@rows, row => row.month.name, columns)

  <section class="panel" id="months">
    <header><h2>"Direct sun on floor {state.floor}{state.scope}, month by month"</h2></header>
    <data_table.Table table={@table} label="Direct sun by month" cards={false}>
      view cell(row, field) {
        match field {
          "month" => "{row.month.label}"
          "average" => "{words.duration(row.average)}"
          "least" => "{words.duration(row.least)}"
          "most" => "{words.duration(row.most)}"
          "total" => "{words.whole_hours(row.total)}"
          else => "{row.obstacle}"
        }
      }
    </data_table.Table>
  </section>
}
