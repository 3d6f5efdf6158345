// Every settled question, to search and sort.
import fields
import locale
import extra/data_table { DataTable }
import ../../share/terms { Outcome }
import ../../src/board { SettledQuestion }
import ./direction { isolated }
import ./figures { Points, percent_or_dash }
import ./heading { OutcomeBadge }
import ./layout { Office }

data Row {
  id: Text,
  title: Text,
  settled_at: Moment,
  outcome: Outcome,
  median: Int?,
  mine: Int?,
  author: Text?,
  points: Int?,
}

Row is fields.Fields

fn Row.new(question: SettledQuestion) -> Row {
  SettledQuestion { id, title, outcome, settled_at, median, mine, best_post } = question
  Row {
    id,
    title,
    settled_at,
    outcome,
    median,
    mine,
    author: best_post?.author,
    points: best_post?.net,
  }
}

view ArchiveScreen() at "/archive" in Office {
  live questions = await Server.board.archive()
  live outcomes = Outcome.all.map(it => data_table.FilterOption { value: it.name, label: it.label })
  live columns = [
    data_table.column("title", "Question", cell_class: "wrap"),
    data_table.column("settled_at", "Settled"),
    data_table.column("outcome", "Outcome", options: @outcomes),
    data_table.column("median", "Office"),
    data_table.column("mine", "You"),
    data_table.column("author", "Best post by"),
    data_table.column("points", "Its points"),
  ]

  live rows = @questions.map(it => Row(it))
  live table = data_table.table(@rows, row => row.id, @columns, default_sort: "-settled_at")

  <title>"Archive"</title>
  <header>
    <hgroup><h1>"Archive"</h1><p>"Every question that the weather has answered."</p></hgroup>
  </header>
  <DataTable table={@table} label="Settled questions" empty="No question has been settled yet.">
    view cell(row, field) {
      match field {
        "title" => <a class="row-link" href="/questions/{row.id}">{row.title}</a>
        "settled_at" => "{locale.moment_date(row.settled_at)}"
        "outcome" => <OutcomeBadge outcome={row.outcome}/>
        "median" => "{percent_or_dash(row.median)}"
        "mine" => "{percent_or_dash(row.mine)}"
        "author" => "{isolated(row.author else "–")}"
        else => if row.points is some(points) { <Points points={points}/> } else { "–" }
      }
    }
  </DataTable>
}
