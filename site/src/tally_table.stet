// A table with a Tally on each row, which can be sorted by any of its figures.
import fields
import extra/data_table
import ../../share/tally { Tally }
import ./layout { Named }
import ./tally_views { Score }

// `before` and `after` are the percentages that were right.
pub data TallyRow {
  id: Text,
  name: Text,
  detail: Text,
  counted: Int,
  before: Int?,
  after: Int?,
  gained: Int,
  lost: Int,
  score: Int?,
}

pub TallyRow is fields.Fields

pub fn TallyRow.new(id: Str, name: Str, tally: Tally, detail: Str = "") -> TallyRow {
  TallyRow {
    id,
    name,
    detail,
    counted: tally.total(),
    before: tally.percent(tally.right_before()),
    after: tally.percent(tally.right_after()),
    gained: tally.gained,
    lost: tally.lost,
    score: tally.score(),
  }
}

// `who` heads the names. With no `detail` to head them, the details are left out.
pub view TallyTable(rows: List<TallyRow>, who: Str, detail: Str = "", sort: Str = "name") {
  live columns = [
    data_table.column("name", who),
    data_table.column("detail", detail, hidden: detail.is_empty(), cell_class: "wrap"),
    data_table.column("counted", "Answers", numeric: true),
    data_table.column("before", "Right before", numeric: true),
    data_table.column("after", "Right after", numeric: true),
    data_table.column("gained", "Wrong → right", numeric: true),
    data_table.column("lost", "Right → wrong", numeric: true),
    data_table.column("score", "Gain", numeric: true, cell_class: "card-top"),
  ]
  live table = data_table.table(rows, row => row.id, @columns, default_sort: sort)

  <data_table.Table table={@table} label="{who}s" empty="There's nobody to list yet.">
    view cell(row, field) {
      match field {
        "name" => <Named name={row.name}/>
        "before" => "{percentage(row.before)}"
        "after" => "{percentage(row.after)}"
        "score" => <Score score={row.score}/>
        else => "{@table.cell_text(row, field)}"
      }
    }
  </data_table.Table>
  if @table.page_count > 1 { <data_table.Footer table={@table}/> }
}

fn percentage(percent: Int?) -> Text { percent.map(it => "{it}%") else "–" }
