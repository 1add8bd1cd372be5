// One size of a pattern, unfolded into numbered rows with its corrections written in.
import fields
import extra/data_table { Query }
import ../../share/guide { Guide, Row }
import ../../share/totals
import ../../share/work { Knitted, Work }

data ListedRow {
  number: Int,
  text: Text,
  stitches: Int,
  block: Text,
  is_corrected: Bool,
  is_to_undo: Bool,
  progress: Text,
}

ListedRow is fields.Fields

const page_size = 25

// For a project, pass `knitted`. The table then turns to the page that the knitter is on.
pub view RowsTable(guide: Guide, knitted: [Knitted]? = none) {
  live work = Work(guide, knitted else [])
  live current_page = @work.rows_done() / page_size + 1
  var query = Query { page: @current_page, page_size }
  live table = data_table.table(
    list_rows(guide, @work),
    row => "{row.number}",
    columns(knitted is not none),
    @query,
    on.query: @query = value,
  )

  task follow_the_counter {
    restart on @current_page

    @query = @query.with_page(@work.rows_done() / @query.limit() + 1)
  }

  <div class="rows-table stack">
    <data_table.Table table={@table} label="Rows" cards={false}>
      view cell(row, field) {
        match field {
          "text" => {
            "{row.text} "
            if row.is_corrected { <span class="badge warning">"Corrected"</span> }
          }
          "progress" => <span
            class.danger={row.is_to_undo}
            class.up-next={row.number == @work.rows_done() + 1}
          >
            {row.progress}
          </span>
          else => "{@table.cell_text(row, field)}"
        }
      }
    </data_table.Table>
    <data_table.Footer table={@table}/>
  </div>
}

fn columns(shows_progress: Bool) -> List<data_table.Column> {
  [
    data_table.column("number", "Row", sortable: false),
    data_table.column("text", "Instruction", sortable: false, cell_class: "wrap"),
    data_table.column("stitches", "Sts", sortable: false),
    data_table.column("block", "Block", sortable: false),
    data_table.column("progress", "Progress", sortable: false, hidden: not shows_progress),
  ]
}

fn list_rows(guide: Guide, work: Work) -> List<ListedRow> {
  kept = work.rows_done() - work.rows_to_undo()
  stitches = totals.of_rows(work.rows, work.fixes)
  List.filled_by(work.rows.size, index => {
    (row, wording) = (work.rows[index], work.wording(index))
    ListedRow {
      number: index + 1,
      text: wording.text,
      stitches: stitches[index],
      block: block_and_pass(guide, row),
      is_corrected: work.fixes.any(fix => fix.place == row.place),
      is_to_undo: kept <= index < work.rows_done(),
      progress: match work.state(index) {
        :ahead => if index == work.rows_done() { "Up next" } else { "" }
        :wrong => "Wrong"
        _ if index >= kept => "To undo"
        :left_in => "Left in"
        :right => "Done"
      },
    }
  })
}

// For example, "Brim, 2 of 6".
pub fn block_and_pass(guide: Guide, row: Row) -> Text {
  block = guide.blocks[row.place.block]
  if block.repeats == 1 { block.name } else { "{block.name}, {row.pass + 1} of {block.repeats}" }
}
