// One size of a pattern, unfolded into numbered rows with its corrections written in.
import fields
import extra/data_table
import ../../share/guide { Guide, Row }
import ../../share/work { Work }

data ListedRow { number: Int, text: Text, stitches: Int, block: Text }

ListedRow is fields.Fields

pub view RowsTable(guide: Guide) {
  live columns = [
    data_table.column("number", "Row", sortable: false),
    data_table.column("text", "Instruction", sortable: false, cell_class: "wrap"),
    data_table.column("stitches", "Stitches", sortable: false),
    data_table.column("block", "Block", sortable: false),
  ]
  live table = data_table.table(list_rows(guide), row => "{row.number}", @columns)

  <div class="rows-table stack">
    <data_table.Table table={@table} label="Rows"/>
    <data_table.Footer table={@table}/>
  </div>
}

fn list_rows(guide: Guide) -> List<ListedRow> {
  work = Work(guide, [])
  List.filled_by(work.rows.size, index => {
    (row, wording) = (work.rows[index], work.wording(index))
    ListedRow {
      number: index + 1,
      text: wording.text,
      stitches: wording.stitches,
      block: block_and_pass(guide, row),
    }
  })
}

// For example, "Brim, 2 of 6".
pub fn block_and_pass(guide: Guide, row: Row) -> Text {
  block = guide.blocks[row.place.block]
  if block.repeats == 1 { block.name } else { "{block.name}, {row.pass + 1} of {block.repeats}" }
}
