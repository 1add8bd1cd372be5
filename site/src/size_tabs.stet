import widgets/tabs
import ../../share/sheet { Sheet }
import ./rows_table { RowsTable }

// A tab for each size, with its numbered rows.
pub view SizeTabs(sheet: Sheet) {
  var chosen = 0

  // In the editor, the chosen size can be deleted.
  live size = min(@chosen, sheet.grades.size - 1)

  <tabs.Tabs
    id="sizes"
    aria-label="Size to show"
    items={sheet.sizes()}
    selected={@size}
    on.select={@chosen = value}
  >
    view label(tab) { {sheet.grades.get(tab)?.name else ""} }
  </tabs.Tabs>
  <tabs.Panel id="sizes"><RowsTable guide={sheet.guide(@size)}/></tabs.Panel>
}
