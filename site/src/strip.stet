// A project from cast-on to cast-off, with a pin in each corrected row.
import ../../share/work { Work }

// One unit across is one row.
pub view Strip(row_count: Int, rows_done: Int, rows_to_undo: Int, pins: [Int] = []) {
  <svg
    class="strip"
    class.pinned={not pins.is_empty()}
    viewBox="0 0 {row_count} 10"
    preserveAspectRatio="none"
    role="img"
    aria-label="{rows_done} of {row_count} rows knitted, {rows_to_undo} to undo"
  >
    <rect class="ahead" y="3" width={row_count} height="7"/>
    <rect class="kept" y="3" width={rows_done - rows_to_undo} height="7"/>
    <rect class="undo" x={rows_done - rows_to_undo} y="3" width={rows_to_undo} height="7"/>
    <path class="pins" d={pins.map(index => "M{index}.5 0v6").join("")}/>
  </svg>
}

pub view StripWithKey(work: Work, pins: [Int]) {
  live rows_to_undo = work.rows_to_undo()

  <figure>
    <Strip
      row_count={work.rows.size}
      rows_done={work.rows_done()}
      rows_to_undo={@rows_to_undo}
      pins={pins}
    />
    <figcaption class="row">
      <span class="kept">
        "{work.rows_done() - @rows_to_undo} " if @rows_to_undo > 0 { "to keep" } else { "knitted" }
      </span>
      if @rows_to_undo > 0 { <span class="undo">"{@rows_to_undo} to undo"</span> }
      <span class="ahead">"{work.rows.size - work.rows_done()} to go"</span>
      if not pins.is_empty() { <span class="pins end">"Corrected row"</span> }
    </figcaption>
  </figure>
}
