// The corrections for a knitter's size, and how many rows they have to undo.
import calls
import icons { Icon }
import widgets/dialog
import ../../share/board { Notice, Standing }
import ../../share/variants { line_text }
import ../../share/work { Work }
import ../../src/projects { OpenProject, Position }
import ./change { Change }
import ./correction_log { Reason }

// The one figure that puts every wrong row right.
pub view Verdict(position: Position, work: Work) {
  count = work.rows_to_undo()

  if count > 0 {
    first = work.rows_done() - count + 1
    <div class="verdict" role="alert">
      <Icon name={icons.undo_dot}/>
      <div>
        <h2>"Undo {rows(count)}"</h2>
        <p>
          "You knitted row {first} from the wrong text. Take out {span(first, work.rows_done())}."
        </p>
      </div>
      <UndoButton position={position} work={work} count={count}/>
    </div>
  }
}

view UndoButton(position: Position, work: Work, count: Int) {
  live decision = calls.deciding_on(position)

  fn undo() {
    kept = work.rows_done() - count
    if await dialog.confirm("Knit again from row {kept + 1}?", accept: "Move my counter back") {
      await Server.projects.move_to(@decision.seen, kept, work.latest_edition())
    }
  }

  <button on.click={await undo()}>"I've undone {rows(count)}"</button>
}

pub view Board(project: OpenProject, work: Work, notices: [Notice]) {
  live ahead =
    notices.filter(notice => notice.standing is :ahead).sorted_by(notice => notice.next_row else 0)
  live passed = notices
    .filter(notice => notice.standing is not :ahead)
    .sorted_by(notice => Int(notice.standing))

  <div class="stack">
    if notices.is_empty() {
      <div class="empty">
        <Icon name={icons.circle_check}/>
        <h2>"No corrections for size {project.size_name}"</h2>
        <p>"If the designer posts one, it will appear here."</p>
      </div>
    }
    if not @passed.is_empty() {
      <div id="passed" class="stack">
        <h2>"Corrections already passed"</h2>
        for notice in @passed {
          <NoticeCard position={project.position} work={work} notice={notice}/>
        }
      </div>
    }
    if not @ahead.is_empty() {
      <div id="ahead" class="stack">
        <h2>"Corrections still ahead"</h2>
        for notice in @ahead {
          <NoticeCard position={project.position} work={work} notice={notice}/>
        }
      </div>
    }
  </div>
}

view NoticeCard(position: Position, work: Work, notice: Notice) {
  live decision = calls.deciding_on(position)
  live is_left_in = notice.standing is :left_in

  <article class="correction {if notice.is_rewording() { "" } else { notice.standing.name }}">
    <div class="row">
      <h3>{name_rows(notice.rows)}</h3>
      if notice.is_rewording() {
        <span class="badge">"Rewording"</span>
        if notice.next_row is not none { <span class="badge end">{status(work, notice)}</span> }
      } else {
        <span class="badge end {tone(notice.standing)}">{status(work, notice)}</span>
      }
    </div>
    <p class="now">{line_text(notice.fix.wording)}</p>
    <div class="difference">
      <Change was={line_text(notice.was)} now={line_text(notice.fix.wording)}/>
    </div>
    <Reason reason={notice.fix.reason} posted_at={notice.fix.posted_at}/>
    if notice.fix.is_rewording { <LastCorrection work={work} notice={notice}/> }
    if notice.first_wrong is some(first) {
      <p class="whereabouts">
        "You knitted row {first + 1} from the earlier text."
        if notice.next_row is some(next) { " This line comes again at row {next + 1}." }
      </p>
      <div class="row">
        <UndoButton position={position} work={work} count={notice.rows_to_undo}/>
        <button
          class="ghost"
          on.click={
            await Server.projects.set_left_in(@decision.seen, notice.fix_index, not @is_left_in)
          }
        >
          if @is_left_in { "Count it again" } else { "Leave it in" }
        </button>
      </div>
    }
  </article>
}

// A rewording mustn't hide why a row is wrong, or that a printed copy may be.
view LastCorrection(work: Work, notice: Notice) {
  index = work.fixes.find_last_where(fix => fix.place == notice.fix.place and not fix.is_rewording)
    else return
  fix = work.fixes[index]

  <div class="last-correction">
    <p>"Before it was reworded, this line was corrected:"</p>
    <div class="difference">
      <Change was={line_text(work.wording_in(index, notice.rows[0]))} now={line_text(fix.wording)}/>
    </div>
    <Reason reason={fix.reason} posted_at={fix.posted_at}/>
  </div>
}

fn status(work: Work, notice: Notice) -> Text {
  match (notice.standing, notice.next_row) {
    (:to_undo, _) => "{rows(notice.rows_to_undo)} to undo"
    (:left_in, _) => "Left in, {rows(notice.rows_to_undo)} back"
    (_, some(next)) if next == work.rows_done() => "This row"
    (_, some(next)) => "Next at row {next + 1}"
    (_, none) => "Knitted as corrected"
  }
}

table tone(standing: Standing) -> Literal {
  :to_undo       => "danger"
  :left_in       => ""
  :ahead         => "warning"
  :knitted_right => "success"
}

// The passes over a line are evenly spaced, so the first three show the step.
fn name_rows(indexes: [Int]) -> Text {
  numbers = indexes.map(index => "{index + 1}")
  last = numbers[numbers.size - 1]
  match numbers.size {
    1 => "Row {last}"
    2..=6 => "Rows {numbers[..numbers.size - 1].join(", ")} and {last}"
    else => "Rows {numbers[..3].join(", ")} … {last}"
  }
}

expect name_rows([1, 3, 5, 7, 9, 11]) == "Rows 2, 4, 6, 8, 10 and 12"
expect name_rows([1, 3, 5, 7, 9, 11, 13]) == "Rows 2, 4, 6 … 14"

fn rows(count: Int) -> Text { count.with_noun("row", "rows") }

fn span(first: Int, last: Int) -> Text {
  if first == last { "row {first}" } else { "rows {first} to {last}" }
}
