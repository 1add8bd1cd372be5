// A piece of knitting: which text each row was knitted from, and so how many rows to undo.
//
// A row number alone can't say that. Two knitters at row 30 may have passed row 12 on different
// sides of its correction, and only one of them has anything to undo.
import ./guide { Edition, Fix, Guide, Instruction, Place, Row, Wording }
import ./likeness { Likeness }
import ./totals

// A finished row. If the knitter has been told that it's wrong and has chosen to leave it in,
// `left_in` is the edition that they were looking at.
pub data Knitted { edition: Edition, left_in: Edition? = none }

pub type RowState = ahead | right | wrong | left_in

// `knitted` has an item for each of the first few `rows`. `reworded` is worked out from the fixes.
pub data Work {
  rows: List<Row>,
  fixes: List<Fix>,
  reworded: Map<Place, Likeness>,
  knitted: List<Knitted>,
} where knitted.size <= rows.size

pub fn Work.new(guide: Guide, knitted: [Knitted]) -> Work {
  claim result.rows == guide.rows() and result.fixes == guide.fixes and result.knitted == knitted
  claim likeness.are_for(guide, result.reworded)

  Work { rows: guide.rows(), fixes: guide.fixes, reworded: likeness.of_lines(guide), knitted }
}

pub fn Work.rows_done(self) -> Size { @knitted.size }
pub fn Work.latest_edition(self) -> Edition { @fixes.size }

// How a row reads now. Here and below, `index` is one less than the row's number.
pub fn Work.wording(self, index: Int) -> Wording { @wording_in(@latest_edition(), index) }

pub fn Work.wording_in(self, edition: Edition, index: Int) -> Wording {
  @rows[index].wording(@fixes, edition)
}

// Whether two texts of this line are the same knitting.
pub fn Work.are_alike(self, place: Place, a: Wording, b: Wording) -> Bool {
  a == b or (@reworded.get(place) is some(line) and line.joins(a, b))
}

// Whether knitting a row from this edition comes to the same as knitting it from today's.
pub fn Work.is_current(self, edition: Edition, index: Int) -> Bool {
  @are_alike(@rows[index].place, @wording_in(edition, index), @wording(index))
}

// The pattern's total for the row in hand.
pub fn Work.total(self) -> Int {
  require @knitted.size < @rows.size

  totals.of_rows(@rows, @fixes)[@rows_done()]
}

// What this knitter will have after the row in hand. An error may take that outside the limits.
pub fn Work.own_total(self) -> Int {
  require @knitted.size < @rows.size

  claim result == @on_needles(@knitted.size + 1)

  var total = 0
  for index, knitted in @knitted {
    invariant total == @on_needles(index)

    total = @wording_in(knitted.edition, index).count.total_after(total)
  }

  @wording(@rows_done()).count.total_after(total)
}

// A finished row counts as it was knitted, and any other as it reads today.
spec fn Work.on_needles(self, row_count: Int) -> Int {
  if not 0 < row_count <= @rows.size { return 0 }
  edition = @knitted.get(row_count - 1)?.edition else @fixes.size
  match @rows[row_count - 1].wording(@fixes, edition).count {
    :total(stitches) => stitches
    :change(gain) => @on_needles(row_count - 1) + gain
  }
}

// An edition for each different way that a row has been knitted, from `since` until now. Each is in
// its latest words.
pub fn Work.texts_since(self, since: Edition, index: Int) -> List<Edition> {
  require 0 <= index < @rows.size

  // Every text that it could have been knitted from is here once, and no other is.
  spec place = @rows[index].place
  claim every edition in since..=@fixes.size {
    any listed in result {
      @are_alike(place, @wording_in(listed, index), @wording_in(edition, index))
    }
  }

  claim every listed in result { since <= listed <= @fixes.size }
  claim every i, a in result {
    every j, b in result {
      i == j or not @are_alike(place, @wording_in(a, index), @wording_in(b, index))
    }
  }

  var editions = List<Edition>(), texts = List<Wording>()
  for edition in since..=@latest_edition() {
    invariant texts.size == editions.size
    invariant every i, listed in editions { texts[i] == @wording_in(listed, index) }
    invariant every earlier in since..edition {
      any text in texts { @are_alike(place, text, @wording_in(earlier, index)) }
    }

    invariant every i, a in texts {
      every j, b in texts { i == j or not @are_alike(place, a, b) }
    }

    text = @wording_in(edition, index)
    match texts.find_where(other => @are_alike(@rows[index].place, other, text)) {
      none => {
        editions.push(edition)
        texts.push(text)
      }
      some(at) => if texts[at] != text {
        prove every other in texts {
          if @are_alike(place, other, text) or @are_alike(place, text, other) {
            @are_alike(place, other, texts[at])
          }
        }

        editions[at] = edition
        texts[at] = text
      }
    }
  }

  editions
}

pub fn Work.state(self, index: Int) -> RowState {
  require 0 <= index < @rows.size

  spec place = @rows[index].place
  spec now = @rows[index].wording(@fixes, @fixes.size)
  claim (result is :ahead) == (index >= @knitted.size)
  claim if @knitted.get(index) is some(row) {
    (result is :right) == @are_alike(place, @rows[index].wording(@fixes, row.edition), now)
  }

  // Nothing is passed over unless the knitter chose that, knowing how the row reads now.
  claim if result is :left_in {
    @knitted[index].left_in is some(seen)
      and @are_alike(place, @rows[index].wording(@fixes, seen), now)
  }

  // And what they chose to leave isn't called wrong, whenever the row reads as it did then.
  claim if @knitted.get(index) is some(row) and row.left_in is some(seen) {
    if @are_alike(place, @rows[index].wording(@fixes, seen), now) { result is not :wrong }
  }

  knitted = @knitted.get(index) else return :ahead
  if @is_current(knitted.edition, index) { return :right }
  if knitted.left_in is some(edition) and @is_current(edition, index) { return :left_in }
  :wrong
}

pub fn Work.rows_to_undo(self) -> Size {
  // No wrong row would be kept, and the last row to come out is itself wrong.
  claim result <= @knitted.size
  claim every i in 0..@knitted.size - result { @state(i) is not :wrong }
  claim if result > 0 { @state(@knitted.size - result) is :wrong }

  for index in 0..@rows_done() {
    if @state(index) is :wrong { return @rows_done() - index }
  }

  0
}

// The indexes of the rows that knit this line.
pub fn Work.passes_over(self, place: Place) -> List<Int> {
  claim every index, row in @rows { result.has(index) == (row.place == place) }
  claim every index in result { 0 <= index < @rows.size }
  claim every i in 1..result.size { result[i - 1] < result[i] }

  var passes = List<Int>()
  for index, row in @rows {
    if row.place == place { passes.push(index) }
  }

  passes
}

// The earliest of these rows that's in this state.
pub fn Work.first_of(self, indexes: [Int], state: RowState) -> Int? {
  claim every index in indexes {
    if @state(index) == state { result is some(first) and first <= index }
  }

  claim if result is some(first) { indexes.has(first) and @state(first) == state }

  indexes.filter(index => @state(index) == state).min()
}

pub fn Work.next_pass(self, place: Place) -> Int? {
  claim if result is some(next) {
    @knitted.size <= next < @rows.size and @rows[next].place == place
  }

  claim every i in @knitted.size..(result else @rows.size) { @rows[i].place != place }

  @rows_done() + try @rows[@rows_done()..].find_where(row => row.place == place)
}

// The indexes of the fixes to any row that would be knitted on the way to `rows_done`.
pub fn Work.fixes_before(self, rows_done: Int) -> List<Size> {
  // Otherwise someone could jump over a corrected row, and not be asked which text they used.
  claim every index, fix in @fixes {
    result.has(index)
      == any i in @knitted.size..min(rows_done, @rows.size) { @rows[i].place == fix.place }
  }

  var found = List<Size>()
  for index, fix in @fixes {
    if @next_pass(fix.place) is some(row) and row < rows_done { found.push(index) }
  }

  found
}

// Whether it makes no difference which side of this fix a row was knitted on.
pub fn Work.is_only_words(self, fix_index: Size) -> Bool {
  fix = @fixes[fix_index]
  fix.is_rewording
    and @rows.first_where(row => row.place == fix.place) is some(row)
    and @are_alike(fix.place, row.wording(@fixes, fix_index), fix.wording)
}

// Whether there's such a fix, and no later one to the same line.
pub fn Work.is_in_force(self, fix_index: Int) -> Bool {
  claim result
    == (0 <= fix_index < @fixes.size and every later in fix_index + 1..@fixes.size {
      @fixes[later].place != @fixes[fix_index].place
    })

  @fixes.get(fix_index) is some(fix)
    and @fixes[fix_index + 1..].all(later => later.place != fix.place)
}

// Records whether the knitter will live with the rows that this fix has shown to be wrong.
pub fn Work.set_left_in(edit self, fix_index: Size, is_left_in: Bool) {
  require fix_index < @fixes.size

  claim @rows == old @rows and @fixes == old @fixes
  claim (old self).records_choice(@knitted, fix_index, is_left_in)

  place = @fixes[fix_index].place
  for index in 0..@rows_done() {
    if @rows[index].place == place and @state(index) is not :right {
      @knitted[index].left_in = if is_left_in { fix_index + 1 } else { none }
    }
  }
}

// `now` has the choice on each of this line's rows that isn't right, and differs in no other way.
pub spec fn Work.records_choice(self, now: [Knitted], fix_index: Size, is_left_in: Bool) -> Bool {
  fix_index < @fixes.size and now.size == @knitted.size and every i, was in @knitted {
    if @rows[i].place != @fixes[fix_index].place or @state(i) is :right {
      now[i] == was
    } else if is_left_in {
      now[i].edition == was.edition and now[i].left_in == fix_index + 1
    } else {
      now[i].edition == was.edition and now[i].left_in is none
    }
  }
}

// Knits forward from `edition`, or undoes rows, until `rows_done` of them are finished.
pub fn Work.move_to(edit self, rows_done: Size, edition: Edition) {
  require rows_done <= @rows.size

  claim @rows == old @rows and @fixes == old @fixes and @knitted.size == rows_done
  claim every i, row in @knitted { row == ((old @knitted).get(i) else Knitted { edition }) }

  @knitted.truncate(rows_done)
  @knitted.grow_by(rows_done - @knitted.size, Knitted { edition })
}

// A knitter who undoes what they're told to, and knits on from the latest text, has nothing more to
// undo.
pub fn undoing_puts_it_right(take work: Work, rows_done: Size) -> Bool {
  claim result

  kept = work.rows_done() - work.rows_to_undo()
  if not kept <= rows_done <= work.rows.size { return true }
  work.move_to(kept, work.latest_edition())
  work.move_to(rows_done, work.latest_edition())
  work.rows_to_undo() == 0
}

// Leaving a line in excuses each of its wrong rows, and counting it again excuses none. Neither
// makes any difference to another line.
pub fn leaving_in_settles_one_line(
  take work: Work,
  fix_index: Size,
  is_left_in: Bool,
  index: Size,
) -> Bool {
  claim result

  if not work.is_in_force(fix_index) or index >= work.rows.size { return true }
  was = work.state(index)
  work.set_left_in(fix_index, is_left_in)
  if work.rows[index].place != work.fixes[fix_index].place or was is :ahead | :right {
    return work.state(index) == was
  }

  work.state(index) == if is_left_in { :left_in } else { :wrong }
}

fn with_fix(take guide: Guide, fix: Fix) -> Guide {
  guide.fixes.push(fix)
  guide
}

// The likeness that decides whether this row is current, whether or not its line has been reworded.
fn line_of(guide: Guide, work: Work, index: Int) -> Likeness {
  proved require work.fixes == guide.fixes and likeness.are_for(guide, work.reworded)
  proved require 0 <= index < work.rows.size and guide.has_row(work.rows[index])

  spec row = work.rows[index]
  claim identical(result, likeness.of_line(work.fixes, row.place, row.published))
  claim result.latest == work.wording(index)
  claim every edition: Edition {
    work.is_current(edition, index) == result.joins(work.wording_in(edition, index), result.latest)
  }

  likeness.of_line(work.fixes, work.rows[index].place, work.rows[index].published)
}

// What one more fix does to a row that was knitted from `edition`. The three rules below rest on
// this. It's code and not a `proof fn`, so that they only cover calls of `of_line` that return.
fn one_more_fix(
  guide: Guide,
  later: Guide,
  fix: Fix,
  before: Work,
  after: Work,
  edition: Edition,
  index: Int,
) {
  proved require after.rows == before.rows
    and later.blocks == guide.blocks
    and later.fixes == after.fixes
  proved require before.fixes == guide.fixes and after.fixes == guide.fixes + [fix]
  proved require likeness.are_for(guide, before.reworded)
  proved require likeness.are_for(later, after.reworded)
  proved require 0 <= index < before.rows.size and guide.has_row(before.rows[index])

  claim if before.rows[index].place != fix.place {
    after.is_current(edition, index) == before.is_current(edition, index)
  }

  claim if before.rows[index].place == fix.place
      and fix.is_rewording
      and edition <= guide.fixes.size
      and before.wording(index).count == fix.wording.count
      and before.is_current(edition, index) {
    after.is_current(edition, index)
  }

  claim if before.rows[index].place == fix.place
      and not fix.is_rewording
      and edition == guide.fixes.size {
    after.is_current(edition, index) == (before.wording(index) == fix.wording)
  }

  row = before.rows[index]
  _ = (line_of(guide, before, index), line_of(later, after, index))
  proof likeness.one_more_fix(before.fixes, fix, after.fixes, row.place, row.published)
  prove if edition <= guide.fixes.size or row.place != fix.place {
    after.wording_in(edition, index) == before.wording_in(edition, index)
  }

  prove after.wording(index)
    == if row.place == fix.place { fix.wording } else { before.wording(index) }
}

// However far a correction moves the later totals, it changes nothing about another line's rows.
pub fn correcting_spares_other_lines(
  guide: Guide,
  knitted: [Knitted],
  fix: Fix,
  index: Size,
) -> Bool {
  claim result

  later = with_fix(guide, fix)
  (before, after) = (Work(guide, knitted), Work(later, knitted))
  if index >= before.rows.size or before.rows[index].place == fix.place { return true }
  if knitted.get(index) is some(row) {
    one_more_fix(guide, later, fix, before, after, row.edition, index)
    one_more_fix(guide, later, fix, before, after, row.left_in else 0, index)
  }

  after.state(index) == before.state(index)
}

// Whatever was posted and knitted before it, a rewording adds nothing to undo. `State.rules` sees
// to it that it keeps its line's count, and that no row names an edition that's still to come.
pub fn rewording_adds_nothing_to_undo(guide: Guide, knitted: [Knitted], fix: Fix) -> Bool {
  claim result

  later = with_fix(guide, fix)
  (before, after) = (Work(guide, knitted), Work(later, knitted))
  latest = before.latest_edition()
  if not fix.is_rewording { return true }
  for index, row in knitted {
    invariant every i in 0..index { is_no_worse(before.state(i), after.state(i)) }

    if row.edition > latest or (row.left_in else 0) > latest { return true }
    if before.rows[index].place == fix.place and before.wording(index).count != fix.wording.count {
      return true
    }

    one_more_fix(guide, later, fix, before, after, row.edition, index)
    one_more_fix(guide, later, fix, before, after, row.left_in else 0, index)
  }

  after.rows_to_undo() <= before.rows_to_undo()
    and every i in 0..knitted.size { is_no_worse(before.state(i), after.state(i)) }
}

fn is_no_worse(was: RowState, now: RowState) -> Bool {
  was is :wrong or now == was or now is :right
}

// Whatever was reworded before it, an ordinary correction is never the same as what it replaced.
pub fn ordinary_corrections_count(guide: Guide, fix: Fix, index: Size) -> Bool {
  claim result

  later = with_fix(guide, fix)
  (before, after) = (Work(guide, []), Work(later, []))
  if fix.is_rewording or index >= before.rows.size or before.rows[index].place != fix.place {
    return true
  }

  one_more_fix(guide, later, fix, before, after, before.latest_edition(), index)
  after.is_current(before.latest_edition(), index) == (before.wording(index) == fix.wording)
}

// Posts a fix to this row's line. The two rules below follow that line through several of these.
fn correcting(row: Row, guide: Guide, fix: Fix) -> Guide {
  proved require fix.place == row.place

  claim result.blocks == guide.blocks and result.fixes == guide.fixes + [fix]
  claim row.wording(result.fixes, result.fixes.size) == fix.wording
  claim every edition in 0..=guide.fixes.size {
    row.wording(result.fixes, edition) == row.wording(guide.fixes, edition)
  }

  claim likeness.of_line(result.fixes, row.place, row.published)
    .follows(likeness.of_line(guide.fixes, row.place, row.published), fix)

  later = with_fix(copy guide, fix)
  _ = likeness.of_line(guide.fixes, row.place, row.published)
  _ = likeness.of_line(later.fixes, row.place, row.published)
  proof likeness.one_more_fix(guide.fixes, fix, later.fixes, row.place, row.published)
  later
}

// However often a line is reworded and its count corrected, a row is no worse off once that count
// is back to what it was.
pub fn rewordings_outlast_a_wrong_count(
  guide: Guide,
  knitted: [Knitted],
  fixes: [Fix],
  index: Size,
) -> Bool {
  claim result

  before = Work(guide, knitted)
  done = knitted.get(index) else return true
  if done.edition > guide.fixes.size or (done.left_in else 0) > guide.fixes.size { return true }

  row = before.rows[index]
  first = line_of(guide, before, index)
  var later = copy guide, line = copy first
  for fix in fixes {
    invariant later.blocks == guide.blocks and later.fixes.size >= guide.fixes.size
    invariant identical(line, likeness.of_line(later.fixes, row.place, row.published))
    invariant every edition in 0..=guide.fixes.size {
      row.wording(later.fixes, edition) == row.wording(guide.fixes, edition)
    }

    invariant every text: Instruction {
      line.has_chain(text, line.latest.text) or not first.has_chain(text, first.latest.text)
    }

    if fix.place != row.place { return true }
    if not fix.is_rewording and fix.wording.text != line.latest.text { return true }
    later = correcting(row, later, fix)
    line = likeness.of_line(later.fixes, row.place, row.published)
  }

  after = Work(later, knitted)
  _ = line_of(later, after, index)
  after.wording(index).count != before.wording(index).count
    or is_no_worse(before.state(index), after.state(index))
}

// A mistaken tick that's taken straight back, in either of README.md's ways, leaves each earlier
// row as it would be if those words had been posted without the tick.
pub fn taking_a_tick_back_cancels_it(
  guide: Guide,
  knitted: [Knitted],
  mistaken: Fix,
  were_old_words_wrong: Bool,
  index: Size,
) -> Bool {
  claim result

  before = Work(guide, knitted)
  done = knitted.get(index) else return true
  if done.edition > guide.fixes.size or (done.left_in else 0) > guide.fixes.size { return true }

  (row, was) = (before.rows[index], before.wording(index))
  if mistaken.place != row.place or not mistaken.is_rewording { return true }
  if mistaken.wording.count != was.count { return true }

  unticked = Fix { ..mistaken, is_rewording: false }
  back = Fix { ..mistaken, wording: was, is_rewording: were_old_words_wrong }
  (ticked, plain) = (correcting(row, guide, mistaken), correcting(row, guide, unticked))
  put_back = correcting(row, ticked, back)
  taken_back = if were_old_words_wrong {
    correcting(row, put_back, unticked)
  } else {
    copy put_back
  }

  never_ticked = if were_old_words_wrong { copy plain } else { correcting(row, plain, back) }
  (after, wanted) = (Work(taken_back, knitted), Work(never_ticked, knitted))

  // With the tick or without, just the chains that avoid the two wordings' own are left.
  first = line_of(guide, before, index)
  (line, wanted_line) = (line_of(taken_back, after, index), line_of(never_ticked, wanted, index))
  spec ticked_line = likeness.of_line(ticked.fixes, row.place, row.published)
  spec plain_line = likeness.of_line(plain.fixes, row.place, row.published)
  spec back_line = likeness.of_line(put_back.fixes, row.place, row.published)
  proof likeness.to_and_fro(first, mistaken.wording, first, mistaken, ticked_line)
  proof likeness.to_and_fro(first, mistaken.wording, first, unticked, plain_line)
  proof likeness.to_and_fro(first, mistaken.wording, ticked_line, back, back_line)
  proof if were_old_words_wrong {
    likeness.to_and_fro(first, mistaken.wording, back_line, unticked, line)
  } else {
    likeness.to_and_fro(first, mistaken.wording, plain_line, back, wanted_line)
  }

  prove every edition in 0..=guide.fixes.size {
    after.wording_in(edition, index) == before.wording_in(edition, index)
      and wanted.wording_in(edition, index) == before.wording_in(edition, index)
  }

  prove every edition in 0..=guide.fixes.size {
    after.is_current(edition, index) == wanted.is_current(edition, index)
  }

  after.state(index) == wanted.state(index)
}

// On a line that has never been reworded, only the very same text will do.
pub fn unreworded_lines_go_by_text(guide: Guide, place: Place, a: Wording, b: Wording) -> Bool {
  claim result

  guide.fixes.any(fix => fix.place == place and fix.is_rewording)
    or Work(guide, []).are_alike(place, a, b) == (a == b)
}

// Someone who knitted every row as it reads today is never given a second count.
pub fn right_rows_count_as_the_pattern(work: Work) -> Bool {
  claim result

  if work.rows_done() == work.rows.size { return true }
  if any i in 0..work.rows_done() { work.state(i) is not :right } { return true }
  proof right_rows_add_up(work, totals.of_rows(work.rows, work.fixes), work.knitted.size)
  work.own_total() == work.total()
}

proof fn right_rows_add_up(work: Work, printed: [Int], index: Int) {
  require 0 <= index < printed.size and totals.run_on(printed, work.rows, work.fixes)
  require every i in 0..work.knitted.size { work.state(i) is :right }

  claim work.on_needles(index + 1) == printed[index]

  if index > 0 { right_rows_add_up(work, printed, index - 1) }
}
