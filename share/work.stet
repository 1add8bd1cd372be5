// A piece of knitting: which text each row was knitted from, and so how many rows to undo.
//
// A row number alone can't say that. Two knitters at row 30 may have passed row 12 on different
// sides of its correction, and only one of them has anything to undo.
//
// The rules that span several calls, such as what a correction does to a row, are proved in
// work_proofs.stet.
import ./guide { Edition, Fix, Guide, Instruction, Place, Row, Wording }
import ./likeness { Likeness }
import ./totals

part work_proofs

// A finished row. If the knitter has been told that it's wrong and has chosen to leave it in,
// `left_in` is the edition that they were looking at.
pub data Knitted { edition: Edition, left_in: Edition? = none }

pub type RowState = ahead | right | wrong | left_in

// `knitted` has an item for each of the first few `rows`. `reworded` is worked out from the fixes.
pub data Work {
  rows: List<Row>,
  fixes: List<Fix>,
  reworded: Map<Place, Likeness>,
  knitted: List<Knitted>,
} where knitted.size <= rows.size

pub fn Work.new(guide: Guide, knitted: [Knitted]) -> Work {
  claim result.rows == guide.rows() and result.fixes == guide.fixes and result.knitted == knitted
  claim likeness.are_for(guide, result.reworded)

  Work { rows: guide.rows(), fixes: guide.fixes, reworded: likeness.of_lines(guide), knitted }
}

pub fn Work.rows_done(self) -> Size { @knitted.size }
pub fn Work.latest_edition(self) -> Edition { @fixes.size }

// How a row reads now. Here and below, `index` is one less than the row's number.
pub fn Work.wording(self, index: Int) -> Wording { @wording_in(@latest_edition(), index) }

pub fn Work.wording_in(self, edition: Edition, index: Int) -> Wording {
  @rows[index].wording(@fixes, edition)
}

// Whether two texts of this line are the same knitting.
pub fn Work.are_alike(self, place: Place, a: Wording, b: Wording) -> Bool {
  a == b or (@reworded.get(place) is some(line) and line.joins(a, b))
}

// Whether knitting a row from this edition comes to the same as knitting it from today's.
pub fn Work.is_current(self, edition: Edition, index: Int) -> Bool {
  @are_alike(@rows[index].place, @wording_in(edition, index), @wording(index))
}

// The pattern's total for the row in hand.
pub fn Work.total(self) -> Int {
  require @knitted.size < @rows.size

  totals.of_rows(@rows, @fixes)[@rows_done()]
}

// What this knitter will have after the row in hand. An error may take that outside the limits.
pub fn Work.own_total(self) -> Int {
  require @knitted.size < @rows.size

  claim result == @on_needles(@knitted.size + 1)

  var total = 0
  for index, knitted in @knitted {
    invariant total == @on_needles(index)

    total = @wording_in(knitted.edition, index).count.total_after(total)
  }

  @wording(@rows_done()).count.total_after(total)
}

// A finished row counts as it was knitted, and any other as it reads today.
spec fn Work.on_needles(self, row_count: Int) -> Int {
  if not 0 < row_count <= @rows.size { return 0 }
  edition = @knitted.get(row_count - 1)?.edition else @fixes.size
  match @rows[row_count - 1].wording(@fixes, edition).count {
    :total(stitches) => stitches
    :change(gain) => @on_needles(row_count - 1) + gain
  }
}

// An edition for each different way that a row has been knitted, from `since` until now. Each is in
// its latest words.
pub fn Work.texts_since(self, since: Edition, index: Int) -> List<Edition> {
  require 0 <= index < @rows.size

  // Every text that it could have been knitted from is here once, and no other is.
  spec place = @rows[index].place
  claim every edition in since..=@fixes.size {
    any listed in result {
      @are_alike(place, @wording_in(listed, index), @wording_in(edition, index))
    }
  }

  claim every listed in result { since <= listed <= @fixes.size }
  claim every i, a in result {
    every j, b in result {
      i == j or not @are_alike(place, @wording_in(a, index), @wording_in(b, index))
    }
  }

  var editions = List<Edition>(), texts = List<Wording>()
  for edition in since..=@latest_edition() {
    invariant texts.size == editions.size
    invariant every i, listed in editions { texts[i] == @wording_in(listed, index) }
    invariant every earlier in since..edition {
      any text in texts { @are_alike(place, text, @wording_in(earlier, index)) }
    }

    invariant every i, a in texts {
      every j, b in texts { i == j or not @are_alike(place, a, b) }
    }

    text = @wording_in(edition, index)
    match texts.find_where(other => @are_alike(@rows[index].place, other, text)) {
      none => {
        editions.push(edition)
        texts.push(text)
      }
      some(at) => if texts[at] != text {
        prove every other in texts {
          if @are_alike(place, other, text) or @are_alike(place, text, other) {
            @are_alike(place, other, texts[at])
          }
        }

        editions[at] = edition
        texts[at] = text
      }
    }
  }

  editions
}

pub fn Work.state(self, index: Int) -> RowState {
  require 0 <= index < @rows.size

  spec place = @rows[index].place
  spec now = @rows[index].wording(@fixes, @fixes.size)
  claim (result is :ahead) == (index >= @knitted.size)
  claim if @knitted.get(index) is some(row) {
    (result is :right) == @are_alike(place, @rows[index].wording(@fixes, row.edition), now)
  }

  // Nothing is passed over unless the knitter chose that, knowing how the row reads now.
  claim if result is :left_in {
    @knitted[index].left_in is some(seen)
      and @are_alike(place, @rows[index].wording(@fixes, seen), now)
  }

  // And what they chose to leave isn't called wrong, whenever the row reads as it did then.
  claim if @knitted.get(index) is some(row) and row.left_in is some(seen) {
    if @are_alike(place, @rows[index].wording(@fixes, seen), now) { result is not :wrong }
  }

  knitted = @knitted.get(index) else return :ahead
  if @is_current(knitted.edition, index) { return :right }
  if knitted.left_in is some(edition) and @is_current(edition, index) { return :left_in }
  :wrong
}

pub fn Work.rows_to_undo(self) -> Size {
  // No wrong row would be kept, and the last row to come out is itself wrong.
  claim result <= @knitted.size
  claim every i in 0..@knitted.size - result { @state(i) is not :wrong }
  claim if result > 0 { @state(@knitted.size - result) is :wrong }

  for index in 0..@rows_done() {
    if @state(index) is :wrong { return @rows_done() - index }
  }

  0
}

// The indexes of the rows that knit this line.
pub fn Work.passes_over(self, place: Place) -> List<Int> {
  claim every index, row in @rows { result.has(index) == (row.place == place) }
  claim every index in result { 0 <= index < @rows.size }
  claim every i in 1..result.size { result[i - 1] < result[i] }

  var passes = List<Int>()
  for index, row in @rows {
    if row.place == place { passes.push(index) }
  }

  passes
}

// The earliest of these rows that's in this state.
pub fn Work.first_of(self, indexes: [Int], state: RowState) -> Int? {
  claim every index in indexes {
    if @state(index) == state { result is some(first) and first <= index }
  }

  claim if result is some(first) { indexes.has(first) and @state(first) == state }

  indexes.filter(index => @state(index) == state).min()
}

pub fn Work.next_pass(self, place: Place) -> Int? {
  claim if result is some(next) {
    @knitted.size <= next < @rows.size and @rows[next].place == place
  }

  claim every i in @knitted.size..(result else @rows.size) { @rows[i].place != place }

  @rows_done() + try @rows[@rows_done()..].find_where(row => row.place == place)
}

// The indexes of the fixes to any row that would be knitted on the way to `rows_done`.
pub fn Work.fixes_before(self, rows_done: Int) -> List<Size> {
  // Otherwise someone could jump over a corrected row, and not be asked which text they used.
  claim every index, fix in @fixes {
    result.has(index)
      == any i in @knitted.size..min(rows_done, @rows.size) { @rows[i].place == fix.place }
  }

  var found = List<Size>()
  for index, fix in @fixes {
    if @next_pass(fix.place) is some(row) and row < rows_done { found.push(index) }
  }

  found
}

// Whether it makes no difference which side of this fix a row was knitted on.
pub fn Work.is_only_words(self, fix_index: Size) -> Bool {
  fix = @fixes[fix_index]
  fix.is_rewording
    and @rows.first_where(row => row.place == fix.place) is some(row)
    and @are_alike(fix.place, row.wording(@fixes, fix_index), fix.wording)
}

// Whether there's such a fix, and no later one to the same line.
pub fn Work.is_in_force(self, fix_index: Int) -> Bool {
  claim result
    == (0 <= fix_index < @fixes.size and every later in fix_index + 1..@fixes.size {
      @fixes[later].place != @fixes[fix_index].place
    })

  @fixes.get(fix_index) is some(fix)
    and @fixes[fix_index + 1..].all(later => later.place != fix.place)
}

// Records whether the knitter will live with the rows that this fix has shown to be wrong.
pub fn Work.set_left_in(edit self, fix_index: Size, is_left_in: Bool) {
  require fix_index < @fixes.size

  claim @rows == old @rows and @fixes == old @fixes
  claim (old self).records_choice(@knitted, fix_index, is_left_in)

  place = @fixes[fix_index].place
  for index in 0..@rows_done() {
    if @rows[index].place == place and @state(index) is not :right {
      @knitted[index].left_in = if is_left_in { fix_index + 1 } else { none }
    }
  }
}

// `now` has the choice on each of this line's rows that isn't right, and differs in no other way.
pub spec fn Work.records_choice(self, now: [Knitted], fix_index: Size, is_left_in: Bool) -> Bool {
  fix_index < @fixes.size and now.size == @knitted.size and every i, was in @knitted {
    if @rows[i].place != @fixes[fix_index].place or @state(i) is :right {
      now[i] == was
    } else if is_left_in {
      now[i].edition == was.edition and now[i].left_in == fix_index + 1
    } else {
      now[i].edition == was.edition and now[i].left_in is none
    }
  }
}

// Knits forward from `edition`, or undoes rows, until `rows_done` of them are finished.
pub fn Work.move_to(edit self, rows_done: Size, edition: Edition) {
  require rows_done <= @rows.size

  claim @rows == old @rows and @fixes == old @fixes and @knitted.size == rows_done
  claim every i, row in @knitted { row == ((old @knitted).get(i) else Knitted { edition }) }

  @knitted.truncate(rows_done)
  @knitted.grow_by(rows_done - @knitted.size, Knitted { edition })
}
