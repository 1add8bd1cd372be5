// A pattern as it reads in one size, and how its repeats unfold into rows. All that a knitter is
// told comes from a Guide, which holds nothing about any other size.
import server/store
import ./count { Count, Stitches }

pub type Instruction = Text
  where not it.is_blank() and it.char_count() <= 400,
    "Write an instruction of up to 400 characters."

pub type Repeats = Int where 0 <= it <= 999

// What a line says to do, and its stitch count as written.
pub data Wording { text: Instruction, count: Count }

pub Wording is store.Row {
  version = 2

  fn upgrade(take old: WordingV1) -> Wording {
    Wording { text: old.text, count: :total(old.stitches) }
  }
}

// A wording as it was saved while every count was a total.
data WordingV1 { text: Instruction, stitches: Stitches }

pub WordingV1 is store.Row

// Which line of which block. Both count from 0.
pub data Place { block: Int, line: Int }

// A block with no repeats is one that this size skips.
pub data Block { name: Text, repeats: Repeats, lines: List<Wording> }

// A correction, as it reads in this size.
pub data Fix { place: Place, wording: Wording, reason: Text, posted_at: Moment, is_rewording: Bool }

// The blocks are as they were first published, and the fixes are in the order they were posted.
pub data Guide { blocks: List<Block>, fixes: List<Fix> = [] }

// A version of a Guide's text, known by how many of its fixes had been posted.
pub type Edition = Size

// One pass over one line. `pass` counts from 0.
pub data Row { place: Place, pass: Int, published: Wording }

pub fn Block.row_count(self) -> Int { @repeats * @lines.size }

pub fn Guide.row_count(self) -> Int { @blocks.sum(block => block.row_count()) }

// The rows in the order they're knitted, so row 1 is at index 0.
pub fn Guide.rows(self) -> List<Row> {
  // Together these say that each pass over each line comes exactly once.
  claim result.size == @row_count()
  claim every row in result { @has_row(row) }
  claim every i in 1..result.size { result[i - 1].order() < result[i].order() }

  var rows = List<Row>()
  for block, written in @blocks {
    invariant rows.size == @blocks[..block].sum(done => done.row_count())
    invariant every row in rows { row.place.block < block }

    spec start = rows.size
    for pass in 0..written.repeats {
      invariant rows.size == start + pass * written.lines.size
      invariant every row in rows { row.order() < (block, pass, 0) }

      for line, published in written.lines {
        invariant rows.size == start + pass * written.lines.size + line
        invariant every row in rows { row.order() < (block, pass, line) }

        rows.push(Row { place: Place { block, line }, pass, published })
      }
    }
  }

  rows
}

pub spec fn Guide.has_row(self, row: Row) -> Bool {
  @blocks.get(row.place.block) is some(block)
    and 0 <= row.pass < block.repeats
    and block.lines.get(row.place.line) == row.published
}

// A block is finished before the next is begun, and so is each pass through it.
spec fn Row.order(self) -> (Int, Int, Int) { (@place.block, @pass, @place.line) }

// How this row read in an edition.
pub fn Row.wording(self, fixes: [Fix], edition: Edition) -> Wording {
  // The last fix to its line decides, whichever pass this is.
  claim every i in 0..min(edition, fixes.size) {
    if fixes[i].place == @place and is_untouched(@place, fixes, i + 1, edition) {
      result == fixes[i].wording
    }
  }

  claim if is_untouched(@place, fixes, 0, edition) { result == @published }

  fixes.first_items(edition).last_where(fix => fix.place == @place)?.wording else @published
}

spec fn is_untouched(place: Place, fixes: [Fix], from: Int, edition: Int) -> Bool {
  every i in 0..fixes.size {
    if from <= i < edition { fixes[i].place != place }
  }
}
