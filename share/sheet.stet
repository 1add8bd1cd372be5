// A pattern's lines in all of its sizes, and the corrections that have been posted to them.
import ./guide { Block, Fix, Guide, Place, Wording }

pub const max_sizes = 12
pub const max_rows = 5_000
pub const max_corrections = 500

// One size of a pattern, as it was published. Elsewhere, a size is its position among these.
pub data Grade { name: Text, blocks: List<Block> }

// `wordings` has the line's new text for each size, or none for a size that isn't affected.
pub data Correction { place: Place, wordings: List<Wording?>, reason: Text, posted_at: Moment }

// Every grade has the same blocks and lines, and differs only in their numbers.
pub data Sheet { grades: List<Grade>, corrections: List<Correction> = [] }
  where 1 <= grades.size <= max_sizes

pub fn Sheet.sizes(self) -> List<Int> { List.filled_by(@grades.size, size => size) }
pub fn Sheet.size_names(self) -> List<Text> { @grades.map(grade => grade.name) }

pub fn Sheet.line_name(self, place: Place) -> Text {
  "{@grades[0].blocks[place.block].name}, line {place.line + 1}"
}

pub fn Correction.for_size(self, size: Int) -> Fix? {
  some(some(wording)) = @wordings.get(size) else return none
  Fix { place: @place, wording, reason: @reason, posted_at: @posted_at }
}

pub fn Sheet.guide(self, size: Int) -> Guide {
  fixes = @corrections.filter_map(correction => correction.for_size(size))
  Guide { blocks: @grades[size].blocks, fixes }
}

pub fn Sheet.wordings(self, place: Place) -> List<Wording?> {
  @sizes().map(size => @wording(size, place))
}

// How a line reads now, or none if this size never knits it.
pub fn Sheet.wording(self, size: Int, place: Place) -> Wording? {
  @wording_after(@corrections.size, size, place)
}

// The same, when only `count` corrections had been posted.
pub fn Sheet.wording_after(self, count: Size, size: Int, place: Place) -> Wording? {
  block = try (try @grades.get(size)).blocks.get(place.block)
  published = try block.lines.get(place.line)
  if block.repeats == 0 { return none }

  for correction in reverse @corrections.first_items(count) {
    if correction.place == place and correction.for_size(size) is some(fix) { return fix.wording }
  }

  published
}

// Posts a correction to just those of its sizes whose line it would change. Returns false if there
// are none.
pub fn Sheet.correct(edit self, proposed: Correction) -> Bool {
  claim @grades == old @grades and @corrections.starts_with(old @corrections)

  // Nobody is bothered by a correction that has no text for their size.
  claim every size in 0..@grades.size {
    if proposed.wordings.get(size) is not some(some(_)) { @guide(size) == (old self).guide(size) }
  }

  // A size gets the correction if it's meant for that size and changes one of its lines. Any other
  // size's guide is just as it was.
  claim every size in 0..@grades.size {
    if proposed.for_size(size) is some(fix) and (old self).is_changed_by(proposed, size) {
      @guide(size).fixes == (old self).guide(size).fixes + [fix]
    } else {
      @guide(size) == (old self).guide(size)
    }
  }

  wordings = List.filled_by(@grades.size, size => {
    if @is_changed_by(proposed, size) { proposed.wordings[size] } else { none }
  })

  if wordings.all(wording => wording is none) { return false }

  @corrections.push(Correction { ..proposed, wordings })
  true
}

pub fn Sheet.is_changed_by(self, proposed: Correction, size: Int) -> Bool {
  proposed.for_size(size) is some(fix)
    and @wording(size, fix.place) is some(current)
    and fix.wording != current
}
