// A pattern's lines in all of its sizes, and the corrections that have been posted to them.
//
// What a correction does to a knitter's rows is proved in sheet_proofs.stet.
import ./grading { Mistake }
import ./guide { Block, Fix, Guide, Place, Row, Wording }

part sheet_proofs

pub const max_sizes = 12
pub const max_rows = 5_000
pub const max_corrections = 500

// One size of a pattern, as it was published. Elsewhere, a size is its position among these.
pub data Grade { name: Text, blocks: List<Block> }

// `wordings` has the line's new text for each size, or none for a size that isn't affected.
pub data Correction {
  place: Place,
  wordings: List<Wording?>,
  reason: Text,
  posted_at: Moment,
  is_rewording: Bool = false,  // Its designer says that the knitting is the same.
}

// Every grade has the same blocks and lines, and differs only in their numbers.
pub data Sheet { grades: List<Grade>, corrections: List<Correction> = [] }
  where 1 <= grades.size <= max_sizes

pub fn Sheet.sizes(self) -> List<Int> { List.filled_by(@grades.size, size => size) }
pub fn Sheet.size_names(self) -> List<Text> { @grades.map(grade => grade.name) }

pub fn Sheet.line_name(self, place: Place) -> Text {
  "{@grades[0].blocks[place.block].name}, line {place.line + 1}"
}

pub fn Correction.for_size(self, size: Int) -> Fix? {
  claim (result is not none) == @is_for(size)
  claim if result is some(fix) { @reads_as(fix, size) }

  some(some(wording)) = @wordings.get(size) else return none
  Fix {
    place: @place,
    wording,
    reason: @reason,
    posted_at: @posted_at,
    is_rewording: @is_rewording,
  }
}

spec fn Correction.is_for(self, size: Int) -> Bool {
  0 <= size < @wordings.size and @wordings[size] is not none
}

spec fn Correction.reads_as(self, fix: Fix, size: Int) -> Bool {
  @is_for(size)
    and @wordings[size] == fix.wording
    and (fix.place, fix.reason, fix.posted_at) == (@place, @reason, @posted_at)
    and fix.is_rewording == @is_rewording
}

spec fn only_for(size: Int, corrections: [Correction]) -> [Correction] {
  corrections.filter(correction => correction.is_for(size))
}

// `fixes` has every correction for this size, once and in the order of posting, and no other.
pub spec fn are_fixes_for(size: Int, corrections: [Correction], fixes: [Fix]) -> Bool {
  own = only_for(size, corrections)
  fixes.size == own.size and every i, correction in own { correction.reads_as(fixes[i], size) }
}

pub fn Sheet.guide(self, size: Int) -> Guide {
  require 0 <= size < @grades.size

  claim result.blocks == @grades[size].blocks
  claim are_fixes_for(size, @corrections, result.fixes)

  fixes = @corrections.filter_map(correction => correction.for_size(size))
  Guide { blocks: @grades[size].blocks, fixes }
}

pub fn Sheet.wordings(self, place: Place) -> List<Wording?> {
  @sizes().map(size => @wording(size, place))
}

// The sizes that don't skip this line's block.
pub fn Sheet.sizes_knitting(self, place: Place) -> List<Int> {
  @sizes().filter(size => @grades[size].blocks[place.block].repeats > 0)
}

// A line in any size, when `count` corrections had been posted. A size that skips the block gets no
// corrections, so it's still as published.
pub fn Sheet.as_written(self, count: Size, size: Int, place: Place) -> Wording {
  @wording_after(count, size, place) else @grades[size].blocks[place.block].lines[place.line]
}

// How a line reads now, or none if this size never knits it.
pub fn Sheet.wording(self, size: Int, place: Place) -> Wording? {
  @wording_after(@corrections.size, size, place)
}

// The same, when only `count` corrections had been posted.
pub fn Sheet.wording_after(self, count: Size, size: Int, place: Place) -> Wording? {
  claim (result is not none) == @knits(size, place)

  // The last correction to this line in this size decides, if there is one.
  claim every i in 0..min(count, @corrections.size) {
    if @knits(size, place)
        and @corrections[i].touches(size, place)
        and @is_untouched(size, place, i + 1, count) {
      result == @corrections[i].wordings[size]
    }
  }

  claim if @knits(size, place) and @is_untouched(size, place, 0, count) {
    result == @grades[size].blocks[place.block].lines[place.line]
  }

  block = try (try @grades.get(size)).blocks.get(place.block)
  published = try block.lines.get(place.line)
  if block.repeats == 0 { return none }

  for correction in reverse @corrections.first_items(count) {
    if correction.place == place and correction.for_size(size) is some(fix) { return fix.wording }
  }

  published
}

pub spec fn Sheet.knits(self, size: Int, place: Place) -> Bool {
  0 <= size < @grades.size
    and @grades[size].blocks.get(place.block) is some(block)
    and block.repeats > 0
    and 0 <= place.line < block.lines.size
}

spec fn Correction.touches(self, size: Int, place: Place) -> Bool {
  @place == place and @is_for(size)
}

spec fn Sheet.is_untouched(self, size: Int, place: Place, from: Int, count: Int) -> Bool {
  every i, correction in @corrections {
    if from <= i < count { not correction.touches(size, place) }
  }
}

pub const no_change = Mistake {
  message: "That wouldn't change the line in any size that you've ticked.",
}

// Adds a correction for just those of its sizes whose line it would change, and fails with
// `no_change` if there are none. The app reaches this by `Proposal.post_to`, which has every check.
pub fn Sheet.correct(edit self, proposed: Correction) {
  claim @grades == old @grades and @corrections.starts_with(old @corrections)
  claim succeeds == any size in 0..@grades.size { (old self).is_changed_by(proposed, size) }
  claim @corrections.size == old @corrections.size + (if succeeds { 1 } else { 0 })
  claim if succeeds { @changed_its_sizes(old @corrections.size) }
  claim if succeeds {
    @corrections[old @corrections.size].is_rewording == proposed.is_rewording
  }

  claim if succeeds and proposed.is_rewording and not (old self).is_recounted_by(proposed) {
    @kept_its_counts(old @corrections.size)
  }

  // Nobody is bothered by a correction that has no text for their size.
  claim every size in 0..@grades.size {
    if proposed.wordings.get(size) is not some(some(_)) { @guide(size) == (old self).guide(size) }
  }

  // Every size that it's meant for ends up with its text, if that size knits the line.
  claim every size in 0..@grades.size {
    if proposed.is_for(size) and @knits(size, proposed.place) {
      @wording(size, proposed.place) == proposed.wordings[size]
    }
  }

  // A size gets the correction if it's meant for that size and changes one of its lines. Any other
  // size's guide is just as it was.
  claim every size in 0..@grades.size {
    if proposed.for_size(size) is some(fix) and (old self).is_changed_by(proposed, size) {
      @guide(size).fixes == (old self).guide(size).fixes + [fix]
    } else {
      @guide(size) == (old self).guide(size)
    }
  }

  wordings = List.filled_by(@grades.size, size => {
    if @is_changed_by(proposed, size) { proposed.wordings[size] } else { none }
  })

  if wordings.all(wording => wording is none) { fail no_change }

  @corrections.push(Correction { ..proposed, wordings })
  prove every size in 0..@grades.size {
    @wording_after(old @corrections.size, size, proposed.place)
      == (old self).wording(size, proposed.place)
  } by {
    history_is_kept(old self, self, old @corrections.size, size, proposed.place)
  }

  prove every size in 0..@grades.size {
    if not (old self).is_changed_by(proposed, size) {
      @wording(size, proposed.place) == (old self).wording(size, proposed.place)
    }
  } by {
    history_is_kept(old self, self, @corrections.size, size, proposed.place)
  }
}

pub fn Sheet.is_changed_by(self, proposed: Correction, size: Int) -> Bool {
  claim result
    == (proposed.is_for(size)
      and @knits(size, proposed.place)
      and @wording(size, proposed.place) != proposed.wordings[size])

  proposed.for_size(size) is some(fix)
    and @wording(size, fix.place) is some(current)
    and fix.wording != current
}

// Whether a correction that has been posted changed a line in each size that got it.
pub fn Sheet.changed_its_sizes(self, index: Size) -> Bool {
  posted = @corrections[index]
  every size, wording in posted.wordings {
    wording is none or (@wording_after(index, size, posted.place) is some(was) and wording != was)
  }
}

// Refuses a correction that's marked as a rewording, but changes a written count.
pub fn Sheet.check_rewording(self, proposed: Correction) {
  claim fails == (proposed.is_rewording and @is_recounted_by(proposed))

  if not proposed.is_rewording { return }
  for size, grade in @grades {
    if proposed.for_size(size) is some(fix)
        and @wording(size, fix.place) is some(current)
        and fix.wording.count != current.count {
      fail Mistake {
        message: "That changes the stitch count in size {grade.name}, so it isn't only a rewording. Post it as an ordinary correction.",
      }
    }
  }
}

spec fn Sheet.is_recounted_by(self, proposed: Correction) -> Bool {
  any size in 0..@grades.size {
    proposed.is_for(size)
      and @knits(size, proposed.place)
      and @wording(size, proposed.place)?.count != proposed.wordings[size]?.count
  }
}

// Whether a correction that has been posted left the written count alone in each size that got it.
pub fn Sheet.kept_its_counts(self, index: Size) -> Bool {
  posted = @corrections[index]
  every size, wording in posted.wordings {
    wording is none or wording?.count == @wording_after(index, size, posted.place)?.count
  }
}
