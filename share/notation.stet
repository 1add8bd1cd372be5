// Reads a pattern as its designer types it. A heading begins a block, and any other line is a row:
//
//     # Brim [4 (5, 6) times]
//     *K2, p2* to end. [96 (108, 120) sts]
//     Decrease evenly. [-8 (9, 10) sts]
//
// The editor's preview and the server both use this, so what she sees is what's published.
import unicode
import ./count { read_count }
import ./grading { Mistake }
import ./guide { Block, Guide, Instruction, Place, Repeats, Wording }
import ./near_miss
import ./sheet { Grade, max_rows, max_sizes, Sheet }
import ./totals

// `line` counts from 1, and is none if the mistake isn't in any one line.
pub data Unreadable { line: Size? = none, message: Text }

pub fn Unreadable.sentence(self) -> Text {
  if @line is some(line) { "Line {line}: {@message}" } else { @message }
}

pub fn read(sizes: Str, lines: Str) -> Sheet {
  var grades = read_sizes(sizes).map(name => Grade { name, blocks: [] })
  var line_numbers = Map<Place, Size>()
  for index, line in lines.lines() {
    added = add_line(edit grades, tidy(line)) catch mistake {
      fail Unreadable { line: index + 1, message: mistake.message }
    }

    if added is some(place) { line_numbers[place] = index + 1 }
  }

  for grade in grades { check_rows(grade) }
  sheet = Sheet { grades }
  if totals.first_overrun(sheet) is some(overrun) {
    fail Unreadable { line: line_numbers[overrun.place], message: overrun.sentence(sheet) }
  }

  sheet
}

// Text that's pasted from a PDF has odd kinds of space, and a change of spacing isn't a correction.
pub fn tidy(text: Str) -> Text { unicode.words(text).join(" ") }

fn read_sizes(text: Str) -> List<Text> {
  names = text.split(',').list().map(name => tidy(name)).filter(name => not name.is_empty())
  if not 1 <= names.size <= max_sizes {
    fail Unreadable { message: "List from 1 to {max_sizes} sizes, with commas between them." }
  }

  if names.any(name => name.char_count() > 24) {
    fail Unreadable { message: "Keep each size's name to 24 characters." }
  }

  if Set.of(names.map(name => unicode.name_key(name))).size < names.size {
    fail Unreadable { message: "Two sizes have the same name." }
  }

  names
}

// Returns where the line went, or none if it isn't a row.
fn add_line(edit grades: List<Grade>, line: Str) -> Place? {
  if line.is_empty() { return none }
  if line.strip_prefix("#") is some(heading) {
    add_block(edit grades, heading)
    return none
  }

  (text, stitches) = cut_stitch_count(line)
    else fail Mistake { message: "End the row with its stitch count, as in [96 sts]." }
  if grades[0].blocks.is_empty() { add_block(edit grades, "Start") }
  wordings = read_wordings(
    text,
    stitches,
    it => grading.read(it, grades.size),
    it => grading.read(it, grades.size),
  )
  for size, wording in take wordings {
    edit blocks = grades[size].blocks
    blocks[blocks.size - 1].lines.push(wording)
  }

  block = grades[0].blocks.size - 1
  Place { block, line: grades[0].blocks[block].lines.size - 1 }
}

fn add_block(edit grades: List<Grade>, heading: Str) {
  (name, times) = cut_brackets(heading, ["times", "time"]) else (heading.trim(), "1")
  if name.has('[') or name.has(']') {
    fail Mistake { message: "End the heading with its repeats, as in [4 times]." }
  }

  if not 1 <= name.char_count() <= 60 {
    fail Mistake { message: "Give the block a name of up to 60 characters." }
  }

  near_miss.check_block_name(name)
  for size, count in grading.read(times, grades.size) {
    repeats = Repeats.of(count.parse_digits(10) else -1)
      else fail Mistake { message: "A block is worked from 0 to 999 times, as in [4 times]." }
    grades[size].blocks.push(Block { name, repeats, lines: [] })
  }
}

pub fn cut_stitch_count(line: Str) -> (Text, Text)? {
  cut_brackets(line, ["stitches", "stitch", "sts", "st"])
}

// Cuts "Knit. [40 sts]" into "Knit." and "40".
fn cut_brackets(line: Str, units: [Str]) -> (Text, Text)? {
  (text, inside) = (try line.strip_suffix("]")).cut_last('[')
  (numbers, unit) = (try inside).trim().cut_last(' ')
  if not units.has((try unit).lower_ascii()) { return none }
  (text.trim(), numbers)
}

// Reads a row of a draft or a correction, and refuses any near miss in it. The two functions pick
// each size's numbers out of the instruction and out of the count, for the same sizes.
pub fn read_wordings(
  text: Str,
  stitches: Str,
  grade_text: fn(Str) -> List<Text> fails Mistake,
  grade_stitches: fn(Str) -> List<Text> fails Mistake,
) -> List<Wording> {
  near_miss.check_lists(text)
  (texts, counts) = (grade_text(text), grade_stitches(stitches))
  List.filled_by(texts.size, at => {
    instruction = Instruction.of(texts[at])
      else fail Mistake { message: "Write an instruction of up to 400 characters." }
    near_miss.check_instruction(instruction)
    Wording { text: instruction, count: read_count(counts[at]) }
  })
}

fn check_rows(grade: Grade) {
  if grade.blocks.first_where(block => block.lines.is_empty()) is some(block) {
    fail Unreadable { message: "There are no rows under “{block.name}”." }
  }

  rows = Guide { blocks: grade.blocks }.row_count()
  if rows == 0 {
    fail Unreadable { message: "Size {grade.name} has no rows yet." }
  }

  if rows > max_rows {
    fail Unreadable { message: "Size {grade.name} has more than {max_rows.with_commas()} rows." }
  }
}
