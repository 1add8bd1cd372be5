// A plain model of a pattern and its knitters, which calls none of the code that it checks. It has
// no list of corrections. It writes each one over a new printing of the rows, and a knitter
// remembers the text of each row.
import ./board { Standing }
import ./count { Count, write_counts }
import ./details { Manuscript }
import ./guide { Fix, Place, Wording }
import ./notation
import ./proposal { Proposal }
import ./samples { correction, cuff, fix, manuscript_of, says }
import ./sheet { Correction, no_change }
import ./totals
import ./work { Knitted, Work }

// With so few texts, a line is often corrected back to one that it had before.
// Each size's count is one more than the last's, so two passes of `fewer` or `flared` may take
// just some sizes outside the limits.
pub table Stitch | text: Str | sign: Str | count: Int {
  knit           | "Knit"    | ""        | 40
  purl           | "Purl"    | ""        | 40
  slip           | "Slip"    | ""        | 40
  wider          | "Knit"    | ""        | 44
  more           | "Knit"    | "+"       | 0
  fewer          | "Knit"    | "-"       | 20
  flared         | "Knit"    | "+"       | 4_979
}

// Each number is taken modulo the number of choices.
pub type Pick = u8

pub data DrawnBlock { repeats: [Pick; 3], lines: List<Stitch> } where 1 <= lines.size <= 2
pub data DrawnPattern { sizes: Pick, blocks: List<DrawnBlock> } where 1 <= blocks.size <= 3

pub type Event =
  | correct(line: Pick, ticked: Pick, stitch: Stitch, is_rewording: Bool)
  | move(size: Pick, rows_done: Pick, printings_ago: Pick)
  | choose(size: Pick, card: Pick, is_left_in: Bool)

pub fn DrawnPattern.size_count(self) -> Int { 3 - @sizes % 3 }

// Every size knits the last block, since a size with no rows can't be published.
fn DrawnPattern.repeats(self, block: Int, size: Int) -> Int {
  @blocks[block].repeats[size] % 3 + (if block == @blocks.size - 1 { 1 } else { 0 })
}

fn DrawnPattern.graded(self, number: fn(Int) -> Int) -> Text {
  others = List.filled_by(@size_count() - 1, i => "{number(i + 1)}")
  if others.is_empty() { "{number(0)}" } else { "{number(0)} ({others.join(", ")})" }
}

pub fn DrawnPattern.proposal(
  self,
  ticked: Pick,
  stitch: Stitch,
  is_rewording: Bool = false,
) -> Proposal {
  ticks: List<List<Int>> = [[0, 1, 2], [0], [1], [2], [0, 1], [0, 2], [1, 2]]
  Proposal {
    sizes: ticks[ticked % 7].map(size => size % @size_count()),
    text: "{stitch.text} {@graded(size => size + 1)}",
    stitches: "{stitch.sign}{@graded(size => stitch.count + size)}",
    is_rewording,
  }
}

pub fn DrawnPattern.typed_sizes(self) -> Text { ["S", "M", "L"][..@size_count()].join(", ") }

pub fn DrawnPattern.typed_lines(self) -> Text {
  var typed = ""
  for index, block in @blocks {
    typed += "# Block [{@graded(size => @repeats(index, size))} times]\n"
    for stitch in block.lines {
      line = @proposal(0, stitch)
      typed += "{line.text} [{line.stitches} sts]\n"
    }
  }

  typed
}

pub fn DrawnPattern.manuscript(self) -> Manuscript {
  manuscript_of("Swatch", @typed_lines(), sizes: @typed_sizes())
}

// If the model would refuse the pattern, this makes its changes small, so that it can be knitted.
pub fn DrawnPattern.within_limits(self) -> DrawnPattern {
  if refusal(@knitters()) is none { return self }
  blocks = @blocks.map(block => DrawnBlock {
    ..block,
    lines: block.lines.map(stitch => if stitch.sign == "" { stitch } else { :more }),
  })

  DrawnPattern { ..self, blocks }
}

pub fn DrawnPattern.knitters(self) -> List<Knitter> {
  List.filled_by(@size_count(), size => Knitter(self, size))
}

fn DrawnPattern.places(self) -> List<Place> {
  var places = List<Place>()
  for block, drawn in @blocks {
    for line in 0..drawn.lines.size { places.push(Place { block, line }) }
  }

  places
}

pub fn DrawnPattern.place(self, line: Pick) -> Place { @places()[Int(line) % @places().size] }

// ## The model

fn printed(stitch: Stitch, size: Int) -> Text {
  "{stitch.text} {size + 1}/{stitch.sign}{stitch.count + size}"
}

// Counts back from the last of these rows, as far as a total.
fn stitches_after(rows: [Text]) -> Int {
  last = rows.last() else return 0
  count = last.cut('/').1 else panic("a row has a count")
  number = count.to_int() else panic("a count is a number")
  if count[0].is_digit() { number } else { stitches_after(rows[..rows.size - 1]) + number }
}

// The words that name the first size and row with a total outside the limits.
fn refusal(knitters: [Knitter]) -> Text? {
  for knitter in knitters {
    for i, total in knitter.totals() {
      if total < 0 or total > 9_999 {
        return "In size {["S", "M", "L"][knitter.size]}, row {i + 1} "
      }
    }
  }

  none
}

pub fn refusal_of(
  take knitters: List<Knitter>,
  sizes: [Int],
  place: Place,
  stitch: Stitch,
  is_rewording: Bool = false,
) -> Text? {
  for size, knitter in knitters {
    row = knitter.places.find(place) else continue
    is_recounted = knitter.page()[row].cut('/').1 != printed(stitch, size).cut('/').1
    if is_rewording and sizes.has(size) and is_recounted {
      return "size {["S", "M", "L"][size]}, so it isn't only a rewording"
    }
  }

  for size in sizes { _ = knitters[size].correct(place, stitch, is_rewording) }
  refusal(knitters)
}

// `accepted` is how the row's line read when the knitter chose to leave it in.
pub data Done { text: Text, accepted: Text = "" }

pub data Link { place: Place, ends: List<Text> }

// The links that lead from one of a line's instructions to another, if any do.
fn chain(links: [Link], place: Place, from: Str, to: Str) -> List<Link>? {
  if from == to { return some([]) }
  for link in links {
    at = link.ends.find_where(end => link.place == place and end == from) else continue
    rest = chain(links.filter(other => other != link), place, link.ends[1 - at], to) else continue
    return rest + [link]
  }

  none
}

// Here and below, a text is an instruction and a count, as `printed` gives them.
fn follow(edit links: List<Link>, place: Place, was: Str, now: Str, is_rewording: Bool) {
  ((from, old_count), (to, new_count)) = (was.cut('/'), now.cut('/'))
  match chain(links, place, from, to) {
    none => if is_rewording { links.push(Link { place, ends: [from, to] }) }
    some(between) => if not is_rewording and old_count == new_count {
      links.retain(link => not between.has(link))
    }
  }
}

fn knit_the_same(links: [Link], place: Place, a: Str, b: Str) -> Bool {
  a.cut('/').1 == b.cut('/').1 and chain(links, place, a.cut('/').0, b.cut('/').0) is not none
}

pub data Knitter {
  size: Int,
  places: List<Place>,
  printings: List<List<Text>>,
  fabric: List<Done> = [],
  reached_in: Int = 0,  // The newest printing when they came to the row in hand.
  links: List<Link> = [],
  just_reworded: Map<Place, Bool> = Map(),
}

pub data Card {
  place: Place,
  text: Text,
  standing: Standing,
  rows: List<Int>,
  to_undo: Int,
  next_row: Int?,
  was: Text,
  is_rewording: Bool,
}

// `in_hand` has the pattern's total for the row in hand, and then the knitter's own.
pub data Screen {
  page: List<Text>,
  totals: List<Int>,
  in_hand: (Int, Int)?,
  to_undo: Int,
  cards: List<Card>,
}

pub fn Knitter.new(pattern: DrawnPattern, size: Int) -> Knitter {
  var places = List<Place>(), page = List<Text>()
  for block, drawn in pattern.blocks {
    for _ in 0..pattern.repeats(block, size) {
      for line, stitch in drawn.lines {
        places.push(Place { block, line })
        page.push(printed(stitch, size))
      }
    }
  }

  Knitter { size, places, printings: [page] }
}

pub fn Knitter.page(self) -> List<Text> { @printings[@printings.size - 1] }

fn Knitter.totals(self) -> List<Int> {
  page = @page()
  List.filled_by(page.size, i => stitches_after(page[..i + 1]))
}

pub fn Knitter.in_hand(self) -> (Int, Int)? {
  todays = try @page().get(@fabric.size)
  (@totals()[@fabric.size], stitches_after(@fabric.map(row => row.text) + [todays]))
}

// Returns whether that changed anything for this size.
pub fn Knitter.correct(
  edit self,
  place: Place,
  stitch: Stitch,
  is_rewording: Bool = false,
) -> Bool {
  var page = @page()
  for i, other in @places {
    if other == place { page[i] = printed(stitch, @size) }
  }

  if page == @page() { return false }
  row = @places.find(place) else panic("a row has changed")
  (was, now) = (@page()[row], page[row])
  @printings.push(page)
  @just_reworded[place] = is_rewording
  follow(edit @links, place, was, now, is_rewording)
  true
}

pub fn Knitter.is_same(self, row: Int, a: Text, b: Text) -> Bool {
  knit_the_same(@links, @places[row], a, b)
}

pub fn Knitter.is_spoilt(self, row: Int) -> Bool {
  not @is_same(row, @fabric[row].text, @page()[row])
}

// Returns the row and the printing that were picked.
pub fn Knitter.move(edit self, row: Pick, printings_ago: Pick) -> (Int, Int) {
  rows_done = @places.size - Int(row) % (@places.size + 1)
  printing = @printings.size - 1 - Int(printings_ago) % @printings.size
  @move_to(rows_done, @printings[printing])
  (rows_done, printing)
}

pub fn Knitter.move_to(edit self, rows_done: Int, take page: List<Text>) {
  if rows_done != @fabric.size { @reached_in = @printings.size - 1 }
  @fabric.truncate(rows_done)
  while @fabric.size < rows_done { @fabric.push(Done { text: page[@fabric.size] }) }
}

pub fn Knitter.choose(edit self, place: Place, is_left_in: Bool) {
  page = @page()
  for i in 0..@fabric.size {
    if @places[i] == place and @is_spoilt(i) {
      @fabric[i].accepted = if is_left_in { page[i] } else { "" }
    }
  }
}

pub fn Knitter.expected(self, pattern: DrawnPattern) -> Screen {
  cards = pattern.places().filter_map(place => @card(place))
  to_undo = cards.filter(card => card.standing is :to_undo).map(card => card.to_undo).max() else 0
  Screen { page: @page(), totals: @totals(), in_hand: @in_hand(), to_undo, cards }
}

// Returns none if this line has never read differently in this size.
fn Knitter.card(self, place: Place) -> Card? {
  rows = List.filled_by(@places.size, i => i).filter(i => @places[i] == place)
  row = try rows.first()
  text = @page()[row]
  was = (try @printings.last_where(page => page[row] != text))[row]
  next_row = rows.first_where(i => i >= @fabric.size)
  standing = if next_row is none { Standing.knitted_right } else { :ahead }
  card = Card {
    place,
    text,
    standing,
    rows,
    to_undo: 0,
    next_row,
    was,
    is_rewording: @just_reworded[place],
  }

  differing = rows.filter(i => i < @fabric.size and @is_spoilt(i))
  wrong = differing.filter(i => not @is_same(i, @fabric[i].accepted, text))
  first = (wrong + differing).first() else return card
  Card {
    ..card,
    standing: if wrong.is_empty() { :left_in } else { :to_undo },
    to_undo: @fabric.size - first,
    was: @fabric[first].text,
    is_rewording: false,
  }
}

// ## The real code

fn as_printed(wording: Wording) -> Text { "{wording.text}/{write_counts([wording.count])}" }

pub fn screen_of(work: Work) -> Screen {
  Screen {
    page: List.filled_by(work.rows.size, i => as_printed(work.wording(i))),
    totals: totals.of_rows(work.rows, work.fixes),
    in_hand: if work.rows_done() < work.rows.size {
      (work.total(), work.own_total())
    } else {
      none
    },
    to_undo: work.rows_to_undo(),
    cards: board.notices(work).map(notice => Card {
      place: notice.fix.place,
      text: as_printed(notice.fix.wording),
      standing: notice.standing,
      rows: notice.rows,
      to_undo: notice.rows_to_undo,
      next_row: notice.next_row,
      was: as_printed(notice.was),
      is_rewording: notice.is_rewording(),
    }),
  }
}

test "a draft is refused just if the model's totals leave the limits" (pattern: DrawnPattern) {
  (sizes, lines) = (pattern.typed_sizes(), pattern.typed_lines())
  if refusal(pattern.knitters()) is some(words) {
    expect notation.read(sizes, lines) fails e and e.message.starts_with(words)
  } else {
    expect notation.read(sizes, lines) succeeds
  }
}

test "each size's board matches the model's" (drawn: DrawnPattern, events: List<Event>) {
  pattern = drawn.within_limits()
  var sheet = notation.read(pattern.typed_sizes(), pattern.typed_lines())
  var knitters = pattern.knitters()
  var saved = List.filled(knitters.size, List<Knitted>())
  for event in events {
    match event {
      :correct(line, ticked, stitch, is_rewording) => {
        (place, proposal) = (pattern.place(line), pattern.proposal(ticked, stitch, is_rewording))
        if refusal_of(knitters, proposal.sizes, place, stitch, is_rewording) is some(words) {
          expect proposal.post_to(sheet, place, Moment.epoch()) fails e
            and e.message.contains(words)
          continue
        }

        told = proposal.sizes.map(size => knitters[size].correct(place, stitch, is_rewording))
        if told.has(true) {
          sheet = proposal.post_to(sheet, place, Moment.epoch())
        } else {
          expect proposal.post_to(sheet, place, Moment.epoch()) fails e and e == no_change
        }
      }
      :move(pick, row, printings_ago) => {
        size = Int(pick) % knitters.size
        (rows_done, edition) = knitters[size].move(row, printings_ago)
        var work = Work(sheet.guide(size), saved[size])
        work.move_to(rows_done, edition)
        saved[size] = work.knitted
      }
      :choose(pick, card, is_left_in) => {
        size = Int(pick) % knitters.size
        var work = Work(sheet.guide(size), saved[size])
        notices = board.notices(work)
        if notices.is_empty() { continue }
        notice = notices[Int(card) % notices.size]
        knitters[size].choose(notice.fix.place, is_left_in)
        work.set_left_in(notice.fix_index, is_left_in)
        saved[size] = work.knitted
      }
    }

    for size, knitter in knitters {
      expect screen_of(Work(sheet.guide(size), saved[size])) == knitter.expected(pattern)
    }
  }
}

// Few drawn events fall on one line, so this gives one a long history, and tries every printing.
test "the same printings are right as in the model, however a line is reworded and corrected" (
  history: List<(Pick, Bool)>,
) {
  pattern = DrawnPattern { sizes: 2, blocks: [DrawnBlock { repeats: [0, 0, 0], lines: [:knit] }] }
  var sheet = notation.read(pattern.typed_sizes(), pattern.typed_lines())
  var knitter = Knitter(pattern, 0)
  for (pick, is_rewording) in history.first_items(20) {
    (place, stitch) = (pattern.place(0), [Stitch.knit, :purl, :slip][pick % 3])
    wordings = pattern.proposal(0, stitch).wordings(1)

    // It may change nothing.
    sheet.correct(Correction { ..correction(place, wordings), is_rewording }) catch _ {}
    _ = knitter.correct(place, stitch, is_rewording)
    for edition, page in knitter.printings {
      knitter.fabric = [Done { text: page[0] }]
      expect screen_of(Work(sheet.guide(0), [Knitted { edition }])) == knitter.expected(pattern)
    }
  }
}

type Edit = reword(Pick) | correct(Pick) | recount | correct_both(Pick)
type Edits = List<Edit> where 10 <= it.size <= 40

// This has enough instructions for long chains with side branches, and a count that comes and goes.
test "the same texts are alike as in the model, however the links and the count change" (
  edits: Edits,
) {
  var guide = cuff(), links = List<Link>()
  var texts: List<Wording> = [says("Cast on")]
  place = Place { block: 0, line: 0 }
  for change in edits {
    was = copy texts[texts.size - 1]
    other_count = if was.count == :total(40) { Count.total(44) } else { :total(40) }
    now = match change {
      :reword(pick) | :correct(pick) => Wording { ..was, text: "Chart {pick % 7}" }
      :recount => Wording { ..was, count: other_count }
      :correct_both(pick) => Wording { text: "Chart {pick % 7}", count: other_count }
    }

    guide.fixes.push(Fix { ..fix(0, 0, now), is_rewording: change is :reword(_) })
    follow(edit links, place, as_printed(was), as_printed(now), change is :reword(_))
    texts.push(now)
    work = Work(guide, [])
    for text in texts {
      expect work.are_alike(place, text, now)
        == knit_the_same(links, place, as_printed(text), as_printed(now))
    }
  }
}
