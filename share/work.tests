import ./samples { cuff, fix, gains, knitted_to, says }

test "the count goes back to the first pass, and includes that row" {
  (rows_done, to_undo) = each((0, 0), (2, 0), (3, 1), (4, 2), (7, 5), (8, 6))
  var work = knitted_to(rows_done)
  work.fixes.push(fix(1, 1, says("Purl tbl")))
  expect work.rows_to_undo() == to_undo
}

test "a corrected stitch count is a correction too" {
  var work = knitted_to(4)
  work.fixes.push(fix(0, 0, says("Cast on", stitches: 44)))
  expect work.rows_to_undo() == 4
}

test "of two corrections, the one to the earlier row decides" {
  var work = knitted_to(8)
  work.fixes = [fix(3, 0, says("Graft")), fix(1, 0, says("Rib"))]
  expect work.rows_to_undo() == 7
}

test "rows that were knitted after a correction are right" {
  var work = knitted_to(1)
  work.fixes.push(fix(1, 0, says("Rib")))
  work.move_to(8, 1)
  expect work.rows_to_undo() == 0
}

test "undoing only part of the way leaves the first pass wrong" {
  var work = knitted_to(6)
  work.fixes.push(fix(1, 0, says("Rib")))
  work.move_to(3, 1)
  work.move_to(7, 1)
  expect work.rows_to_undo() == 6
}

test "when a line is corrected back, only the rows knitted in between are wrong" {
  var work = knitted_to(3)
  work.fixes.push(fix(1, 0, says("Rib")))
  work.move_to(7, 1)
  work.fixes.push(fix(1, 0, says("Knit")))
  expect work.rows_to_undo() == 4
}

type Small = Int where 0 <= it <= 8
type Stitch = knit | purl | rib
type Event = move(Small) | correct(row: Small, stitch: Stitch)

// The model has no editions. It writes each correction over a copy of the rows, and keeps the text
// of each row that's knitted.
test "the count matches a knitter who remembers every row's text" (events: List<Event>) {
  lines = [0, 1, 2, 1, 2, 1, 2, 3]
  var page: List<Text> = ["Cast on", "Knit", "Purl", "Knit", "Purl", "Knit", "Purl", "Cast off"]
  var fabric = List<Text>(), work = knitted_to(0)
  for event in events {
    match event {
      :move(rows_done) => {
        fabric.truncate(rows_done)
        while fabric.size < rows_done { fabric.push(page[fabric.size]) }
        work.move_to(rows_done, work.latest_edition())
      }
      :correct(row, stitch) => {
        text = ["Knit", "Purl", "Rib"][Int(stitch)]
        for i in 0..8 {
          if lines[i] == lines[row % 8] { page[i] = text }
        }

        place = work.rows[row % 8].place
        work.fixes.push(fix(place.block, place.line, says(text)))
      }
    }

    expect work.rows_to_undo() == fabric.size - fabric.common_prefix(page).size
  }
}

test "a knitter's own total isn't held to the limits on the way" {
  var work = Work(Guide { ..cuff(), fixes: [fix(0, 0, says("Cast on", stitches: 200))] }, [])
  work.move_to(1, 0)
  work.fixes += [fix(1, 0, gains(-50)), fix(1, 1, gains(30))]
  expect (work.total(), work.own_total()) == (150, -10)
  work.move_to(2, 3)
  expect (work.total(), work.own_total()) == (180, 20)
}
