import ./samples { fix, knitted_to, says }

fn standings(work: Work) -> List<(Standing, Int)> {
  notices(work).map(it => (it.standing, it.rows_to_undo))
}

test "each corrected line has its own count, in the order that they're knitted" {
  var work = knitted_to(5)
  work.fixes = [fix(3, 0, says("Graft")), fix(1, 1, says("Slip")), fix(1, 0, says("Rib"))]
  expect standings(work) == [(:to_undo, 4), (:to_undo, 3), (:ahead, 0)]
  expect notices(work).map(it => it.next_row else -1) == [5, 6, 7]
  expect notices(work)[0].rows == [1, 3, 5]
}

test "a correction is ahead until its last pass has been knitted" {
  var work = knitted_to(1)
  work.fixes.push(fix(1, 0, says("Rib")))
  work.move_to(5, 1)
  expect standings(work) == [(:ahead, 0)]
  work.move_to(6, 1)
  expect standings(work) == [(:knitted_right, 0)]
}

test "a line that's corrected twice has one notice, which compares with what was knitted" {
  (rows_done, was) = each((1, "Rib"), (2, "Knit"))
  var work = knitted_to(rows_done)
  work.fixes = [fix(1, 0, says("Rib")), fix(1, 0, says("Moss"))]
  expect notices(work).map(it => (it.was, it.fix.wording)) == [(says(was), says("Moss"))]
}

test "rows that are left in keep their count, until the line is corrected again" {
  var work = knitted_to(5)
  work.fixes = [fix(1, 0, says("Rib")), fix(1, 1, says("Slip"))]
  work.set_left_in(0, true)
  expect standings(work) == [(:left_in, 4), (:to_undo, 3)] and work.rows_to_undo() == 3
  if each(true, false) {
    work.fixes.push(fix(1, 0, says("Moss")))
  } else {
    work.set_left_in(0, false)
  }

  expect standings(work) == [(:to_undo, 4), (:to_undo, 3)] and work.rows_to_undo() == 4
}

test "leaving rows in doesn't excuse a later pass from the old text" {
  var work = knitted_to(3)
  work.fixes.push(fix(1, 0, says("Rib")))
  work.set_left_in(0, true)
  work.move_to(5, 0)
  expect standings(work) == [(:to_undo, 2)]
}

// Rows 2 and 4 were knitted as "Knit", and left in when that became "Rib". It's now "Moss".
fn asked_again() -> Work {
  var work = knitted_to(5)
  work.fixes.push(fix(1, 0, says("Rib")))
  work.set_left_in(0, true)
  work.fixes.push(fix(1, 0, says("Moss")))
  expect standings(work) == [(:to_undo, 4)]
  work
}

test "rows are left in once more if their line goes back to the text that was read" {
  var work = asked_again()
  work.fixes.push(fix(1, 0, says("Rib")))
  expect standings(work) == [(:left_in, 4)] and work.rows_to_undo() == 0
  work.set_left_in(2, false)
  expect standings(work) == [(:to_undo, 4)] and work.rows_to_undo() == 4
}

test "the same words with another stitch count aren't the text that was read" {
  var work = asked_again()
  work.fixes.push(fix(1, 0, says("Rib", stitches: 44)))
  expect standings(work) == [(:to_undo, 4)]
}

test "a row remembers only the last text that it was left in against" {
  var work = asked_again()
  work.set_left_in(1, true)
  work.fixes.push(fix(1, 0, says("Rib")))
  expect standings(work) == [(:to_undo, 4)]
}

test "a pass that was knitted before the line went back isn't left in with the others" {
  var work = asked_again()
  work.move_to(7, 2)
  work.fixes.push(fix(1, 0, says("Rib")))
  expect standings(work) == [(:to_undo, 2)] and work.rows_to_undo() == 2
}
