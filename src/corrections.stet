// Posting a correction. This touches nobody's project, since each knitter's board is worked out
// when they look at it.
import calls { Seen }
import server/backend { Tx }
import ../share/guide { Place, Wording }
import ../share/proposal { Proposal }
import ../share/sheet { max_corrections }
import ./access
import ./state { Pattern, State }

// A line as its designer saw it in each size, so that she can't undo a newer correction unawares.
pub data ShownLine { pattern_id: Text, place: Place, wordings: List<Wording?> }

export mutation post(edit db: State, edit tx: Tx, seen: Seen<ShownLine>, proposal: Proposal) {
  // Each ticked size that knits the line now reads as she typed it, and no other size is told.
  claim if succeeds {
    was = access.pattern(old db, seen.value.pattern_id).sheet
    now = access.pattern(db, seen.value.pattern_id).sheet
    every size, typed in proposal.wordings(was.grades.size) {
      if proposal.sizes.has(size) and was.knits(size, seen.value.place) {
        now.wording(size, seen.value.place) == typed
      } else {
        now.guide(size) == was.guide(size)
      }
    }
  }

  // It's saved as a rewording just if she ticked the box.
  claim if succeeds {
    access.pattern(db, seen.value.pattern_id).sheet.corrections.last()?.is_rewording
      == proposal.is_rewording
  }

  // It changes nothing else about the pattern, so a retired one stays retired.
  claim if succeeds {
    now = access.pattern(db, seen.value.pattern_id)
    now == Pattern { ..access.pattern(old db, seen.value.pattern_id), sheet: now.sheet }
  }

  (pattern_id, place) = (seen.value.pattern_id, seen.value.place)
  var pattern = access.pattern_to_change(db, tx, pattern_id)
  seen.check_unchanged(
    ShownLine { pattern_id, place, wordings: pattern.sheet.wordings(place) },
    message: "This line has been corrected since you opened it. Check it, and post again.",
  )

  // This is about the pattern and not what she typed, so the form doesn't warn of it.
  if pattern.sheet.corrections.size >= max_corrections {
    fail calls.invalid("This pattern has no room for more corrections. Publish it afresh.")
  }

  pattern.sheet = proposal.post_to(pattern.sheet, place, tx.now) catch mistake {
    fail calls.invalid(mistake.message)
  }

  db.patterns.put(pattern_id, pattern)
}
