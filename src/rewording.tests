// The owner's worked cases, in which a line of the sleeve is only reworded.
import server/scenarios
import ../share/guide { Place }
import ./corrections { large, medium, small }
import ./main { play }
import ./projects { Scene }
import ./sleeve {
  all_sizes, ann_knits_the_sleeve, correcting, first_row, plain_row, sheet_of, top, totals_of,
}

fn reword(scene: Scene, place: Place, sizes: [Int], text: Str, stitches: Str) {
  scene.ina.send(correcting(scene, place, sizes, text, stitches, is_rewording: true))
}

// ## Posting one

test "a rewording that changes a written count is refused for every size" with scenarios {
  play(() => {
    scene = ann_knits_the_sleeve(0)
    before = totals_of(scene)
    for (place, count, size) in [
      (top, "-20 (21, 24)", "M"),
      (top, "-20 (22, 99)", "L"),        // This is outside the limits too.
      (first_row, "+40 (44, 48)", "S"),  // No total would move.
    ] {
      expect reword(scene, place, all_sizes, "Work across.", count) fails e
        and e.message.contains("in size {size},")
        and e.message.ends_with("Post it as an ordinary correction.")
    }

    expect sheet_of(scene).corrections.is_empty()
    reword(scene, top, [small, large], "Decrease evenly across.", "-20 (21, 24)")
    expect sheet_of(scene).corrections is [only] and only.is_rewording
    expect totals_of(scene) == before
  })
}

test "a rewording doesn't reach a size that skips the line, whatever its count" with scenarios {
  play(() => {
    scene = ann_knits_the_sleeve(0)
    reword(scene, Place { block: 2, line: 0 }, all_sizes, "M1L, knit to end.", "+7 (8, 1)")
    expect sheet_of(scene).corrections[0].wordings.map(it => it is not none) == [false, false, true]
  })
}

test "a rewording has the same checks as any correction" with scenarios {
  play(() => {
    scene = ann_knits_the_sleeve(0)
    expect reword(scene, plain_row, all_sizes, "Knit.", "+0") fails e
      and e.message.starts_with("That wouldn't change the line")
    expect reword(scene, plain_row, [medium], "Knit. [+2 sts] Purl.", "+0") fails e
      and e.message.contains("Knit. [96 sts]")
    expect reword(Scene { ..scene, ina: scene.ann }, plain_row, [medium], "K.", "+0") fails e
      and e.message == "Only its designer can change this pattern."
  })
}
