// The owner's worked case, in which the sleeve is retired while Ann is knitting it.
import calls { Edit, Seen }
import test_tabs { css }
import server/scenarios { wait }
import ../share/details { Manuscript }
import ../share/samples { first_row, medium, the_hat, the_sleeve, top }
import ./drafts
import ./main { play }
import ./projects
import ./scene { ann_knits, cast_on, publish, Scene, TestPattern }
import ./screen { badges }

// Waits for the open screens to hear of it.
fn set_retired(scene: Scene, is_retired: Bool) {
  scene.pattern.set_retired(is_retired)
  wait(2s)
}

test "a knitter's open screens say that her pattern is retired, and she can knit on"
    with scenarios, test_tabs {
  play(() => {
    scene = ann_knits(the_sleeve, 1)
    (tab, list) = (scene.open(), scene.ann.open_tab("/"))
    set_retired(scene, true)
    expect badges(list) == ["Retired"]
    expect tab.has_text(css(".retired:has(~ .workbench)"), "This pattern has been retired.")
    expect tab.attribute(css(".retired a"), "href") == "/patterns/{scene.pattern.id}"

    tab.click("Row 2 done")
    expect scene.shown().knitted.size == 2
    scene.pattern.correct(first_row, [medium], "Cast on, 2 strands.", "44")
    wait(2s)
    expect tab.is_visible("Undo 2 rows") and badges(list) == ["Retired", "2 rows to undo"]

    set_retired(scene, false)
    expect badges(list) == ["2 rows to undo"] and not tab.screen().contains("retired")
  })
}

test "a copy with another repeat leaves the retired pattern's projects as they were"
    with scenarios, test_tabs {
  play(() => {
    scene = ann_knits(the_sleeve, 9)
    set_retired(scene, true)
    draft = scene.pattern.copy_to_draft()
    lines = draft.manuscript.lines.replace("[3 (4, 5) times]", "[4 (5, 6) times]")
    longer = Edit.of(draft.manuscript, Manuscript { ..draft.manuscript, lines })
    _ = scene.ina.send(Server.drafts.publish(draft.id, longer))
    _ = cast_on(scene.ann, TestPattern { user: scene.ina, id: draft.id }, medium, 0)

    expect scene.progress() == (9, 0)
    expect scene.ann.open_tab("/").texts(css(".tile .muted, .tile .badge"))
      == ["Size M · 0 of 14 rows", "All clear", "Size M · 9 of 12 rows", "Retired"]
  })
}

type Trouble = no_correction | cast_on_corrected | cast_on_left_in | top_corrected

test "however a project stands, retiring its pattern marks it, and changes nothing else"
    with scenarios, test_tabs {
  (rows_done, trouble) = (each(0, 5, 12), Trouble.all[each(0..4)])
  play(() => {
    scene = ann_knits(the_sleeve, rows_done)
    match trouble {
      :no_correction => {}
      :top_corrected => scene.pattern.correct(top, [medium], "Decrease at each end.", "-22")
      else => scene.pattern.correct(first_row, [medium], "Cast on, 2 strands.", "44")
    }

    if trouble is :cast_on_left_in {
      scene.ann.send(Server.projects.set_left_in(Seen.of(scene.shown().position), 0, true))
    }

    hat = publish(scene.ina, the_hat)
    other = Scene { ..scene, pattern: hat, project: cast_on(scene.ann, hat, medium, 1) }
    (tab, list) = (scene.open(), scene.ann.open_tab("/"))
    (knitting, marks) = (
      css(".verdict, .workbench, .rows-table"),
      css(".tile:has(a[href$='{scene.project}']) .badge"),
    )
    (shown, listed) = (tab.texts(knitting), list.texts(marks))

    set_retired(scene, true)
    expect list.texts(marks) == ["Retired"] + listed.filter(badge => badge != "All clear")
    expect tab.count(css(".retired")) == 1 and tab.texts(knitting) == shown
    expect badges(list).count(badge => badge == "Retired") == 1
    expect other.open().count(css(".retired")) == 0

    set_retired(scene, false)
    expect list.texts(marks) == listed and tab.count(css(".retired")) == 0
  })
}
