// The owner's worked case, in which the sleeve is retired while Ann is knitting it.
import calls { Seen }
import test_tabs { BrowserTab, css }
import server/scenarios { wait }
import ./corrections { medium }
import ./main { play }
import ./projects { Scene }
import ./sleeve { ann_knits_the_sleeve, correct, first_row }
import ./patterns

fn set_retired(scene: Scene, is_retired: Bool) {
  listing = scene.ina.send(Server.patterns.one(scene.hat)).listing
  scene.ina.send(Server.patterns.set_retired(Seen.of(listing), is_retired))
  wait(2s)
}

fn badges(list: BrowserTab) -> List<Text> { list.texts(css(".tile .badge")) }

test "a knitter's open screens say that her pattern is retired, and she can knit on"
    with scenarios, test_tabs {
  play(() => {
    scene = ann_knits_the_sleeve(1)
    (tab, list) = (scene.open(), scene.ann.open_tab("/"))
    set_retired(scene, true)
    expect badges(list) == ["Retired"]
    expect tab.has_text(css(".retired:has(~ .workbench)"), "This pattern has been retired.")
    expect tab.attribute(css(".retired a"), "href") == "/patterns/{scene.hat}"

    tab.click("Row 2 done")
    expect scene.shown().knitted.size == 2
    correct(scene, first_row, [medium], "Cast on, 2 strands.", "44")
    wait(2s)
    expect tab.is_visible("Undo 2 rows") and badges(list) == ["Retired", "2 rows to undo"]

    set_retired(scene, false)
    expect badges(list) == ["2 rows to undo"] and not tab.screen().contains("retired")
  })
}
