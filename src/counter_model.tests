// The knitter of share/model.tests presses the counter's buttons, while the rows around the one in
// her hands are corrected. She only says more than that if she's asked.
import calls { Seen }
import test_tabs { BrowserTab, css }
import server/scenarios { wait }
import ../share/model { DrawnBlock, DrawnPattern, Knitter, Pick, refusal_of, screen_of, Stitch }
import ../share/samples { small }
import ../share/work { Work }
import ./main { play }
import ./projects
import ./scene { ann_knits, Scene }
import ./screen { choices }

table Nearby | offset: Int {
  in_hand    | 0
  last_row   | -1
  next_row   | 1
}

type Event =
  | correct(Nearby, Stitch)
  | reword(Nearby, Stitch)
  | done(printing: Pick)
  | back(is_meant: Bool)
  | leave_in

type Events = List<Event> where 30 <= it.size <= 40

// It has 12 rows, and the first two knit the same line.
const pattern = DrawnPattern {
  sizes: 0,
  blocks: [
    DrawnBlock { repeats: [2, 2, 2], lines: [:knit] },
    DrawnBlock { repeats: [2, 2, 2], lines: [:knit, :purl] },
    DrawnBlock { repeats: [2, 2, 2], lines: [:wider, :purl] },
  ],
}

// Ann is the first of `models`. The others are there since any size can have a correction refused.
fn correct_nearby(
  scene: Scene,
  edit models: List<Knitter>,
  row: Nearby,
  stitch: Stitch,
  is_rewording: Bool,
) {
  place = models[0].places.get(models[0].fabric.size + row.offset) else return
  if refusal_of(models, [0, 1, 2], place, stitch, is_rewording) is not none { return }
  for edit model in models {
    if not model.correct(place, stitch, is_rewording) { return }
  }

  proposal = pattern.proposal(0, stitch)
  scene.pattern.correct(place, proposal.sizes, proposal.text, proposal.stitches, is_rewording)
  wait(2s)
}

// She may have knitted from any printing since she reached the row. Of those that knit the same,
// only the latest is offered.
fn press_done(tab: BrowserTab, edit model: Knitter, printing: Pick) {
  row = model.fabric.size
  todays = model.page().get(row) else return
  seen = model.printings[model.reached_in..]
  pages = seen.map(page => {
    seen.last_where(later => model.is_same(row, later[row], page[row])) else panic("it's there")
  })

  labels = pages.map(page => {
    "{page[row].replace("/", " [")} sts]{if page[row] == todays { " Today's text" } else { "" }}"
  })

  used = Int(printing) % pages.size
  tab.click("Row {row + 1} done")
  if Set.of(labels).size > 1 {
    expect Set.of(choices(tab)) == Set.of(labels) and choices(tab).size == Set.of(labels).size
    expect tab.count(css("[type=radio]:checked")) == 0
    tab.click(labels[used])
    tab.click("Save this row")
  }

  model.move_to(row + 1, pages[used])
}

fn has_spoilt_last_row(model: Knitter) -> Bool {
  not model.fabric.is_empty() and model.is_spoilt(model.fabric.size - 1)
}

// If she pressed it by mistake and is asked, she says no.
fn press_back(tab: BrowserTab, edit model: Knitter, is_meant: Bool) {
  if model.fabric.is_empty() { return }
  tab.click("Back a row")
  is_asked = tab.is_visible("Have you really taken out row {model.fabric.size}?")
  expect is_asked == has_spoilt_last_row(model)
  if is_asked {
    tab.click(if is_meant { "I've taken it out" } else { "Cancel" })
  }

  if is_meant or not is_asked { model.move_to(model.fabric.size - 1, model.page()) }
}

fn leave_last_row_in(scene: Scene, edit model: Knitter) {
  if not has_spoilt_last_row(model) { return }
  (place, shown) = (model.places[model.fabric.size - 1], scene.shown())
  fix_index = shown.guide.fixes.find_last_where(fix => fix.place == place) else panic("no fix")
  scene.ann.send(Server.projects.set_left_in(Seen.of(shown.position), fix_index, true))
  model.choose(place, true)
  wait(2s)
}

fn check_counts(tab: BrowserTab, model: Knitter) {
  (total, own) = model.in_hand() else return
  said = tab.texts(css(".instruction ~ p"))
  expect said[0].starts_with("{total.with_commas()} stitch")
    and said.size == if own == total { 1 } else { 2 }
  expect own == total
    or said[1].contains(if own < 0 { "haven't enough" } else { "have {own.with_commas()} stitch" })
}

test "the counter asks just when it has to, and the board then matches her knitting" (
  events: Events,
) with scenarios, test_tabs {
  set_time_limit(5m)
  play(() => {
    scene = ann_knits(pattern.manuscript(), 3, size: small)
    var models = pattern.knitters()
    models[0].move_to(3, models[0].page())
    tab = scene.open()
    for event in events {
      match event {
        :correct(row, stitch) => correct_nearby(scene, edit models, row, stitch, false)
        :reword(row, stitch) => correct_nearby(scene, edit models, row, stitch, true)
        :done(printing) => press_done(tab, edit models[0], printing)
        :back(is_meant) => press_back(tab, edit models[0], is_meant)
        :leave_in => leave_last_row_in(scene, edit models[0])
      }

      shown = scene.shown()
      expect shown.knitted.size == models[0].fabric.size
      expect screen_of(Work(shown.guide, shown.knitted)) == models[0].expected(pattern)
      check_counts(tab, models[0])
    }
  })
}
