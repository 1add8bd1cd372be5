// Helpers that set a scene through the server: publishing, correcting and knitting. The people come
// from account.tests and people.tests, and `play` in main.tests runs it.
import calls { Edit, ExportCall, Seen }
import test_tabs { BrowserTab }
import server/scenarios { TestClient }
import ../share/details { Manuscript }
import ../share/guide { Place }
import ../share/proposal { Proposal }
import ../share/samples { medium }
import ../share/sheet { Sheet }
import ../share/totals
import ../share/variants { graded_stitches }
import ../share/work { Work }
import ./account { joined }
import ./corrections { ShownLine }
import ./drafts { SavedDraft }
import ./patterns
import ./people { invited }
import ./projects { OpenProject }

// ## A designer and her pattern

pub fn designer(name: Str) -> TestClient { invited(name, :designer).0 }

// A published pattern. Its methods act as `user`, who is its designer except after `as_user`.
pub data TestPattern { user: TestClient, id: Text }

pub fn publish(user: TestClient, manuscript: Manuscript) -> TestPattern {
  id = user.send(Server.drafts.add(manuscript.details.title))
  blank = user.send(Server.drafts.one(id)).manuscript
  _ = user.send(Server.drafts.publish(id, Edit.of(blank, manuscript)))
  TestPattern { user, id }
}

pub fn TestPattern.as_user(self, user: TestClient) -> TestPattern { TestPattern { user, id: @id } }

pub fn TestPattern.open(self) -> BrowserTab { @user.open_tab("/patterns/{@id}") }

pub fn TestPattern.sheet(self) -> Sheet { @user.send(Server.patterns.one(@id)).sheet }

// Each size's total for each row.
pub fn TestPattern.totals(self) -> List<List<Int>> {
  sheet = @sheet()
  sheet.sizes().map(size => totals.of_size(sheet, size))
}

// The line keeps its stitch counts, unless `stitches` gives others.
pub fn TestPattern.correct(
  self,
  place: Place,
  sizes: [Int],
  text: Str,
  stitches: Str? = none,
  is_rewording: Bool = false,
) {
  @user.send(@correcting(place, sizes, text, stitches, is_rewording))
}

// The same, with the tick.
pub fn TestPattern.reword(self, place: Place, sizes: [Int], text: Str, stitches: Str? = none) {
  @correct(place, sizes, text, stitches, is_rewording: true)
}

// The call that `correct` would send now, for a test that sends it later or twice.
pub fn TestPattern.correcting(
  self,
  place: Place,
  sizes: [Int],
  text: Str,
  stitches: Str? = none,
  is_rewording: Bool = false,
) -> ExportCall<()> {
  sheet = @sheet()
  counts = match stitches {
    some(given) => Text(given)
    none => graded_stitches(sheet, place) else panic("the sizes' counts have parted, so give some")
  }

  Server.corrections.post(
    Seen.of(ShownLine { pattern_id: @id, place, wordings: sheet.wordings(place) }),
    Proposal { sizes, text, stitches: counts, reason: "My slip.", is_rewording },
  )
}

pub fn TestPattern.copy_to_draft(self) -> SavedDraft {
  @user.send(Server.drafts.one(@user.send(Server.drafts.copy_pattern(@id))))
}

pub fn TestPattern.set_retired(self, is_retired: Bool) {
  listing = @user.send(Server.patterns.one(@id)).listing
  @user.send(Server.patterns.set_retired(Seen.of(listing), is_retired))
}

// ## A knitter and her project

// Returns the project's id.
pub fn cast_on(knitter: TestClient, pattern: TestPattern, size: Int, rows_done: Int) -> Text {
  id = knitter.send(Server.projects.start(pattern.id, size))
  knitter.send(moving(knitter, id, rows_done))
  id
}

// The call that moves a project from where it is now, knitting from the latest text.
pub fn moving(knitter: TestClient, project: Str, rows_done: Int) -> ExportCall<()> {
  shown = knitter.send(Server.projects.one(project))
  Server.projects.move_to(Seen.of(shown.position), rows_done, shown.guide.fixes.size)
}

// Ina has published a pattern, and Ann is knitting it.
pub data Scene { ina: TestClient, ann: TestClient, pattern: TestPattern, project: Text }

pub fn ann_knits(sample: Manuscript, rows_done: Int, size: Int = medium) -> Scene {
  (ina, ann) = (designer("ina"), joined("ann"))
  pattern = publish(ina, sample)
  Scene { ina, ann, pattern, project: cast_on(ann, pattern, size, rows_done) }
}

// What Ann's project is sent.
pub fn Scene.shown(self) -> OpenProject { @ann.send(Server.projects.one(@project)) }

pub fn Scene.open(self) -> BrowserTab { @ann.open_tab("/projects/{@project}") }

pub fn Scene.rows_to_undo(self) -> Int {
  shown = @shown()
  Work(shown.guide, shown.knitted).rows_to_undo()
}

// How many rows Ann has finished, and how many she has to undo.
pub fn Scene.progress(self) -> (Int, Int) { (@shown().knitted.size, @rows_to_undo()) }
