import extra/diff_view
import extra/prose_diff

// A line, with the words that were removed struck out and the new ones underlined.
pub view Change(was: Str, now: Str) {
  <diff_view.Prose
    class="change"
    before={prose_diff.from_text(was)}
    after={prose_diff.from_text(now)}
    whole_text={true}
  />
}
