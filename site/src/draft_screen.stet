// Where a designer types a pattern.
import calls
import drafts as typing
import editing { Draft }
import router
import extra/code_view
import widgets/dialog
import widgets/toasts
import ../../share/notation
import ../../share/sheet { Sheet }
import ../../src/drafts
import ./details_fields { DetailsFields }
import ./layout { Field, Shell }
import ./size_tabs { SizeTabs }

const warning = "Afterwards you can correct any line, but you can't add or remove rows or sizes, or change a repeat."

view DraftScreen(id: Text) at "/drafts/{id}" in Shell {
  live saved = await Server.drafts.one(id)
  live decision = calls.deciding_on(@saved)
  var draft = Draft.of(@saved.manuscript)
  var is_publishing = false

  task guard_typing {
    run while @draft.value() != @saved.manuscript

    await router.ask_before_leaving("Leave without saving your draft?")
  }

  <title>{@saved.manuscript.details.title}</title>
  <header>
    <hgroup>
      <h1>{@saved.manuscript.details.title}</h1>
      <p>"This is a draft, which only you can see."</p>
    </hgroup>
  </header>
  <form
    edits={edit @draft}
    key={id}
    on.submit={
      if not @is_publishing {
        await Server.drafts.save(id, form)
        toasts.show("Draft saved", kind: :success)
      } else if await dialog.confirm(
        "Publish this pattern?",
        detail: warning,
        accept: "Publish it",
      ) {
        await Server.drafts.publish(id, form)
        router.replace("/patterns/{id}")
      }
    }
  >
    <DetailsFields details={edit @draft.details}/>
    <Field label="Sizes" placeholder="Child, Adult, Large" value={edit @draft.sizes}/>
    <div>
      <label for="lines">"Lines"</label>
      <NotationHelp/>
      <code_view.DraftCodeField id="lines" value={edit @draft.lines}/>
    </div>
    <typing.Autosave name="pattern"/>
    <footer>
      <button
        type="button"
        class="ghost"
        on.click={
          if await dialog.confirm("Delete this draft?", accept: "Delete it", is_destructive: true) {
            await Server.drafts.delete(@decision.seen)
            form.reset()  // This erases what the device has kept.
            router.replace("/studio")
          }
        }
      >
        "Delete"
      </button>
      <button on.click={@is_publishing = false}>"Save draft"</button>
      <button class="primary" on.click={@is_publishing = true}>"Publish"</button>
    </footer>
  </form>
  <Preview sizes={@draft.sizes.text()} lines={@draft.lines.text()}/>
}

type Reading = read(Sheet) | unreadable(Text)

fn try_reading(sizes: Str, lines: Str) -> Reading {
  :read(notation.read(sizes, lines) catch mistake { return :unreadable(mistake.sentence()) })
}

view Preview(sizes: Str, lines: Str) {
  <section>
    <h2>"What a knitter will see"</h2>
    if lines.is_blank() {
      <p class="empty">"As you type, each size's rows will be numbered here."</p>
    } else {
      match try_reading(sizes, lines) {
        :read(sheet) => <SizeTabs sheet={sheet}/>
        :unreadable(why) => <p class="alert warning" role="status">{why}</p>
      }
    }
  </section>
}

view NotationHelp() {
  <dl class="help">
    <div>
      <dt><code>"K2, p2 to end. [96 sts]"</code></dt>
      <dd>"Write one line for each row, and end it with the stitch count."</dd>
    </div>
    <div>
      <dt><code>"K 10 (12, 14), turn."</code></dt>
      <dd>"Wherever the sizes differ, give a number for each."</dd>
    </div>
    <div>
      <dt><code>"# Brim [4 (5, 6) times]"</code></dt>
      <dd>"A heading starts a block. A size that works it 0 times skips it."</dd>
    </div>
    <div>
      <dt><code>"M1, knit to end, m1. [+2 sts]"</code></dt>
      <dd>"For shaping, give the change from the row before. A count with no sign is a total."</dd>
    </div>
    <div>
      <dt><code>"Decrease. [-8 (9, 10) sts]"</code></dt>
      <dd>"One sign comes first, and covers every size."</dd>
    </div>
    <div>
      <dt><code>"Knit. [+0 sts]"</code></dt>
      <dd>"A plain row within the shaping keeps the count running."</dd>
    </div>
  </dl>
}
