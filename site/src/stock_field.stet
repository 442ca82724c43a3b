// A stock figure has no Save button, and is sent as its field is left. One that's typed must never
// be dropped without the person being told, so each way that a field can go has a guard here:
// - Its screen is left by a link, Back, a reload or a closed tab. `BeforeLeaving` holds that up
//   while a figure is unsent, and asks what to do.
// - Just its row goes, as by paging. That can't be held up, so `OwnedField` says that it's lost.
// - The person signs out, which would take away the two guards above while a figure that's on its
//   way could still fail. So the shell waits for `until_saves_end` first.
// While a figure is on its way, Stet itself says if it fails.
import editing { Draft }
import form_state
import router
import widgets/dialog
import widgets/toasts
import ../../src/stock { StockLine }

fn form_id(line: StockLine) -> HtmlName { "owned-{line.id}" }

// Whether a changed number is neither saved nor on its way.
fn is_unsent(line: StockLine) -> Bool {
  form_state.is_dirty(form_id(line)) and Server.stock.set.pending_for(line.id) is none
}

pub view OwnedField(line: StockLine) {
  var draft = Draft.of(line.owned)

  // A retired type's row goes as its 0 is saved, before its form counts as clean.
  var is_just_saved = false

  // Paging or sorting can take a row away just as its number is refused.
  task tell_if_dropped {
    on_exit(() => if is_unsent(line) and not @is_just_saved {
      toasts.show("Your number for {line.name} wasn't saved.", kind: :error, duration: 0s)
    })

    await until false
  }

  // allow(form-timing): The form has one field, and its Edit can't undo a colleague's save.
  <form
    id={form_id(line)}
    class="owned"
    edits={edit @draft}
    key={line.id}
    on.input={@is_just_saved = false}
    on.change={form.submit()}
    on.submit={
      await Server.stock.set(line.id, form)
      @is_just_saved = true
      toasts.show("{line.name} is saved.", kind: :success, duration: 2s)
    }
  >
    <input
      aria-label="How many {line.name}"
      inputmode="numeric"
      class.muted={line.owned == 0}
      value={edit @draft}
    />
  </form>
}

// Draw this once, on the screen that has these lines' fields.
pub view BeforeLeaving(lines: [StockLine]) {
  live unsent = lines.filter(it => is_unsent(it))
  live leaving =
    router.hold_before_leaving(not @unsent.is_empty(), "A number hasn't been saved. Leave anyway?")

  task go_on_once_sent {
    run while @leaving.is_held and @unsent.is_empty()

    @leaving.go_on()
  }

  // Back doesn't take the cursor out of a field, but opening this does, which sends a good number.
  if @leaving.is_held and not @unsent.is_empty() {
    <dialog.AlertDialog aria-label="Not saved" on.close={@leaving.cancel()}>
      <h2>"Your number for {@unsent.map(it => copy it.name).join(", ")} hasn't been saved"</h2>
      <footer>
        <button class="primary" autofocus on.click={@leaving.cancel()}>"Stay"</button>
        <button on.click={@leaving.go_on()}>"Leave anyway"</button>
      </footer>
    </dialog.AlertDialog>
  }
}

// Pressing a button may have just sent a figure. The draw lets `BeforeLeaving` see one that failed.
pub fn until_saves_end() {
  await until Server.stock.set.pending.is_empty()
  await next_draw()
}
