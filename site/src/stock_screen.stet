// A firm's stock list.
import editing { Draft }
import form_state
import router
import extra/data_table { DataTable }
import widgets/dialog
import widgets/toasts
import ../../src/stock { StockLine }
import ./equipment_screen { TypeName, category_column }
import ./layout { Heading, PrivateBadge }
import ./shell { Shell }

view StockScreen() at "/stock" in Shell {
  live lines = await Server.stock.list()
  live columns = [
    data_table.column("name", "Type"),
    category_column(),
    data_table.column("owned", "We own", cell_class: "card-top", searchable: false),
  ]
  live table = data_table.table(@lines, it => it.id, @columns)

  <Heading title="Stock" about="Enter how many of each you own. A number is saved as you leave it.">
    <PrivateBadge/>
  </Heading>
  <DataTable table={@table} label="Stock" empty="The coordinator hasn't listed any equipment yet.">
    view cell(line, field) {
      match field {
        "name" => <TypeName name={line.name} is_retired={line.is_retired}/>
        "category" => "{line.category.label}"
        else => <OwnedField line={line}/>
      }
    }
  </DataTable>
  <BeforeLeaving lines={@lines}/>
}

fn form_id(line: StockLine) -> HtmlName { "owned-{line.id}" }

// Whether a changed number is neither saved nor on its way. Stet tells the person if one that's on
// its way then fails.
fn is_unsent(line: StockLine) -> Bool {
  form_state.is_dirty(form_id(line)) and Server.stock.set.pending_for(line.id) is none
}

view BeforeLeaving(lines: [StockLine]) {
  live unsent = lines.filter(it => is_unsent(it))
  live leaving =
    router.hold_before_leaving(not @unsent.is_empty(), "A number hasn't been saved. Leave anyway?")

  task go_on_once_sent {
    run while @leaving.is_held and @unsent.is_empty()

    @leaving.go_on()
  }

  // Back doesn't take the cursor out of a field, but opening this does, which sends a good number.
  if @leaving.is_held and not @unsent.is_empty() {
    <dialog.AlertDialog aria-label="Not saved" on.close={@leaving.cancel()}>
      <h2>"Your number for {@unsent.map(it => copy it.name).join(", ")} hasn't been saved"</h2>
      <footer>
        <button class="primary" autofocus on.click={@leaving.cancel()}>"Stay"</button>
        <button on.click={@leaving.go_on()}>"Leave anyway"</button>
      </footer>
    </dialog.AlertDialog>
  }
}

view OwnedField(line: StockLine) {
  var draft = Draft.of(line.owned)

  // A retired type's row goes as its 0 is saved, before its form counts as clean.
  var is_just_saved = false

  // Paging or sorting can take a row away just as its number is refused.
  task tell_if_dropped {
    on_exit(() => if is_unsent(line) and not @is_just_saved {
      toasts.show("Your number for {line.name} wasn't saved.", kind: :error, duration: 0s)
    })

    await until false
  }

  // allow(form-timing): The form has one field, and its Edit can't undo a colleague's save.
  <form
    id={form_id(line)}
    class="owned"
    edits={edit @draft}
    key={line.id}
    on.input={@is_just_saved = false}
    on.change={form.submit()}
    on.submit={
      await Server.stock.set(line.id, form)
      @is_just_saved = true
      toasts.show("{line.name} is saved.", kind: :success, duration: 2s)
    }
  >
    <input
      aria-label="How many {line.name}"
      inputmode="numeric"
      class.muted={line.owned == 0}
      value={edit @draft}
    />
  </form>
}
