// A firm's stock list.
import editing { Draft }
import extra/data_table { DataTable }
import widgets/toasts
import ../../src/stock { StockLine }
import ./equipment_screen { TypeName, category_column }
import ./layout { Heading, PrivateBadge }
import ./shell { Shell }

view StockScreen() at "/stock" in Shell {
  live lines = await Server.stock.list()
  live columns = [
    data_table.column("name", "Type"),
    category_column(),
    data_table.column("owned", "We own", cell_class: "card-top", searchable: false),
  ]
  live table = data_table.table(@lines, it => it.id, @columns)

  <Heading title="Stock" about="Enter how many of each you own. A number is saved as you leave it.">
    <PrivateBadge/>
  </Heading>
  <DataTable table={@table} label="Stock" empty="The coordinator hasn't listed any equipment yet.">
    view cell(line, field) {
      match field {
        "name" => <TypeName name={line.name} is_retired={line.is_retired}/>
        "category" => "{line.category.label}"
        else => <OwnedField line={line}/>
      }
    }
  </DataTable>
}

view OwnedField(line: StockLine) {
  var draft = Draft.of(line.owned)

  // allow(form-timing): The form has one field, and its Edit can't undo a colleague's save.
  <form
    class="owned"
    edits={edit @draft}
    key={line.id}
    on.change={form.submit()}
    on.submit={
      await Server.stock.set(line.id, form)
      toasts.show("{line.name} is saved.", kind: :success, duration: 2s)
    }
  >
    <input
      aria-label="How many {line.name}"
      inputmode="numeric"
      class.muted={line.owned == 0}
      value={edit @draft}
    />
  </form>
}
