// The coordinator's list of equipment types.
import editing { Draft }
import icons { Icon }
import extra/data_table { DataTable, FilterOption }
import widgets/dialog
import ../../share/category { Category }
import ../../src/account
import ../../src/equipment { EquipmentType, TypeDetails }
import ./layout { Field, Heading }
import ./shell { Shell }

pub fn category_column() -> data_table.Column {
  options = Category.all.map(it => FilterOption { value: it.name, label: it.label })
  data_table.column("category", "Category", options: options, cell_class: "wide-only")
}

view EquipmentScreen() at "/equipment" in Shell {
  live me = await Server.account.me()
  live types = await Server.equipment.list()
  live columns = [
    data_table.column("name", "Type"),
    category_column(),
    data_table.actions_column("Actions", width: 170),
  ]
  live table = data_table.table(@types, it => it.id, @columns)
  var is_adding = false
  var editing_id: Text? = none

  <Heading
    title="Equipment"
    about="Every firm counts its stock and asks for loans by this one list."
  >
    if @me.is_coordinator {
      <button class="primary" on.click={@is_adding = true}>
        <Icon name={icons.plus}/>
        "Add a type"
      </button>
    }
  </Heading>
  if @me.is_coordinator and @types.is_empty() {
    <div class="alert primary row">
      <span>
        "Start with twenty types that many firms own. You can rename or retire any of them."
      </span>
      <button class="end" on.click={await Server.equipment.add_common_types()}>
        "Add common types"
      </button>
    </div>
  }
  <DataTable table={@table} label="Equipment types" empty="The list is empty.">
    view cell(row, field) {
      match field {
        "name" => <TypeName name={row.name} is_retired={row.is_retired}/>
        "category" => "{row.category.label}"
        else => if @me.is_coordinator { <Actions row={row} on.edit={@editing_id = row.id}/> }
      }
    }
  </DataTable>
  if @is_adding { <AddDialog on.close={@is_adding = false}/> }
  if @types.first_where(it => it.id == @editing_id) is some(row) {
    <EditDialog row={row} on.close={@editing_id = none}/>
  }
}

pub view TypeName(name: Str, is_retired: Bool) {
  <span class="type-name">
    {name}
    if is_retired { " " <span class="badge">"Retired"</span> }
  </span>
}

view Actions(row: EquipmentType, on.edit) {
  verb = if row.is_retired { "Restore" } else { "Retire" }

  <div class="row actions">
    <button class="ghost small" aria-label="Edit {row.name}" on.click={on.edit()}>"Edit"</button>
    <button
      class="ghost small"
      aria-label="{verb} {row.name}"
      on.click={await Server.equipment.set_retired(row.id, not row.is_retired)}
    >
      {verb}
    </button>
  </div>
}

view AddDialog(on.close) {
  var draft = Draft<TypeDetails>.blank()

  <dialog.Dialog aria-label="Add a type" on.close={on.close()}>
    <form
      edits={edit @draft}
      key={1}
      on.submit={
        _ = await Server.equipment.add(form)
        on.close()
      }
    >
      <h2>"Add a type"</h2>
      <TypeFields details={edit @draft} on.cancel={on.close()}/>
    </form>
  </dialog.Dialog>
}

view EditDialog(row: EquipmentType, on.close) {
  var draft = Draft.of(TypeDetails { name: row.name, category: row.category })

  <dialog.Dialog aria-label="Edit a type" on.close={on.close()}>
    <form
      edits={edit @draft}
      key={row.id}
      on.submit={
        await Server.equipment.update(row.id, form)
        on.close()
      }
    >
      <h2>"Edit a type"</h2>
      <p class="muted">"A new name shows in every firm's stock, bookings and loans."</p>
      <TypeFields details={edit @draft} on.cancel={on.close()}/>
    </form>
  </dialog.Dialog>
}

view TypeFields(edit details: Draft<TypeDetails>, on.cancel) {
  <Field label="Name" value={edit @details.name} required autofocus placeholder="Make and model"/>
  <div>
    <label>
      "Category"
      <select value={edit @details.category} required>
        <option value="">"Choose…"</option>
        for category in Category.all { <option value={category.name}>{category.label}</option> }
      </select>
    </label>
  </div>
  <footer>
    <button class="primary">"Save"</button>
    <button type="button" on.click={on.cancel()}>"Cancel"</button>
  </footer>
}
