// The fields that the forms for bookings and requests share.
import editing { Draft }
import text_search
import widgets/combobox { Option }
import ../../share/dates { Dates }
import ../../src/equipment { EquipmentType }
import ../../src/rows { Note }
import ./layout { Field }

// `saved_id` is the type that the form began with, which may have been retired since.
pub view TypePicker(edit id: Draft<Text?>, types: [EquipmentType], saved_id: Text?, label: Str) {
  var search = ""
  live offered = types
    .filter(it => not it.is_retired and text_search.contains(it.name, @search))
    .map(it => Option { value: it.id, label: it.name })
  live saved =
    types.first_where(it => it.id == saved_id).map(it => Option { value: it.id, label: it.name })

  <combobox.SelectField
    aria-label={label}
    placeholder="Type to search"
    value={edit @id}
    options={@offered}
    saved={@saved}
    on.search={@search = value}
    required
  />
}

pub view DateFields(edit dates: Draft<Dates>) {
  <div class="pair">
    <Field label="First day" type="date" value={edit @dates.first} required/>
    <Field label="Last day" type="date" value={edit @dates.last} required/>
  </div>
}

pub view NoteField(label: Str, edit note: Draft<Note>, ...textarea) {
  <div><label>{label} <textarea value={edit @note} rows="2" ...></textarea></label></div>
}
