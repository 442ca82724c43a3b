// The rows that the server saves. A form shows the message that follows each `where`.
import unicode
import server/store
import ../share/category { Category }

pub type UserName = Text
  where not it.is_blank() and it.char_count() <= 100, "Enter a name of up to 100 characters."

pub type Name = Text
  where not it.is_blank() and it.char_count() <= 80, "Enter a name of up to 80 characters."

// ## Equipment

// A type of equipment that every firm knows by the same name. It's retired and never removed,
// since firms' rows refer to it.
pub data Equipment { name: Name, category: Category, is_retired: Bool = false }

pub data EquipmentIndexes { name: store.Index<Text> }

pub EquipmentIndexes is store.Indexes<Text, Equipment> {
  fn add_keys(edit self, _id: Text, equipment: Equipment) {
    @name.add_unique(unicode.name_key(equipment.name))
  }
}
