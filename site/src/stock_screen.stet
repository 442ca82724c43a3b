// A firm's stock list.
import extra/data_table { DataTable }
import ../../src/stock
import ./equipment_screen { TypeName, category_column }
import ./layout { Heading, PrivateBadge }
import ./shell { Shell }
import ./stock_field { BeforeLeaving, OwnedField }

view StockScreen() at "/stock" in Shell {
  live lines = await Server.stock.list()
  live columns = [
    data_table.column("name", "Type"),
    category_column(),
    data_table.column("owned", "We own", cell_class: "card-top", searchable: false),
  ]
  live table = data_table.table(@lines, it => it.id, @columns)

  <Heading title="Stock" about="Enter how many of each you own. A number is saved as you leave it.">
    <PrivateBadge/>
  </Heading>
  <DataTable table={@table} label="Stock" empty="The coordinator hasn't listed any equipment yet.">
    view cell(line, field) {
      match field {
        "name" => <TypeName name={line.name} is_retired={line.is_retired}/>
        "category" => "{line.category.label}"
        else => <OwnedField line={line}/>
      }
    }
  </DataTable>
  <BeforeLeaving lines={@lines}/>
}
