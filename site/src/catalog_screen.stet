// The lab's catalog.
import extra/data_table { DataTable }
import ../../src/catalog
import ./layout { Shell }

view CatalogScreen() at "/catalog" in Shell {
  live entries = await Server.catalog.list()
  live columns = [
    data_table.column("code", "Code name"),
    data_table.column("details.kind", "Kind", filter: true),
    data_table.column("details.target", "Target", filter: true),
    data_table.column("details.format", "Format"),
  ]
  live table = data_table.table(@entries, entry => entry.code, @columns, default_sort: "code")

  <title>"Catalog"</title>
  <h1>"Catalog"</h1>
  <DataTable table={@table} label="Designs" empty="The catalog is empty."/>
}
