// The lab's catalog. Everyone can search it, and managers can change it.
import calls
import fields
import icons { Icon }
import router
import extra/data_table { DataTable }
import widgets/dialog
import widgets/menus
import ../../share/terms { Kind }
import ../../src/account
import ../../src/catalog { Entry }
import ./design_forms { DesignEditor, NewDesigns }
import ./layout { Shell }
import ./parts { KindBadge, kind_options }

// A search only reads a row's fields, so its badge is one of them.
data Row { entry: Entry, badge: Text? }

Row is fields.Fields

fn row_of(entry: Entry) -> Row {
  Row { entry, badge: if entry.is_retired { "Retired" } else { none } }
}

view CatalogScreen() at "/catalog" in Shell {
  live me = await Server.account.me()
  live entries = await Server.catalog.list()
  live rows = @entries.map(row_of)
  live table = data_table.table(
    @rows,
    row => row.entry.code,
    columns(@me.is_manager),
    default_sort: "entry.code",
    selectable: true,
  )
  var is_adding = false
  var edited_code: Text? = none

  <title>"Catalog"</title>
  <header>
    <hgroup>
      <h1>"Catalog"</h1>
      <p>"{on_offer(@entries, :candidate)} and {on_offer(@entries, :reference)} can be ordered."</p>
    </hgroup>
    if @me.is_manager {
      <button class="primary" on.click={@is_adding = true}>
        <Icon name={icons.plus}/>"Add designs"
      </button>
    }
  </header>
  <DataTable table={@table} label="Designs" empty="No designs have been listed yet.">
    view buttons() {
      if not @table.selected.is_empty() {
        <button on.click={start_order(@table.rows_when_selected())}>
          <Icon name={icons.flask_conical}/>"Compare these {@table.selected.size}"
        </button>
      }
    }
    view cell(row, field) {
      entry = row.entry
      match field {
        "entry.code" => {
          <span class="code" class.muted={entry.is_retired}>{entry.code}</span>
          if row.badge is some(badge) { " " <span class="badge">{badge}</span> }
        }
        "entry.details.kind" => <KindBadge kind={entry.details.kind}/>
        "entry.tubes_failed" => <span class.muted={entry.tubes_made == 0}>
          "{entry.tubes_failed} of {entry.tubes_made}"
        </span>
        "actions" => <DesignMenu entry={entry} on.edit={@edited_code = entry.code}/>
        else => "{@table.cell_text(row, field)}"
      }
    }
  </DataTable>
  if @is_adding { <NewDesigns on.close={@is_adding = false}/> }
  if @entries.first_where(it => it.code == @edited_code) is some(entry) {
    <DesignEditor entry={entry} on.close={@edited_code = none}/>
  }
}

fn columns(is_manager: Bool) -> List<data_table.Column> {
  var shown: List<data_table.Column> = [
    data_table.column("entry.code", "Code name", also_shows: ["badge"]),
    data_table.column("entry.details.kind", "Kind", options: kind_options()),
    data_table.column("entry.details.target", "Target", filter: true),
    data_table.column("entry.details.format", "Format"),
    data_table.column("entry.times_ordered", "Orders", cell_class: "wide-only", searchable: false),
    data_table.column("entry.tubes_failed", "Failed tubes", searchable: false),
    data_table.column("entry.details.notes", "Notes", sortable: false, cell_class: "wrap"),
  ]

  if is_manager { shown.push(data_table.actions_column("Actions")) }
  shown
}

fn start_order(ticked: [Row]) {
  codes = ticked.map(row => copy row.entry.code).join("\n")
  router.push("/order?designs={codes}")
}

fn on_offer(entries: [Entry], kind: Kind) -> Text {
  count = entries.count(entry => entry.details.kind == kind and not entry.is_retired)
  count.with_noun(kind.name, "{kind.name}s")
}

view DesignMenu(entry: Entry, on.edit) {
  live decision = calls.deciding_on(entry)

  action remove() {
    skip if running

    if await dialog.confirm("Remove {entry.code}?", accept: "Remove design", is_destructive: true) {
      await Server.catalog.remove(@decision.seen)
    }
  }

  <menus.Menu class="ghost icon small" aria-label="Actions for {entry.code}">
    view label() { <Icon name={icons.ellipsis}/> }
    <menus.MenuItem on.click={on.edit()}>"Edit"</menus.MenuItem>
    <menus.MenuItem on.click={await Server.catalog.set_retired(entry.code, not entry.is_retired)}>
      if entry.is_retired { "Bring back" } else { "Retire" }
    </menus.MenuItem>
    if entry.times_ordered == 0 {
      <menus.MenuItem on.click={remove()}>"Remove"</menus.MenuItem>
    }
  </menus.Menu>
}
