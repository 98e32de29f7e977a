// The first screen has the comparisons that this person has ordered.
import fields
import icons { Icon }
import locale
import extra/data_table { DataTable }
import ../../share/terms { Status }
import ../../src/chores { Chores }
import ../../src/comparisons { Listed }
import ../../src/runs
import ./layout { Shell }
import ./parts { Codes, StatusBadge }
import ./run_cards { RunCards }

view HomeScreen() at "/" in Shell {
  live mine = await Server.comparisons.mine()
  live to_do = await Server.chores.list()
  live unfinished = await Server.runs.unfinished()
  live open_runs = @unfinished.filter(run => run.stage is :open)
  live under_way = @mine.filter(it => not it.status.is_finished())
  live finished = @mine.filter(it => it.status.is_finished())

  <title>"Your comparisons"</title>
  <header>
    <hgroup>
      <h1>"Your comparisons"</h1>
      <p>"Each is made in one run, so your designs and their references share a batch."</p>
    </hgroup>
    <a class="button primary" href="/order"><Icon name={icons.plus}/>"Order a comparison"</a>
  </header>
  if @to_do != (Chores {}) { <ChoreList to_do={@to_do}/> }
  if @under_way.is_empty() {
    <div class="empty">
      <Icon name={icons.test_tubes}/>
      <p>"You have nothing on order."</p>
    </div>
  }
  <ul id="under-way" class="cards">
    for comparison in @under_way { <ComparisonCard comparison={comparison}/> }
  </ul>
  if not @open_runs.is_empty() {
    <section id="open"><h2>"Runs taking orders"</h2><RunCards listed={@open_runs}/></section>
  }
  if not @finished.is_empty() { <Finished finished={@finished}/> }
}

view ChoreList(to_do: Chores) {
  <ul class="chores" aria-label="For lab managers">
    if to_do.needs_designs {
      <li class="alert primary">
        <span>"Nobody can order until the catalog has a candidate and a reference."</span>
        <a href="/catalog">"Go to the catalog"</a>
      </li>
    }
    if to_do.waiting_comparisons > 0 {
      <li class="alert warning">
        <span>
          "{to_do.waiting_comparisons.with_noun("comparison is", "comparisons are")} waiting for room."
        </span>
        <a href="/runs">"Go to the runs"</a>
      </li>
    } else if to_do.needs_run {
      <li class="alert primary">
        <span>"No run is open."</span><a href="/runs">"Go to the runs"</a>
      </li>
    }
    if to_do.newcomers > 0 {
      <li class="alert primary">
        <span>"{to_do.newcomers.with_noun("person is", "people are")} waiting to be let in."</span>
        <a href="/people">"See who"</a>
      </li>
    }
  </ul>
}

fn warnings_for(comparison: Listed) -> List<Text> {
  var warnings = List<Text>()
  if comparison.has_failed_tube { warnings.push("Has a failed tube") }
  if comparison.differs { warnings.push("Differs from order") }
  warnings
}

view ComparisonCard(comparison: Listed) {
  <li class="card">
    <div class="card-head">
      <h3><a class="card-link" href="/comparisons/{comparison.number}">{comparison.title}</a></h3>
      <StatusBadge status={comparison.status}/>
    </div>
    for warning in warnings_for(comparison) { <p><span class="badge danger">{warning}</span></p> }
    <Codes codes={comparison.candidates} kind={:candidate}/>
    <Codes codes={comparison.references} kind={:reference}/>
    <p class="foot muted">
      "#{comparison.number} · "
      if comparison.remake_of is some(original) { "Remake of #{original} · " }
      if comparison.run is some(run) and comparison.starts is some(day) {
        "Run {run} · Start date {locale.date(day)}"
      } else {
        "No open run has room for it yet"
      }
    </p>
  </li>
}

// A search only reads a row's fields, so its badges are among them.
data Row { comparison: Listed, remake: Text?, warnings: List<Text> }

Row is fields.Fields

fn row_of(comparison: Listed) -> Row {
  remake = comparison.remake_of.map(original => "Remake of #{original}")
  Row { comparison, remake, warnings: warnings_for(comparison) }
}

view Finished(finished: List<Listed>) {
  live columns = [
    data_table.column("comparison.title", "Comparison", cell_class: "wrap", also_shows: [
      "comparison.number", "remake", "warnings",
    ]),
    data_table.column("comparison.status", "Status", options: status_options()),
    data_table.column("comparison.run", "Run"),
    data_table.column("comparison.candidates", "Designs", sortable: false, width: 320),
    data_table.column("comparison.ordered_at", "Ordered"),
  ]
  live rows = finished.map(row_of)
  live table = data_table.table(
    @rows,
    row => "{row.comparison.number}",
    @columns,
    default_sort: "-comparison.ordered_at",
  )

  <section>
    <h2>"Finished"</h2>
    <DataTable table={@table} label="Finished comparisons">
      view cell(row, field) {
        comparison = row.comparison
        match field {
          "comparison.title" => {
            <a class="row-link" href="/comparisons/{comparison.number}">{comparison.title}</a>
            if row.remake is some(remake) { " " <span class="badge">{remake}</span> }
            for warning in row.warnings { " " <span class="badge danger">{warning}</span> }
          }
          "comparison.status" => <StatusBadge status={comparison.status}/>
          "comparison.candidates" => <span class="code">{comparison.candidates.join(", ")}</span>
          "comparison.ordered_at" => <time>{locale.moment_date(comparison.ordered_at)}</time>
          else => "{@table.cell_text(row, field)}"
        }
      }
    </DataTable>
  </section>
}

fn status_options() -> List<data_table.FilterOption> {
  Status.all
    .filter(it => it.is_finished())
    .map(it => data_table.FilterOption { value: it.name, label: it.label })
}
