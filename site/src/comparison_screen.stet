// One comparison: where it stands, and which tubes are its.
import locale
import extra/data_table
import ../../share/terms { max_tubes }
import ../../src/comparisons { Detail }
import ../../src/runs { Summary }
import ./comparison_buttons { ComparisonButtons, RestoreButton }
import ./losses { Losses, Remakes, has_failed_tube, remake_with }
import ./layout { Shell }
import ./parts { KindBadge, Name, StatusBadge }
import ./rack_view { RackLegend, RackView }

view ComparisonScreen(number: Int) at "/comparisons/{number}" in Shell {
  live comparison = await Server.comparisons.one(number)
  live run = await Server.runs.holding(number)

  <title>{@comparison.about.title}</title>
  <header>
    <hgroup>
      <div class="row">
        <h1>{@comparison.about.title}</h1>
        <StatusBadge status={@comparison.standing.status}/>
      </div>
      <p>
        "Comparison #{number}, ordered by {@comparison.scientist}"
        if @comparison.remake_of is some(original) {
          " · " <a href="/comparisons/{original}">"Remake of #{original}"</a>
        }
      </p>
    </hgroup>
    <div class="row screen-only"><ComparisonButtons comparison={@comparison} run={@run}/></div>
  </header>
  if has_failed_tube(@comparison) { <Losses comparison={@comparison}/> }
  if not @comparison.differences.is_empty() {
    verb = if @comparison.standing.status.is_finished() { "was made" } else { "is being made" }
    <parts.Differences differences={@comparison.differences} verb={verb}/>
  }
  if @comparison.cancellation is some(canceled) {
    <p id="canceled" class="alert full">
      <span>
        "{canceled.by} canceled this on " <time>{locale.moment_date(canceled.at)}</time> "."
      </span>
      <RestoreButton number={number}/>
    </p>
  } else {
    <Progress comparison={@comparison} run={@run}/>
  }
  if not @comparison.about.notes.is_blank() {
    <div class="card">
      <small class="muted">"Notes"</small><p class="notes">{@comparison.about.notes}</p>
    </div>
  }
  if not @comparison.remakes.is_empty() { <Remakes remakes={@comparison.remakes}/> }
  <div class="columns">
    <Samples comparison={@comparison} run={@run}/>
    if @run is some(placed) {
      <section class="stack">
        <h2>"Its tubes in " <a href="/runs/{placed.number}">"run {placed.number}"</a></h2>
        <RackView run={placed} focus={number}/>
        <RackLegend has_failed={not placed.failures.is_empty()}/>
      </section>
    }
  </div>
}

view Progress(comparison: Detail, run: Summary?) {
  <ol class="steps">
    <Step label="Ordered" at={comparison.ordered_at}/>
    if run is some(placed) {
      <li class="done">
        "Placed in run {placed.number}"
        <small>"Start date {locale.date(placed.plan.starts)}"</small>
      </li>
    } else {
      <li>"Placed in a run" <small>"As soon as one has room"</small></li>
    }
    <Step label="In production" at={run?.locked_at}/>
    <Step
      label={if has_failed_tube(comparison) { "Run complete" } else { "Ready" }}
      at={run?.completed_at}
    />
  </ol>
}

view Step(label: Str, at: Moment?) {
  <li class.done={at is not none}>
    {label}
    <small>
      if at is some(moment) { <time>{locale.moment_date(moment)}</time> } else { "Not yet" }
    </small>
  </li>
}

view Samples(comparison: Detail, run: Summary?) {
  live tubes = Map.of(run?.tubes else [], tube => (copy tube.design, copy tube))
  live columns = [
    data_table.column("code", "Design"),
    data_table.column("kind", "Kind"),
    data_table.column("target", "Target", cell_class: "wide-only"),
    data_table.column("format", "Format"),
    data_table.column("tube", "Tube", hidden: run is none, has_data: false),
    data_table.column(
      "result",
      "Result",
      hidden: not has_failed_tube(comparison),
      cell_class: "wrap",
      has_data: false,
    ),
  ]
  var query = data_table.Query { page_size: max_tubes }
  live table =
    data_table.table(comparison.samples, it => it.code, @columns, @query, on.query: @query = value)

  <section class="samples">
    <h2>"Designs and references"</h2>
    <data_table.Table table={@table} label="Designs and references" class="fitted">
      view cell(sample, field) {
        match field {
          "code" => <span class="code name">{sample.code}</span>
          "kind" => <KindBadge kind={sample.kind}/>
          "tube" => if @tubes.get(sample.code) is some(tube) {
            "{tube.number}"
            if tube.needed_by.size > 1 {
              <span class="muted">
                " · shared with {(tube.needed_by.size - 1).with_noun("other", "others")}"
              </span>
            }
          }
          "result" => {
            if sample.failure is not none { <span class="badge danger">"Failed"</span> " " }
            if comparison.lost.has(sample.code) { <span class="badge warning">"Lost"</span> }
            if remake_with(comparison, sample.code) is some(remake) {
              " " <span class="muted">"In #{remake}"</span>
            }
          }
          else => <Name text={@table.cell_text(sample, field)}/>
        }
      }
    </data_table.Table>
  </section>
}
