// One run: its rack, its comparisons and its tube list.
import locale
import extra/data_table
import ../../share/terms { max_tubes }
import ../../src/account
import ../../src/runs { Order, Summary }
import ./failure_buttons { FailureButtons }
import ./layout { Shell }
import ./parts { KindBadge, Name, StageBadge }
import ./rack_view { RackLegend, RackView }
import ./run_buttons { ManagerButtons }

view RunScreen(number: Int) at "/runs/{number}" in Shell {
  live me = await Server.account.me()
  live run = await Server.runs.one(number)
  live orders = await Server.runs.orders_in(number)
  var pointed_at: Int? = none

  <title>"Run {number}"</title>
  <header>
    <hgroup>
      <div class="row">
        <h1>"Run {number}"</h1>
        <StageBadge stage={@run.stage} starts={@run.plan.starts}/>
      </div>
      <p>
        {parts.plan_text(@run.plan)}
        if @run.locked_at is some(at) { " · Locked " <time>{locale.moment_date(at)}</time> }
        if @run.completed_at is some(at) { " · Completed " <time>{locale.moment_date(at)}</time> }
      </p>
    </hgroup>
    <div class="row screen-only">
      if @me.is_manager { <ManagerButtons run={@run}/> }
    </div>
  </header>
  <dl class="stats">
    <div><dt>"Tubes taken"</dt><dd>"{@run.tubes.size} of {@run.capacity}"</dd></div>
    <div><dt>"Comparisons"</dt><dd>"{@orders.size}"</dd></div>
    <div><dt>"Tubes saved by sharing"</dt><dd>"{@run.tubes_saved}"</dd></div>
    if not @run.failures.is_empty() {
      <div><dt>"Failed tubes"</dt><dd>"{@run.failures.size}"</dd></div>
    }
  </dl>
  <div class="columns">
    <section class="stack">
      <h2>"Rack"</h2>
      <RackView run={@run} focus={@pointed_at}/>
      <RackLegend has_failed={not @run.failures.is_empty()}/>
    </section>
    <section id="orders">
      <h2>"Comparisons"</h2>
      if @orders.is_empty() { <p class="empty">"Nothing has been placed in this run."</p> }
      <ul class="list" on.mouseleave={@pointed_at = none}>
        for order in @orders {
          <parts.OrderRow order={order} on.mouseenter={@pointed_at = order.number}/>
        }
      </ul>
    </section>
  </div>
  if not @run.tubes.is_empty() {
    <TubeList run={@run} orders={@orders} may_mark={@me.is_manager and @run.stage is not :open}/>
  }
}

view TubeList(run: Summary, orders: List<Order>, may_mark: Bool) {
  live columns = [
    data_table.column("number", "Tube", width: 80),
    data_table.column("design", "Design", cell_class: "card-top"),
    data_table.column("kind", "Kind"),
    data_table.column("target", "Target", cell_class: "wide-only"),
    data_table.column("format", "Format", cell_class: "wide-only"),
    data_table.column("needed", "Needed by", cell_class: "wrap", has_data: false),
    data_table.column(
      "result",
      "Result",
      hidden: run.failures.is_empty(),
      cell_class: "wrap",
      has_data: false,
    ),
  ]

  // One page holds the largest run, so that a printout has every tube.
  var query = data_table.Query { page_size: max_tubes }
  live table = data_table.table(
    run.tubes,
    tube => "{tube.number}",
    @columns,
    @query,
    default_sort: "number",
    selectable: may_mark,
    on.query: @query = value,
  )
  live scientists = Map.of(orders, order => (order.number, copy order.scientist))
  live failed = Map.of(run.failures, it => (it.number, copy it))

  <section id="tubes">
    <header>
      <h2>"Tube list"</h2>
      if may_mark {
        <FailureButtons
          run={run}
          ticked={@table.selected_rows().map(tube => tube.number)}
          on.done={@table.clear_selection()}
        />
      }
    </header>
    <data_table.Table table={@table} label="Tube list" class="fitted">
      view cell(tube, field) {
        match field {
          "design" => <span class="code name">{tube.design}</span>
          "kind" => <KindBadge kind={tube.kind}/>
          "target" => <Name text={tube.target}/>
          "format" => <Name text={tube.format}/>
          "needed" => "{tube.needed_by.map(it => "#{it} {@scientists.get(it) else ""}").join(", ")}"
          "result" => if @failed.get(tube.number) is some(failure) {
            <span class="result">
              <span class="badge danger">"Failed"</span>
              " {failure.reason} "
              <small class="muted">{parts.marking_text(failure)}</small>
            </span>
          }
          else => "{@table.cell_text(tube, field)}"
        }
      }
    </data_table.Table>
  </section>
}
