// Every production run, and the comparisons that are waiting for one.
import icons { Icon }
import locale
import extra/data_table
import ../../share/terms { max_tubes }
import ../../src/account
import ../../src/runs { Order, PastRun }
import ./layout { Shell }
import ./parts { OrderRow }
import ./rack_view { RackLegend }
import ./run_cards { RunCards }
import ./run_forms { NewRun }

const usual_tubes = 24

view RunsScreen() at "/runs" in Shell {
  live me = await Server.account.me()
  live unfinished = await Server.runs.unfinished()
  live waiting = await Server.runs.waiting()
  live past = await Server.runs.past()
  live open = @unfinished.filter(run => run.stage is :open)
  live locked = @unfinished.filter(run => run.stage is :locked)
  var is_opening = false

  <title>"Production runs"</title>
  <header>
    <hgroup>
      <h1>"Production runs"</h1>
      <p>"Each comparison goes, whole, in the earliest open run that has room for it."</p>
    </hgroup>
    if @me.is_manager {
      <button class="primary" on.click={@is_opening = true}>
        <Icon name={icons.plus}/>"Open a run"
      </button>
    }
  </header>
  if not @waiting.is_empty() { <WaitingList orders={@waiting}/> }
  <section id="open">
    <header><h2>"Taking orders"</h2><RackLegend/></header>
    if @open.is_empty() {
      <p class="empty">"No run is open, so new orders will wait for one."</p>
    }
    <RunCards listed={@open}/>
  </section>
  if not @locked.is_empty() {
    <section id="locked"><h2>"In production"</h2><RunCards listed={@locked}/></section>
  }
  if not @past.is_empty() { <PastRuns past={@past}/> }
  if @is_opening {
    <NewRun
      suggested_tubes={tubes_for(@waiting).clamp(usual_tubes, max_tubes)}
      on.close={@is_opening = false}
    />
  }
}

fn tubes_for(orders: [Order]) -> Int { Set.of(orders.flat_map(order => copy order.designs)).size }

view WaitingList(orders: List<Order>) {
  live needed = tubes_for(orders)

  <section id="waiting">
    <h2>"Waiting for room"</h2>
    <p class="alert warning full">
      if @needed <= max_tubes {
        "A new run of {@needed} tubes would take all that's waiting."
      } else {
        "These have {@needed} different designs, so they need more than one new run."
      }
    </p>
    <ul class="list">
      for order in orders { <OrderRow order={order}/> }
    </ul>
  </section>
}

view PastRuns(past: List<PastRun>) {
  live columns = [
    data_table.column("number", "Run"),
    data_table.column("label", "Label"),
    data_table.column("starts", "Start date"),
    data_table.column("completed_at", "Completed"),
    data_table.column("tubes_made", "Tubes made"),
    data_table.column("tubes_saved", "Saved by sharing"),
  ]
  live table =
    data_table.table(past, run => "{run.number}", @columns, default_sort: "-completed_at")

  <section>
    <h2>"Complete"</h2>
    <data_table.Table table={@table} label="Complete runs">
      view cell(run, field) {
        match field {
          "number" => <a class="row-link" href="/runs/{run.number}">"Run {run.number}"</a>
          "starts" => "{locale.date(run.starts)}"
          "completed_at" if run.completed_at is some(at) => <time>{locale.moment_date(at)}</time>
          else => "{@table.cell_text(run, field)}"
        }
      }
    </data_table.Table>
    if @table.page_count > 1 { <data_table.Footer table={@table}/> }
  </section>
}
