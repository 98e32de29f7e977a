// Says which run an order would go in just now, and why no earlier one.
import ../../src/catalog { Entry }
import ../../src/order_checks { Choice }
import ../../src/order_form { Forecast }
import ../../src/runs { Summary }
import ./parts { tubes }
import ./rack_view { RackView }

// The card beside the forms for an order and a remake. It has `hint` until there's a forecast or a
// problem to show, and nothing but that if `has_only_hint`. The form's button goes in `children`.
pub view ForecastCard(
  choice: Choice,
  entries: List<Entry>,
  unfinished: List<Summary>,
  hint: Text?,
  has_only_hint: Bool = false,
  children: view(),
) {
  live forecast = forecasting(choice, entries, unfinished)

  <aside class="card stack">
    <h2>"Where it would go"</h2>
    if not has_only_hint and @forecast.problem is some(problem) {
      <p class="alert danger">{problem}</p>
    } else if not has_only_hint and @forecast.value is some(known) and known.design_count > 0 {
      <ForecastPanel forecast={known}/>
    } else if hint is some(text) {
      <p class="muted">{text}</p>
    }
    children()
  </aside>
}

// The last forecast that has come, or why there's none. It isn't a live query, because a form
// can't be sent while one of those is loading. So it asks again whenever the catalog or a run
// changes.
helper forecasting(choice: Choice, entries: List<Entry>, unfinished: List<Summary>) {
  pub var value: Forecast? = none
  pub var problem: Text? = none

  task ask {
    restart on choice, entries, unfinished

    loop {
      @value = await Server.order_form.forecast(choice) catch failure {
        @problem = failure.message
        if failure.kind is not :unreachable | :failed { return }
        await sleep(3s)
        continue
      }

      @problem = none
      return
    }
  }
}

view ForecastPanel(forecast: Forecast) {
  <div class="stack forecast" role="status">
    if forecast.run is some(run) {
      <p>
        <strong>"Run {run.number}"</strong>
        <span class="muted">" · {parts.plan_text(run.plan)}"</span>
      </p>
      <RackView run={run} focus={forecast.number} is_small={true}/>
      <dl class="stats">
        <div><dt>"New tubes"</dt><dd>"{forecast.design_count - forecast.shared.size}"</dd></div>
        <div><dt>"Shared, so free"</dt><dd>"{forecast.shared.size}"</dd></div>
      </dl>
      if not forecast.shared.is_empty() {
        <p class="codes already">
          <span class="muted">"Already in this run:"</span>
          for tube in run.tubes if forecast.shared.has(tube.design) {
            <span class="code {tube.kind.name}">{tube.design}</span>
          }
        </p>
      }
    } else {
      <p class="alert warning">
        "No open run has room for all of it. If you order now, it will wait, and be placed as soon as one has."
      </p>
    }
    for passed in forecast.too_full {
      <p class="muted too-full">
        "Run {passed.number} has {tubes(passed.empty_tubes)} left, and this needs {passed.new_tubes} there."
      </p>
    }
  </div>
}
