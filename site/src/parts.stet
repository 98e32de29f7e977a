// Small pieces that several screens draw.
import locale
import time
import extra/data_table { FilterOption }
import ../../share/terms { Kind, Stage, Status }
import ../../src/differences { Aspect, Difference }
import ../../src/runs { FailedTube, Order, Plan }

pub view KindBadge(kind: Kind) { <span class="kind {kind.name}">{kind.label}</span> }

// A target or a format, in a table that's `fitted`. A phone's card leaves out an empty cell.
pub view Name(text: Str) {
  if not text.is_empty() { <span class="name">{text}</span> }
}

const most_codes_shown = 5

pub view Codes(codes: List<Text>, kind: Kind) {
  <p class="codes {kind.name}">
    for i, code in codes if i < most_codes_shown key i { <span class="code">{code}</span> }
    if codes.size > most_codes_shown {
      <small class="muted">"+{codes.size - most_codes_shown} more"</small>
    }
  </p>
}

pub fn kind_options() -> List<FilterOption> {
  Kind.all.map(kind => FilterOption { value: kind.name, label: kind.label })
}

pub fn tubes(count: Int) -> Text { count.with_noun("tube", "tubes") }

pub fn marking_text(failure: FailedTube) -> Text {
  "Marked by {failure.marked_by}, {locale.date_time(failure.marked_at)}"
}

pub view OrderRow(order: Order, ...li) {
  <li ...>
    <div>
      if order.title is some(title) {
        <a href="/comparisons/{order.number}">{title}</a>
      } else {
        "{order.scientist}'s comparison"
      }
      if order.is_remake { " " <span class="badge">"Remake"</span> }
      <small>"#{order.number} · {order.scientist} · {order.designs.size} designs"</small>
    </div>
  </li>
}

pub fn plan_text(plan: Plan) -> Text {
  start = "Start date {locale.date(plan.starts)}"
  if plan.label.is_blank() { start } else { "{start} · {plan.label}" }
}

// An open run whose day has passed still takes orders, but someone should see to it.
pub view StageBadge(stage: Stage, starts: time.Date) {
  var today = locale.local_date(Clock.now())

  match stage {
    :open if @today is some(day) and starts < day => <span class="badge danger">
      "Open, overdue"
    </span>
    :open => <span class="badge primary">{stage.label}</span>
    :locked => <span class="badge warning">{stage.label}</span>
    :complete => <span class="badge success">{stage.label}</span>
  }
}

table tone(status: Status) -> Literal {
  :waiting       => "danger"
  :scheduled     => "primary"
  :in_production => "warning"
  :ready         => "success"
  :incomplete    => "danger"
  :canceled      => "muted"
}

pub view StatusBadge(status: Status) { <span class="badge {tone(status)}">{status.label}</span> }

// `verb` is such as "is being made".
pub view Differences(differences: List<Difference>, verb: Str) {
  <div id="differences" class="alert warning full">
    <div>
      <strong>"What {verb} differs from what was ordered, because the catalog was edited."</strong>
      <ul>
        for i, it in differences key i {
          <li>
            <span class="code">{it.code}</span>
            " was ordered with {value_text(it.aspect, it.ordered)}"
            " and {verb} with {value_text(it.aspect, it.made)}."
          </li>
        }
      </ul>
    </div>
  </div>
}

fn value_text(aspect: Aspect, value: Str) -> Text {
  if value.is_empty() { "no {aspect.name}" } else { "{aspect.name} {value}" }
}
