// Long mixes of everything that people do, taken on the real server and on a plain model of the
// rules in NOTES.md. After each step, all that the server shows has to match the model.
import calls { Edit, Seen }
import random
import time
import server/scenarios { TestClient, kill, start, wait }
import /share/terms { CodeName, Kind, Label, Stage, Status }
import ./catalog { Details }
import ./comparisons { Description }
import ./differences { Difference }
import ./main { play }
import ./order_checks { Choice }
import ./orders { NewOrder }
import ./remakes
import ./runs { Plan }
import ./restoring
import ./production
import ./test_accounts { signed_in }
import ./test_lab {
  Lab, lock_run, mark_as, new_lab, order, remake, restore_as, standing, unmark_as,
}

with scenarios

// ## The model
// It shares no code with the server, and its tubes don't know who needs them.

type Person = manager | ann | bo

data ModelDesign {
  code: CodeName,
  kind: Kind,
  target: Label = "",
  format: Label = "",
  is_listed: Bool = true,
  is_retired: Bool = false,
}

// An empty tube is "". `placed` has the run's orders, in the order that they came into it.
// `locked_catalog` is the catalog as it was when the run was locked. `marks` has the reasons, by
// tube.
data ModelRun {
  tubes: List<Text>,
  day: Int,
  stage: Stage = :open,
  is_deleted: Bool = false,
  placed: List<Int> = [],
  locked_catalog: List<ModelDesign> = [],
  marks: Map<Int, Text> = Map(),
}

// `catalog` is the catalog as it was when this was ordered. A remake has its original's.
// `canceled` has who did that, and how many hours ago.
data ModelOrder {
  by: Person,
  choice: Choice,
  catalog: List<ModelDesign>,
  run: Int? = none,
  canceled: (Person, Int)? = none,
  original: Int? = none,
}

// Runs and orders are numbered from 1, in the order of these lists.
data Model { designs: List<ModelDesign>, runs: List<ModelRun> = [], orders: List<ModelOrder> = [] }

const codes: List<CodeName> = ["A", "B", "C", "D", "E", "F", "G", "H", "R1", "R2"]

fn first_kind(code: Str) -> Kind {
  if code.starts_with("R") { :reference } else { :candidate }
}

// This is the catalog that `new_lab` lists.
fn as_stocked(code: CodeName) -> ModelDesign {
  match code {
    "R1" => ModelDesign { code, kind: :reference, target: "EGFR", format: "IgG1" }
    "R2" => ModelDesign { code, kind: :reference }
    else => ModelDesign { code, kind: :candidate, target: "HER2", format: "IgG1" }
  }
}

fn ModelOrder.codes(self) -> List<Text> { @choice.candidates + @choice.references }
fn ModelOrder.is_canceled(self) -> Bool { @canceled is not none }
fn ModelRun.is_open(self) -> Bool { @stage is :open and not @is_deleted }

fn Model.design(self, code: Str) -> ModelDesign {
  copy @designs.first_where(it => it.code == code) else panic("no such design")
}

fn Model.kind_in(self, run: ModelRun, code: Str) -> Kind {
  catalog = if run.stage is :open { @designs } else { run.locked_catalog }
  catalog.first_where(it => it.code == code)?.kind else panic("no such design")
}

fn Model.offers(self, wanted: [Text], kind: Kind) -> Bool {
  not wanted.is_empty() and wanted.all(code => {
    design = @design(code)
    design.is_listed and not design.is_retired and design.kind == kind
  })
}

fn Model.needing(self, run: ModelRun, code: Str) -> List<Int> {
  run.placed.filter(number => @orders[number - 1].codes().has(code))
}

fn ModelRun.reason_for(self, code: Str) -> Text? {
  copy try @marks.get((try @tubes.find(code)) + 1)
}

fn Model.reason_for(self, order: ModelOrder, code: Str) -> Text? {
  @runs[(try order.run) - 1].reason_for(code)
}

fn Model.has_failed_tube(self, order: ModelOrder) -> Bool {
  order.codes().any(code => @reason_for(order, code) is not none)
}

fn Model.lost(self, order: ModelOrder) -> List<Text> {
  order.choice.candidates.filter(candidate => {
    (order.choice.references + [copy candidate]).any(code => @reason_for(order, code) is not none)
  })
}

fn Model.numbers(self) -> List<Int> { List.filled_by(@orders.size, i => i + 1) }

fn Model.remakes_of(self, original: Int) -> List<Int> {
  @numbers().filter(number => @orders[number - 1].original == original)
}

fn Model.remakable(self, original: Int) -> List<Text> {
  remakes = @remakes_of(original).map(number => copy @orders[number - 1])
  @lost(@orders[original - 1]).filter(code => {
    @offers([copy code], :candidate)
      and remakes.all(it => it.is_canceled() or not it.codes().has(code))
  })
}

fn Model.queue(self) -> List<Int> {
  waiting = @numbers().filter(number => @status(@orders[number - 1]) is :waiting)
  waiting.sorted_by(number => (@orders[number - 1].original is none, number))
}

fn Model.status(self, order: ModelOrder) -> Status {
  if order.is_canceled() { return :canceled }
  match @runs[(order.run else return :waiting) - 1].stage {
    :open => :scheduled
    :locked => :in_production
    :complete => if @has_failed_tube(order) { :incomplete } else { :ready }
  }
}

fn Model.differences(self, order: ModelOrder) -> List<Difference> {
  if order.is_canceled() { return [] }
  var catalog = copy @designs
  if order.run is some(number) and @runs[number - 1].stage is not :open {
    catalog = @runs[number - 1].locked_catalog
  }

  order.codes().flat_map(code => {
    i = catalog.find_where(it => it.code == code) else panic("no such design")
    (ordered, made) = (order.catalog[i], catalog[i])
    both = [
      Difference { code, aspect: :target, ordered: ordered.target, made: made.target },
      Difference { code, aspect: :format, ordered: ordered.format, made: made.format },
    ]

    both.filter(it => it.ordered != it.made)
  })
}

fn Model.first_fit(self, wanted: List<Text>) -> Int? {
  for day in 1..=31 {
    for i, run in @runs {
      if run.day != day or not run.is_open() { continue }
      if Set.of(run.tubes.filter(it => it != "") + wanted).size <= run.tubes.size { return i + 1 }
    }
  }

  none
}

// Empties the tubes that nobody needs, and then gives each waiting order its turn.
fn Model.settle(edit self) {
  for i in 0..@runs.size {
    @runs[i].tubes =
      @runs[i].tubes.map(code => Text(if @needing(@runs[i], code).is_empty() { "" } else { code }))
  }

  for i in @queue().map(number => number - 1) {
    wanted = @orders[i].codes()
    number = @first_fit(wanted) else continue
    @orders[i].run = number
    edit run = @runs[number - 1]
    run.placed.push(i + 1)
    for code in wanted {
      if not run.tubes.has(code) { run.tubes[run.tubes.find("") else panic("it fits")] = code }
    }
  }
}

// ## Steps

type Pick = Int where 0 <= it < 8
type Day = Int where 10 <= it <= 12
type Tubes = Int where 2 <= it <= 7

// These days are far enough off that none has passed, however many steps let time go by.
fn plan_for(day: Int) -> Plan {
  Plan { starts: time.Date.of(2099, 3, day) else panic("no such day") }
}

// There are few, so that an edit often puts back what was ordered.
const targets: List<Label> = ["HER2", "", "EGFR"]
const formats: List<Label> = ["Fab", "", "IgG1"]

type RunStep = lock | complete | delete | replan(Day)
type CatalogStep = add | remove | retire(Bool) | change_kind | retarget(Pick) | reformat(Pick)

// An order that's `as_listed` has each design as the kind that it is now, and not as it began.
type Step =
  | open(Tubes, Day)
  | order(Person, Pick, Pick, Pick, has_r1: Bool, as_listed: Bool)
  | cancel(Person, Pick)
  | on_run(Pick, RunStep)
  | on_design(Pick, is_reference: Bool, CatalogStep)
  | mark(Pick, Pick, Pick, has_reason: Bool)
  | unmark(Pick, Pick)
  | remake(Pick, Pick, by: Person?)
  | restore(Pick, by: Person?)
  | pass_85_hours
  | restart

// Each of these takes a step on both sides, and checks that both allow it or both refuse.

fn Model.order(edit self, people: [TestClient], by: Person, wanted: [Text], as_listed: Bool) {
  kinds = Map.of(wanted, it => (copy it, if as_listed { @design(it).kind } else { first_kind(it) }))
  choice = Choice {
    candidates: kinds.keys().filter(code => kinds.get(code) == :candidate),
    references: kinds.keys().filter(code => kinds.get(code) == :reference),
  }

  placing = Server.orders.place(NewOrder { about: Description { title: "Binding" }, choice })
  if @offers(choice.candidates, :candidate) and @offers(choice.references, :reference) {
    @orders.push(ModelOrder { by, choice, catalog: @designs })
    expect people[Int(by)].send(placing) == @orders.size
  } else {
    expect people[Int(by)].send(placing) fails e and e.kind is :invalid
  }
}

fn Model.cancel(edit self, people: [TestClient], by: Person, number: Int) {
  order = @orders[number - 1]
  canceling = Server.orders.cancel(Seen.of(standing(people[0], number)))
  if by != order.by and by is not :manager {
    expect people[Int(by)].send(canceling) fails e and e.kind is :forbidden
  } else if @status(order) is :waiting | :scheduled {
    people[Int(by)].send(canceling)
    for edit run in @runs { run.placed.retain(other => other != number) }
    @orders[number - 1] = ModelOrder { ..order, run: none, canceled: (by, 0) }
  } else {
    expect people[Int(by)].send(canceling) fails e and e.kind is :invalid
  }
}

// With no `by`, it's asked for by whoever canceled it.
fn Model.restore(edit self, people: [TestClient], number: Int, by: Person?) {
  order = copy @orders[number - 1]
  person = by else (order.canceled?.0 else order.by)
  asker = people[Int(person)]
  has_button = order.canceled is some((canceler, hours)) and canceler == person and hours <= 168
  if person == order.by or person is :manager {
    expect (asker.send(Server.restoring.offer(number)) is :until(_)) == has_button
  }

  is_remade_elsewhere = order.original is some(original) and @remakes_of(original).any(other => {
    it = @orders[other - 1]
    not it.is_canceled() and it.choice.candidates.any(code => order.choice.candidates.has(code))
  })

  if has_button
      and @offers(order.choice.candidates, :candidate)
      and @offers(order.choice.references, :reference)
      and not is_remade_elsewhere {
    restore_as(asker, number)
    @orders[number - 1].canceled = none
  } else {
    expect restore_as(asker, number) fails e and e.kind is :invalid | :forbidden
  }
}

// With no `by`, it's asked for by the original's scientist. `pick` has a bit for each candidate.
fn Model.remake(edit self, people: [TestClient], number: Int, pick: Pick, by: Person?) {
  original = copy @orders[number - 1]
  offer = people[Int(original.by)].send(Server.remakes.offer(number))
  remakable = @remakable(number)
  expect offer.candidates.filter(it => it.problem is none).map(it => copy it.code) == remakable

  var choice = Choice { references: original.choice.references }
  for i, code in original.choice.candidates {
    if (pick >> i) % 2 == 1 or (pick == 0 and remakable.has(code)) { choice.candidates.push(code) }
  }

  asker = people[Int(by else original.by)]
  ordering = Server.remakes.order(number, Seen.of(offer.differences), choice.candidates)
  if by is not none and by != original.by {
    expect asker.send(ordering) fails e and e.kind is :forbidden
  } else if not choice.candidates.is_empty()
      and choice.candidates.all(code => remakable.has(code))
      and @offers(choice.references, :reference) {
    remake = ModelOrder { by: original.by, choice, catalog: original.catalog, original: number }
    expect offer.differences.filter(it => remake.codes().has(it.code)) == @differences(remake)
    @orders.push(remake)
    expect asker.send(ordering) == @orders.size
  } else {
    expect asker.send(ordering) fails e and e.kind is :invalid
  }
}

fn ModelRun.mark(
  edit self,
  manager: TestClient,
  number: Int,
  tubes: List<Int>,
  reason: terms.Reason,
) {
  if @stage is not :open and tubes.all(tube => tube <= @tubes.size and @tubes[tube - 1] != "") {
    mark_as(manager, tubes, reason, run: number)
    for tube in tubes { @marks[tube] = reason }
  } else {
    expect mark_as(manager, tubes, reason, run: number) fails e
      and e.kind == if @is_deleted { :not_found } else { :invalid }
  }
}

fn ModelRun.send(self, manager: TestClient, number: Int, step: RunStep) {
  match step {
    :lock => lock_run(manager, number)
    :complete => manager.send(Server.production.complete(number))
    :delete => manager.send(Server.production.delete(number))
    :replan(day) =>
      _ = manager.send(Server.production.replan(number, Edit.of(plan_for(@day), plan_for(day))))
  }
}

fn ModelRun.take_step(edit self, manager: TestClient, number: Int, step: RunStep) {
  is_allowed = match step {
    :lock => @is_open() and not @placed.is_empty()
    :complete => @stage is :locked
    :delete => @is_open() and @placed.is_empty()
    :replan(_) => @is_open()
  }

  if not is_allowed {
    expect @send(manager, number, step) fails e
      and e.kind == if @is_deleted { :not_found } else { :invalid }
    return
  }

  @send(manager, number, step)
  match step {
    :lock => @stage = :locked
    :complete => @stage = :complete
    :delete => @is_deleted = true
    :replan(day) => @day = day
  }
}

fn ModelDesign.take_step(edit self, manager: TestClient, is_ordered: Bool, step: CatalogStep) {
  listed = manager.send(Server.catalog.list()).first_where(it => it.code == @code)
  adding = Server.catalog.add([@code], Details { kind: first_kind(@code) })
  entry = listed else {
    manager.send(adding)
    self = ModelDesign { code: @code, kind: first_kind(@code) }
    return
  }

  match step {
    :add => expect manager.send(adding) fails e and e.kind is :invalid
    :remove if is_ordered =>
      expect manager.send(Server.catalog.remove(Seen.of(entry))) fails e and e.kind is :invalid
    :remove => {
      manager.send(Server.catalog.remove(Seen.of(entry)))
      @is_listed = false
    }
    :retire(is_retired) => {
      manager.send(Server.catalog.set_retired(@code, is_retired))
      @is_retired = is_retired
    }
    :change_kind | :retarget(_) | :reformat(_) => {
      match step {
        :retarget(pick) => @target = targets[pick % targets.size]
        :reformat(pick) => @format = formats[pick % formats.size]
        else => @kind = if @kind is :candidate { :reference } else { :candidate }
      }

      change = Edit.of(entry.details, Details { kind: @kind, target: @target, format: @format })
      _ = manager.send(Server.catalog.update(@code, change))
    }
  }
}

// All but the last pick go to a number that suits the step, if there's one.
fn likely(numbers: [Int], pick: Pick, suits: fn(Int) -> Bool) -> Int {
  suited = numbers.filter(suits).reversed()
  if pick == 7 or suited.is_empty() {
    numbers[numbers.size - 1]
  } else {
    suited[pick % suited.size]
  }
}

// A pick counts back from the newest run or order, since the older ones are mostly finished.
fn Model.take_step(edit self, people: [TestClient], step: Step) {
  match step {
    :open(capacity, day) => {
      @runs.push(ModelRun { tubes: List.filled(capacity, Text("")), day })
      expect people[0].send(Server.production.open(capacity, plan_for(day))) == @runs.size
    }
    :order(by, a, b, c, has_r1, as_listed) => {
      wanted = [a, b, c].map(pick => Text(codes[pick])) + [if has_r1 { "R1" } else { "R2" }]
      @order(people, by, wanted, as_listed)
    }
    :cancel(by, pick) if not @orders.is_empty() =>
      @cancel(people, by, @orders.size - pick % @orders.size)
    :on_run(pick, run_step) if not @runs.is_empty() => {
      number = @runs.size - pick % @runs.size
      if @runs[number - 1].is_open() { @runs[number - 1].locked_catalog = @designs }
      @runs[number - 1].take_step(people[0], number, run_step)
    }
    :on_design(pick, is_reference, catalog_step) => {
      i = if is_reference { 8 + pick % 2 } else { pick }
      is_ordered = @orders.any(order => order.codes().has(codes[i]))
      @designs[i].take_step(people[0], is_ordered, catalog_step)
    }
    :mark(pick, a, b, has_reason) if not @runs.is_empty() => {
      all = List.filled_by(@runs.size, i => i + 1)
      number = likely(all, pick, it => @runs[it - 1].stage is not :open)
      @runs[number - 1].mark(
        people[0],
        number,
        [a + 1, b + 1],
        if has_reason { "Cloudy" } else { "" },
      )
    }
    :unmark(pick, a) if @runs.any(run => not run.marks.is_empty()) => {
      marked =
        List.filled_by(@runs.size, i => i + 1).filter(it => not @runs[it - 1].marks.is_empty())
      number = marked[pick % marked.size]
      edit marks = @runs[number - 1].marks
      tube = marks.keys()[a % marks.size]
      unmark_as(people[0], [tube], run: number)
      _ = marks.swap_remove(tube)
    }
    :remake(pick, candidates, by) if not @orders.is_empty() => {
      number = likely(@numbers(), pick, it => @has_failed_tube(@orders[it - 1]))
      @remake(people, number, candidates, by)
    }
    :restore(pick, by) if not @orders.is_empty() =>
      @restore(people, likely(@numbers(), pick, it => @orders[it - 1].is_canceled()), by)
    :pass_85_hours => {
      wait(85h)
      for edit order in @orders {
        if edit order.canceled is some(canceled) { canceled.1 += 85 }
      }
    }
    :restart => {
      kill()
      start([])
    }
    else => {}
  }

  @settle()
}

// ## Comparing

fn Model.expect_same_runs(self, member: TestClient) {
  for i, run in @runs {
    if run.is_deleted {
      expect member.send(Server.runs.one(i + 1)) fails e and e.kind is :not_found
      continue
    }

    shown = member.send(Server.runs.one(i + 1))
    expect (shown.stage, shown.plan, shown.capacity)
      == (run.stage, plan_for(run.day), run.tubes.size)
    var tubes = List<(Int, Text, Kind, List<Int>)>()
    for position, code in run.tubes {
      if code != "" {
        tubes.push((position + 1, code, @kind_in(run, code), @needing(run, code)))
      }
    }

    expect shown.tubes.map(it => (it.number, copy it.design, it.kind, copy it.needed_by)) == tubes
    expect shown.failures.map(it => (it.number, copy it.reason))
      == run.marks.map((tube, reason) => (tube, copy reason)).sorted()
  }
}

fn Model.expect_same_orders(self, people: [TestClient]) {
  numbers = @numbers()
  expect people[1].send(Server.runs.waiting()).map(it => (it.number, it.is_remake))
    == @queue().map(number => (number, @orders[number - 1].original is not none))

  for person in Person.all {
    shown = people[Int(person)].send(Server.comparisons.mine()).reversed()
    expect shown.map(it => it.number) == numbers.filter(number => @orders[number - 1].by == person)
    for it in shown {
      order = @orders[it.number - 1]
      expect (it.status, it.run) == (@status(order), order.run)
      expect Choice { candidates: it.candidates, references: it.references } == order.choice
      expect it.differs == not @differences(order).is_empty()
      expect (it.has_failed_tube, it.remake_of) == (@has_failed_tube(order), order.original)
      if it.differs or it.has_failed_tube or not @remakes_of(it.number).is_empty() {
        detail = people[Int(person)].send(Server.comparisons.one(it.number))
        expect detail.differences == @differences(order)
        expect detail.lost == @lost(order)
        expect detail.samples.map(sample => copy sample.failure)
          == order.codes().map(code => @reason_for(order, code))
        expect detail.remakes.map(remake => remake.number) == @remakes_of(it.number)
      }
    }
  }
}

fn Model.expect_same_catalog(self, member: TestClient) {
  shown = member.send(Server.catalog.list())
  expect shown.map(it => (Text(it.code), it.details.kind, it.is_retired))
    == @designs.filter(it => it.is_listed).map(it => (Text(it.code), it.kind, it.is_retired))

  for entry in shown {
    made = @runs.filter(run => run.stage is :complete and run.tubes.has(entry.code))
    expect entry.tubes_made == made.size
    expect entry.tubes_failed == made.count(run => run.reason_for(entry.code) is not none)
  }
}

// The last step is always a restart.
fn play_on_both(steps: List<Step>) {
  play(() => {
    Lab { manager, ann, bo, .. } = new_lab()
    var people: List<TestClient> = [manager, ann, bo]
    var model = Model { designs: codes.map(as_stocked) }
    for step in steps + [:restart] {
      model.take_step(people, step)

      // A session ends after 30 days.
      if step is :pass_85_hours { people = ["admin", "Ann", "Bo"].map(name => signed_in(name)) }
      model.expect_same_runs(people[2])
      model.expect_same_orders(people)
      model.expect_same_catalog(people[1])
    }
  })
}

test "the lab agrees with a plain model, before a restart and after" (steps: List<Step>) {
  set_time_limit(10m)
  play_on_both(steps)
}

// Generated lists are short, and seldom get as far as a queue. This has mostly orders.
fn busy_step(edit rng: random.Rng) -> Step {
  (a, b, c) = (Pick(rng.below(8)), Pick(rng.below(8)), Pick(rng.below(8)))
  (person, day, coin) = (Person.all[rng.below(3)], Day(10 + rng.below(3)), rng.below(2) == 0)
  match rng.below(56) {
    0..=3 => :open(Tubes(3 + rng.below(5)), day)
    4..=18 => :order(person, a, b, c, has_r1: coin, as_listed: rng.below(4) > 0)
    19..=28 => :cancel(if coin { :manager } else { person }, a)
    29 | 30 => :on_run(a, :lock)
    31 | 32 => :on_run(a, :complete)
    33 => :on_run(a, :delete)
    34 | 35 => :on_run(a, :replan(day))
    36 | 37 => :on_design(a, is_reference: b == 0, :retire(coin))
    38 => :on_design(a, is_reference: b == 0, :change_kind)
    39..=46 => :on_design(a, is_reference: b < 3, if coin { :retarget(c) } else { :reformat(c) })
    47..=53 => :restore(a, by: if b < 2 { person } else { none })
    54 => :pass_85_hours
    else => :on_design(a, is_reference: b == 0, if coin { :add } else { :remove })
  }
}

test "a busy lab agrees with the model" (seed: u64) {
  set_time_limit(2m)
  var rng = random.new(seed), steps = List<Step>()
  for _ in 0..72 { steps.push(busy_step(edit rng)) }
  play_on_both(steps)
}

// This has more locks than a busy lab, and many failures and remakes.
fn unlucky_step(edit rng: random.Rng) -> Step {
  (a, b, c) = (Pick(rng.below(8)), Pick(rng.below(8)), Pick(rng.below(8)))
  (low, coin) = (Pick(rng.below(4)), rng.below(2) == 0)
  match rng.below(36) {
    0 | 1 => :open(Tubes(4 + rng.below(4)), Day(10 + rng.below(3)))
    2..=4 => :on_run(Pick(rng.below(2)), :lock)
    5 => :on_run(low, :complete)
    6..=9 => :mark(a, low, if coin { low } else { b }, has_reason: c < 4)
    10 => :unmark(a, b)
    11..=17 =>
      :remake(a, if coin { 0 } else { b }, by: if c == 0 { Person.all[low % 3] } else { none })
    18 | 19 => :cancel(:manager, Pick(rng.below(2)))
    20 | 21 => :restore(low, by: none)
    else => busy_step(edit rng)
  }
}

test "an unlucky lab agrees with the model" (seed: u64) {
  set_time_limit(2m)
  var rng = random.new(seed), steps = List<Step>()
  for _ in 0..72 { steps.push(unlucky_step(edit rng)) }
  play_on_both(steps)
}

// Chance seldom empties a run, or leaves a design unordered, so this does both on purpose.
test "the lab agrees with the model when the newest run is deleted, and a design is put back" {
  play_on_both([
    :on_design(0, is_reference: false, :remove),
    :order(:ann, 0, 1, 1, has_r1: true, as_listed: true),
    :on_design(0, is_reference: false, :add),
    :order(:ann, 0, 1, 1, has_r1: true, as_listed: true),
    :on_design(0, is_reference: false, :retire(true)),
    :on_design(1, is_reference: false, :change_kind),
    :open(3, 10),
    :cancel(:ann, 0),
    :on_run(0, :delete),
    :restart,
    :open(4, 10),
    :order(:bo, 1, 2, 2, has_r1: false, as_listed: true),
    :on_run(0, :lock),
    :on_run(0, :complete),
    :cancel(:manager, 0),
  ])
}
