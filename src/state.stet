// What the server saves. Rows are held in memory, and each change is synced to a log on disk before
// the reply is sent.
part ordered_recipes
part rules
part valid

import server/members
import server/private_rows { Private }
import server/saved_state { Tx }
import server/store
import /share/terms { Kind, max_pending, max_tubes, time_to_restore }
import ./lab/comparison { Comparison, ComparisonIndexes, Purpose }
import ./lab/design { Design, DesignIndexes, Protein, Recipe, has_odd_dash, is_legible }
import ./lab/failure { Failure, FailureIndexes }
import ./lab/rack { Designs, Tube, adds_only, has_tube_for, holds, keeps_tubes, serves }
import ./lab/run { Run, RunIndexes }
import ./roles { Role }

// A form shows the message that follows each `where`.
pub type UserName = Text
  where not it.is_blank() and it.char_count() <= 100, "Enter a name of up to 100 characters."

// Queries read these tables through access.stet.
pub type State {
  // By user id. Show these to others, and not email addresses.
  pub names: store.Table<Text, UserName> = store.Table(),
  pub designs: store.Table<Text, Design, store.InMemory, DesignIndexes> = store.Table(),
  pub runs: store.Table<Int, Run, store.InMemory, RunIndexes> = store.Table(),
  pub comparisons: store.Table<Int, Comparison, store.InMemory, ComparisonIndexes> = store.Table(),
  pub purposes: store.Table<Int, Private<Purpose>> = store.Table(),  // by comparison

  // By run and code name. Editing a design leaves here what each locked run had of it.
  pub locked_proteins: store.Table<(Int, Text), Protein> = store.Table(),

  // By comparison and code name. ordered_recipes.stet says when there's a row.
  pub ordered_recipes: store.Table<(Int, Text), Recipe> = store.Table(),

  // By run and code name.
  pub failures: store.Table<(Int, Text), Failure, store.InMemory, FailureIndexes> = store.Table(),
  pub last_run: Int = 0,
  pub last_comparison: Int = 0,
}

pub fn State.open_runs(self) -> List<(Int, Run)> {
  claim every (number, run) in result { @runs.row(number) == run }
  claim every number: Int {
    if @runs.row(number) is some(run) and run.stage is :open { result.has((number, run)) }
  }

  @runs.all_with_key(it => it.stage, "open").to_list()
}

pub fn State.is_remake(self, number: Int) -> Bool {
  claim result == (@comparisons.row(number)?.remake_of is not none)

  @comparisons.read(number, it => it.remake_of is not none) == true
}

// A remake goes before any other comparison, and otherwise the older goes first.
pub spec fn State.goes_before(self, first: Int, second: Int) -> Bool {
  if @is_remake(first) == @is_remake(second) { first < second } else { @is_remake(first) }
}

// They're in the order of their turns.
pub fn State.waiting_numbers(self) -> List<Int> {
  claim every number: Int {
    result.has(number) == (@comparisons.row(number)?.place == :waiting)
  }

  claim every i in 0..result.size {
    every j in 0..i { @goes_before(result[j], result[i]) }
  }

  oldest_first = @comparisons.all_with_key(it => it.waiting, true).keys()
  remakes = oldest_first.filter(it => @is_remake(it))
  others = oldest_first.filter(it => not @is_remake(it))
  prove every i in 0..remakes.size {
    every j in 0..i { remakes[j] < remakes[i] }
  }

  prove every i in 0..others.size {
    every j in 0..i { others[j] < others[i] }
  }

  remakes + others
}

// Whether a comparison is waiting, or in a run that's still open.
pub fn State.is_pending(self, number: Int) -> Bool {
  match @comparisons.read(number, it => copy it.place) {
    some(:waiting) => true
    some(:in_run(run)) => @runs.read(run, it => it.stage) == :open
    else => false
  }
}

pub fn State.pending_count(self, scientist_id: Str) -> Int {
  @comparisons.all_with_key(it => it.scientist, scientist_id).keys().count(it => @is_pending(it))
}

// The comparisons that would get another protein if this design's recipe were changed.
pub fn State.pending_with(self, code: Str) -> List<Int> {
  claim every number: Int {
    result.has(number)
      == (@comparisons.row(number) is some(it)
        and it.designs.has(code)
        and (it.place is :waiting or (it.place is :in_run(run) and @runs.row(run)?.stage == :open)))
  }

  @comparisons.all_with_key(it => it.design, code).keys().filter(number => @is_pending(number))
}

// The runs that have a tube of this design, and are locked or complete.
pub fn State.locked_runs_with(self, code: Str) -> List<Int> {
  claim every number: Int {
    result.has(number)
      == (@runs.row(number) is some(run) and run.stage is not :open and run.rack.has(code))
  }

  @runs.all().keys().filter(number => {
    @runs.read(number, run => run.stage is not :open and run.rack.has(code)) == true
  })
}

// What this run's tube list says of a design. It follows the catalog until the run is locked.
pub fn State.protein_in(self, run: Int, code: Str) -> Protein? {
  if @locked_proteins.get((run, code)) is some(protein) { return protein }
  @designs.get(code).map(design => design.protein())
}

pub spec fn State.has_failed(self, comparison: Comparison, code: Str) -> Bool {
  comparison.designs.has(code)
    and comparison.place is :in_run(run)
    and @failures.row((run, code)) is not none
}

// Those of a comparison's designs and references whose tubes are marked as failed.
pub fn State.failed_in(self, comparison: Comparison) -> List<Text> {
  claim every code: Text { result.has(code) == @has_failed(comparison, code) }

  :in_run(run) = comparison.place else return []
  if @failures.count_under(run) == 0 { return [] }  // So it costs little unless a tube has failed.
  comparison.designs.filter(code => @failures.has((run, code)))
}

// A candidate is only measured against the references from its own run, so it needs all of them.
pub spec fn State.has_lost(self, comparison: Comparison, code: Str) -> Bool {
  comparison.designs.has(code)
    and not comparison.references.has(code)
    and (@has_failed(comparison, code)
      or any reference in comparison.references { @has_failed(comparison, reference) })
}

pub fn State.lost_by(self, comparison: Comparison) -> List<Text> {
  claim every code: Text { result.has(code) == @has_lost(comparison, code) }

  failed = @failed_in(comparison)
  if failed.any(code => comparison.references.has(code)) { comparison.candidates() } else { failed }
}

// A comparison's remakes, leaving out those that were canceled.
pub fn State.standing_remakes_of(self, original: Int) -> List<(Int, Comparison)> {
  claim every number: Int, it: Comparison {
    result.has((number, it))
      == (@comparisons.row(number) == it
        and it.remake_of == original
        and it.place is not :canceled(_, _))
  }

  remakes = @comparisons.all_with_key(it => it.original, original).to_list()
  remakes.filter(((_, it)) => it.place is not :canceled(_, _))
}

pub State is store.Tables

pub const database = saved_state.Database<State>.new()

// Users sign in with an email address that they've shown is theirs. Their session is in a cookie.
pub const store_options: saved_state.Options = saved_state.Options {
  members: members.Options {
    token_transport: :cookie,
    names: :confirmed_emails,
    // So that an admin who leaves can be removed by another. Any admin can then demote or disable
    // the rest.
    top_role: Role.admin.rank(),
  },
}

pub State is saved_state.Stored {
  keeps_members = true
  keeps_jobs = true
  staff_role = Role.manager.rank()  // The lowest rank for an export that takes `Staff`.

  // Every change has to pass these, or nothing is saved. They're also proved for every mutation,
  // including any that's added later. rules.stet spells each one out, under the same heading.
  fn rules(before: State, after: State, edit tx: Tx) {
    // A new table won't compile until it's listed here, which is the time to give it its rules.
    State {
      names: _,
      designs: _,
      runs: _,
      comparisons: _,
      purposes: _,
      locked_proteins: _,
      ordered_recipes: _,
      failures: _,
      last_run: _,
      last_comparison: _,
    } = after

    // ## People

    kept_sets_own_name =
      tx.keeps_rule("only a manager can set someone else's name", sets_own_name(before, after, tx))
    proved require kept_sets_own_name

    // ## The catalog

    kept_may_change_catalog =
      tx.keeps_rule("only a manager changes the catalog", may_change_catalog(before, after, tx))
    proved require kept_may_change_catalog

    kept_adds_legible_codes =
      tx.keeps_rule("a code name has no hidden characters", adds_legible_codes(before, after))
    proved require kept_adds_legible_codes

    kept_adds_plain_hyphens = tx.keeps_rule(
      "a code name has no dash but the plain hyphen",
      adds_plain_hyphens(before, after),
    )
    proved require kept_adds_plain_hyphens

    // ## Runs

    kept_may_change_runs = tx.keeps_rule(
      "only a manager opens, plans, locks or deletes a run",
      may_change_runs(before, after, tx),
    )
    proved require kept_may_change_runs

    kept_run_sizes =
      tx.keeps_rule("a run's number of tubes is fixed", keeps_run_sizes(before, after))
    proved require kept_run_sizes

    kept_stages_advance =
      tx.keeps_rule("a run goes from open to locked to complete", stages_advance(before, after))
    proved require kept_stages_advance

    kept_records_times = tx.keeps_rule(
      "a run keeps the times when it was locked and completed",
      records_times(before, after, tx),
    )
    proved require kept_records_times

    kept_locks_filled_runs =
      tx.keeps_rule("an empty run isn't locked", locks_filled_runs(before, after))
    proved require kept_locks_filled_runs

    // ## Locked runs

    kept_locked_runs =
      tx.keeps_rule("a locked run's tube list never changes", keeps_locked_runs(before, after))
    proved require kept_locked_runs

    kept_locked_proteins = tx.keeps_rule(
      "a locked tube's kind, target and format never change",
      keeps_locked_proteins(before, after),
    )
    proved require kept_locked_proteins

    kept_locked_plans = tx.keeps_rule(
      "a locked run's start date and label never change",
      keeps_locked_plans(before, after),
    )
    proved require kept_locked_plans

    kept_locked_orders = tx.keeps_rule(
      "no comparison joins or leaves a locked run",
      keeps_locked_orders(before, after),
    )
    proved require kept_locked_orders

    // ## Failed tubes

    kept_may_mark = tx.keeps_rule(
      "only a manager marks a tube, in their own name, or takes a mark back",
      may_mark(before, after, tx),
    )
    proved require kept_may_mark

    kept_marks_locked_tubes = tx.keeps_rule(
      "only a filled tube of a locked or complete run is marked",
      marks_locked_tubes(before, after),
    )
    proved require kept_marks_locked_tubes

    // ## Ordering

    kept_orders_for_self =
      tx.keeps_rule("nobody orders in someone else's name", orders_for_self(before, after, tx))
    proved require kept_orders_for_self

    kept_describes_own =
      tx.keeps_rule("only its scientist describes a comparison", describes_own(before, after, tx))
    proved require kept_describes_own

    kept_orders =
      tx.keeps_rule("an order never changes, or moves to another run", keeps_orders(before, after))
    proved require kept_orders

    kept_orders_whats_offered = tx.keeps_rule(
      "a design is only ordered as the kind that it is, and not once it's retired",
      orders_whats_offered(before, after),
    )
    proved require kept_orders_whats_offered

    kept_orders_within_limit = tx.keeps_rule(
      "nobody orders while they have 500 comparisons waiting or in open runs",
      orders_within_limit(before, after),
    )
    proved require kept_orders_within_limit

    // ## Canceling and restoring

    kept_may_cancel = tx.keeps_rule(
      "only its scientist or a manager cancels a comparison",
      may_cancel(before, after, tx),
    )
    proved require kept_may_cancel

    kept_may_restore = tx.keeps_rule(
      "only whoever canceled a comparison restores it, within 7 days",
      may_restore(before, after, tx),
    )
    proved require kept_may_restore

    kept_restores_whats_on_record = tx.keeps_rule(
      "a comparison is only restored if all that it ordered is on record",
      restores_whats_on_record(before, after),
    )
    proved require kept_restores_whats_on_record

    // ## Tubes and placing

    kept_needed_tubes =
      tx.keeps_rule("a tube that's still needed stays in place", keeps_needed_tubes(before, after))
    proved require kept_needed_tubes

    kept_places_whole = tx.keeps_rule("a comparison is placed whole", places_whole(before, after))
    proved require kept_places_whole

    kept_places_earliest = tx.keeps_rule(
      "a comparison goes in the earliest run with room",
      places_earliest(before, after),
    )
    proved require kept_places_earliest

    // ## Remakes

    kept_remakes_own =
      tx.keeps_rule("only its scientist remakes a comparison", remakes_own(before, after))
    proved require kept_remakes_own

    kept_remakes_whats_lost = tx.keeps_rule(
      "a remake has only lost candidates, and all of the original's references",
      remakes_whats_lost(before, after),
    )
    proved require kept_remakes_whats_lost

    kept_remakes_once = tx.keeps_rule(
      "a candidate isn't in two of a comparison's remakes",
      remakes_once(before, after),
    )
    proved require kept_remakes_once

    // ## The record of what was ordered

    kept_ordered_recipes = tx.keeps_rule(
      "the target and format that were ordered stay on record",
      keeps_ordered_recipes(before, after),
    )
    proved require kept_ordered_recipes

    kept_remakes_as_ordered = tx.keeps_rule(
      "a remake counts as ordered with its original's targets and formats",
      remakes_as_ordered(before, after),
    )
    proved require kept_remakes_as_ordered

    // ## Sizes and numbers

    kept_sizes_are_in_range = tx.keeps_rule(
      "a run has 2 to 384 tubes, and no comparison needs more",
      sizes_are_in_range(before, after),
    )
    proved require kept_sizes_are_in_range

    kept_numbers_go_up = tx.keeps_rule("a number is never used again", numbers_go_up(before, after))
    proved require kept_numbers_go_up

    // ## The rows stay valid

    // Each plain guard in `invariants` claims to pass a valid state, so none refuses a mutation.
    if not tx.skips_proof {
      proved require if before.is_valid() { after.is_valid() }
    }
  }

  // These hold of all the rows. They're tested after every change, and when a new release starts.
  fn invariants(before: State, after: State, edit checks: saved_state.Checks) {
    // ## Tubes and places

    checks.guard_rule("a comparison is never split", comparisons_are_whole(before, after))
    checks.guard_rule("no tube is made that nobody needs", tubes_are_needed(before, after))
    checks.guard_rule("nobody waits while a run has room", nobody_waits_needlessly(before, after))

    // ## Comparisons and their numbers

    kept_orders_are_in_catalog =
      checks.keeps_rule("what was ordered is in the catalog", orders_are_in_catalog(before, after))
    proved require kept_orders_are_in_catalog

    kept_orders_are_comparable = checks.keeps_rule(
      "a comparison has a candidate and a reference, and its references are among its designs",
      orders_are_comparable(before, after),
    )
    proved require kept_orders_are_comparable

    kept_purposes_have_owners = checks.keeps_rule(
      "a comparison has a title, which is private to its scientist",
      purposes_have_owners(before, after),
    )
    proved require kept_purposes_have_owners

    kept_numbers_are_counted =
      checks.keeps_rule("every number has been counted", numbers_are_counted(before, after))
    proved require kept_numbers_are_counted

    // ## The rows that a release starts on

    checks.guard_rule("the rows agree at the start", starts_valid(before, after))
    proved require if before.is_valid() and checks.have_passed() { after.is_valid() }
  }
}
