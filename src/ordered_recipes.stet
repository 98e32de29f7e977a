// The record of which target and format a comparison ordered for each of its designs. Only this
// file writes `State.ordered_recipes`, and a record is never changed or removed.
//
// An order leaves no record, since the catalog has what it ordered. One is made at three times:
// - A design's target or format is edited. Each waiting or scheduled comparison that has the design
//   gets a record of it.
// - A comparison is canceled. It gets a record of each of its designs, since edits pass it over.
// - A remake is ordered. It gets a record of each of its designs, as its original ordered them.
//
// If there's no record, what's being made is what was ordered. That's what the catalog has until
// the lock, and what the tube list has from then on. But a canceled comparison only lacks a record
// if an earlier release canceled it. What it ordered is then unknown, so it can't be restored.
part of state

// ## Making a record

// `recipe` is what the design has had until now. A comparison that has a record already has it from
// nearer to its order.
pub fn State.record_for_edit(edit self, code: Str, recipe: Recipe) {
  pending = @pending_with(code)
  for number in pending {
    if not @ordered_recipes.has((number, code)) { @ordered_recipes.put((number, code), recipe) }
  }
}

// Doing this now means that an edit has no more to save, however many have been canceled.
pub fn State.record_for_cancellation(edit self, number: Int, codes: [Text]) {
  claim identical(self, State { ..old self, ordered_recipes: @ordered_recipes })
  claim every code in codes { @ordered_recipes.row((number, code)) is not none }
  claim every other: Int, code: Text {
    identical(@ordered_recipes.row((other, code)), (old self).ordered_recipes.row((other, code)))
      or (other == number
        and (old self).ordered_recipes.row((other, code)) is none
        and @designs.row(code) is some(design)
        and @ordered_recipes.row((other, code)) == design.recipe())
  }

  for code in codes {
    if @ordered_recipes.has((number, code)) { continue }
    design = @designs.get(code) else panic("what was ordered is in the catalog")
    @ordered_recipes.put((number, code), design.recipe())
  }
}

// `recipes` has the original's `recipe_as_ordered` for each of `codes`.
pub fn State.record_for_remake(edit self, remake: Int, codes: [Text], recipes: [Recipe]) {
  proved require recipes.size == codes.size
  claim identical(self, State { ..old self, ordered_recipes: @ordered_recipes })
  claim every i, code in codes { @ordered_recipes.row((remake, code)) == recipes[i] }
  claim every number: Int, code: Text {
    identical(@ordered_recipes.row((number, code)), (old self).ordered_recipes.row((number, code)))
      or (number == remake and (old self).ordered_recipes.row((number, code)) is none)
  }

  for i, code in codes { @ordered_recipes.insert((remake, code), recipes[i]) }
}

// ## Reading it

pub fn State.recipe_if_recorded(self, number: Int, code: Str) -> Recipe? {
  @ordered_recipes.get((number, code))
}

// What a comparison that's in a run ordered for one of its designs, whether or not there's a
// record.
pub fn State.recipe_as_ordered(self, number: Int, code: Str) -> Recipe? {
  if @recipe_if_recorded(number, code) is some(recipe) { return recipe }
  some(:in_run(run)) = @comparisons.read(number, it => copy it.place) else return none
  @protein_in(run, code).map(protein => protein.recipe())
}

// Whether each of its designs has a record, as it must for the comparison to be restored.
pub fn State.has_all_on_record(self, number: Int, comparison: Comparison) -> Bool {
  claim result
    == every code in comparison.designs { @ordered_recipes.row((number, code)) is not none }

  comparison.designs.all(code => @ordered_recipes.has((number, code)))
}
