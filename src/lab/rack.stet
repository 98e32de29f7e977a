// A run's tubes. Each tube remembers which comparisons need it, so a design is made once however
// many share it, and its tube is emptied only when the last of them is canceled.

// Code names, none of which comes twice.
pub type Designs = List<Text> where has_no_repeats(it)

pub fn has_no_repeats(codes: [Text]) -> Bool {
  claim result == every i in 0..codes.size {
    every j in 0..i { codes[i] != codes[j] }
  }

  var seen = Set<Text>()
  for code in codes {
    if not seen.add(code) { return false }
  }

  true
}

// `needed_by` has comparisons' numbers, in the order that they were placed.
pub data Tube { design: Text, needed_by: List<Int> } where not needed_by.is_empty()

// A tube's number is its position in `slots`, plus one. An empty tube is none.
pub data Rack { slots: List<Tube?> } where has_no_design_twice(slots)

pub fn holds(slot: Tube?, design: Str) -> Bool { slot is some(tube) and tube.design == design }

pub fn serves(slot: Tube?, comparison: Int) -> Bool {
  slot is some(tube) and tube.needed_by.has(comparison)
}

spec fn are_distinct(slots: [Tube?]) -> Bool {
  every i in 0..slots.size {
    every j in 0..i {
      if slots[i] is some(tube) { not holds(slots[j], tube.design) }
    }
  }
}

fn has_no_design_twice(slots: [Tube?]) -> Bool {
  claim result == are_distinct(slots)

  var seen = Set<Text>()
  for slot in slots {
    if slot is some(tube) and not seen.add(tube.design) { return false }
  }

  true
}

// The rack's `where` is also tested as it's read from the disk. This proves that it passes here.
fn rack_of(take slots: List<Tube?>) -> Rack {
  proved require are_distinct(slots)
  claim result.slots == slots

  Rack { slots }  // allow(slow-guard): It's one pass over the tubes.
}

pub fn Rack.new(capacity: Size) -> Rack {
  claim result.slots.size == capacity and every slot in result.slots { slot is none }

  rack_of(List.filled(capacity, none))
}

pub fn Rack.has(self, design: Str) -> Bool { @slots.any(slot => holds(slot, design)) }
pub fn Rack.is_empty(self) -> Bool { @slots.all(slot => slot is none) }
pub fn Rack.empty_count(self) -> Int { @slots.count(slot => slot is none) }
pub fn Rack.filled_count(self) -> Int { @slots.size - @empty_count() }

// Without sharing, each comparison would have had a tube of its own for each design.
pub fn Rack.tubes_saved(self) -> Int {
  @slots.sum(slot => if slot is some(tube) { tube.needed_by.size - 1 } else { 0 })
}

// A design that's already here is free.
pub fn Rack.new_tubes_for(self, designs: Designs) -> Int {
  designs.count(design => not @has(design))
}

pub fn Rack.has_room_for(self, designs: Designs) -> Bool {
  // There's room exactly when the designs that are here and those that aren't come to few enough.
  spec missing = designs.count(design => every slot in @slots { slot?.design != design })
  claim result == (@slots.count(slot => slot is not none) + missing <= @slots.size)

  @new_tubes_for(designs) <= @empty_count()
}

pub spec fn holds_other_than(slot: Tube?, designs: [Text]) -> Bool {
  slot is some(tube) and not designs.has(tube.design)
}

// Another way to say it: a comparison fits if it would fit beside the tubes that it has no use for.
pub proof fn room_is_what_others_leave(rack: Rack, designs: Designs) {
  claim rack.has_room_for(designs)
    == (designs.size + rack.slots.count(slot => holds_other_than(slot, designs)) <= rack.slots.size)

  shared_tubes_add_up(rack.slots, designs)
}

proof fn shared_tubes_add_up(slots: [Tube?], designs: Designs) {
  require are_distinct(slots)
  claim slots.count(slot => slot is not none)
      + designs.count(design => not slots.any(slot => holds(slot, design)))
    == designs.size + slots.count(slot => holds_other_than(slot, designs))

  last = slots.last() else return
  rest = slots[..slots.size - 1]
  shared_tubes_add_up(rest, designs)
  if last is some(tube) and designs.find(tube.design) is some(at) {
    count_differs_at(
      designs,
      at,
      design => not slots.any(slot => holds(slot, design)),
      design => not rest.any(slot => holds(slot, design)),
    )
  } else {
    count_same(
      designs,
      design => not slots.any(slot => holds(slot, design)),
      design => not rest.any(slot => holds(slot, design)),
    )
  }
}

// A tube that someone else adds may be shared, but it never makes room that wasn't there.
pub proof fn adding_makes_no_room(before: Rack, after: Rack, designs: Designs) {
  require keeps_tubes(before.slots, after.slots)
  claim if after.has_room_for(designs) { before.has_room_for(designs) }

  room_is_what_others_leave(before, designs)
  room_is_what_others_leave(after, designs)
}

// ## Booking and releasing

pub fn has_tube_for(slots: [Tube?], comparison: Int, design: Str) -> Bool {
  slots.any(slot => holds(slot, design) and serves(slot, comparison))
}

// Every tube is still in its place, for everyone who needed it.
pub spec fn keeps_tubes(before: [Tube?], after: [Tube?]) -> Bool {
  after.size == before.size and every i, slot in before {
    if slot is some(tube) {
      holds(after[i], tube.design) and every other in tube.needed_by { serves(after[i], other) }
    }
  }
}

// Nobody else is given a tube, and this comparison is given none but those for its designs.
pub spec fn adds_only(before: [Tube?], after: [Tube?], comparison: Int, designs: [Text]) -> Bool {
  after.size == before.size and every i, slot in after {
    if slot is some(tube) {
      every other in tube.needed_by {
        serves(before[i], other) or (other == comparison and designs.has(tube.design))
      }
    }
  }
}

// Gives a comparison a tube for each of its designs, sharing those that are already here.
pub fn Rack.book(edit self, comparison: Int, designs: Designs) {
  proved require @has_room_for(designs)

  claim every design in designs { has_tube_for(@slots, comparison, design) }
  claim keeps_tubes(old @slots, @slots)
  claim adds_only(old @slots, @slots, comparison, designs)

  // It uses just as many empty tubes as `new_tubes_for` said.
  claim @empty_count() == old @empty_count() - old @new_tubes_for(designs)

  var slots = copy @slots
  for done, design in designs {
    invariant every booked in designs[..done] { has_tube_for(slots, comparison, booked) }
    invariant keeps_tubes(@slots, slots)
    invariant adds_only(@slots, slots, comparison, designs)
    invariant slots.count(slot => slot is none)
      == @empty_count() - designs[..done].count(it => not @has(it))
    invariant every later in designs[done..] {
      slots.any(slot => holds(slot, later)) == @has(later)
    }

    book_tube(edit slots, comparison, design)
  }

  self = rack_of(slots)
}

fn book_tube(edit slots: List<Tube?>, comparison: Int, design: Str) {
  claim has_tube_for(slots, comparison, design) and keeps_tubes(old slots, slots)

  if slots.find_where(slot => holds(slot, design)) is some(shared) {
    if edit slots[shared] is some(tube) { tube.needed_by.push(comparison) }
    return
  }

  first_empty = slots.find_where(slot => slot is none) else never
  slots[first_empty] = Tube { design, needed_by: [comparison] }
}

// Takes a comparison out, and empties the tubes that only it needed.
pub fn Rack.release(edit self, comparison: Int) {
  claim @slots.size == old @slots.size

  // A tube that another comparison needs stays in place, and stays theirs.
  claim every i, slot in old @slots {
    if slot is some(tube) {
      every other in tube.needed_by {
        if other != comparison { holds(@slots[i], tube.design) and serves(@slots[i], other) }
      }
    }
  }

  // Any tube that's left is there for another comparison that needed it before.
  claim every i, slot in @slots {
    if slot is some(tube) {
      every other in tube.needed_by { other != comparison and serves((old @slots)[i], other) }
    }
  }

  claim every other: Int, design: Text {
    has_tube_for(@slots, other, design)
      == (other != comparison and has_tube_for(old @slots, other, design))
  }

  self = rack_of(@slots.map(slot => without(slot, comparison)))
}

fn without(slot: Tube?, comparison: Int) -> Tube? {
  tube = try slot
  needed_by = tube.needed_by.filter(other => other != comparison)
  if needed_by.is_empty() { none } else { Tube { design: tube.design, needed_by } }
}
