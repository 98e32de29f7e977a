// What a scientist orders. Its key is its number, and they're numbered in the order they come.
import server/store
import /share/terms { Notes, Title }
import ./rack { Designs }

// A comparison has one place, so it can't be in two runs.
pub type Place = waiting | in_run(Int) | canceled(by: Text, at: Moment)

// `designs` has all that's to be made, including the references. A remake has its original's number
// in `remake_of`.
pub data Comparison {
  scientist_id: Text,
  designs: Designs,
  references: List<Text>,
  ordered_at: Moment,
  place: Place = :waiting,
  remake_of: Int? = none,
}

pub fn Comparison.candidates(self) -> List<Text> { @designs.filter(it => not @references.has(it)) }

// What a comparison is for. It's saved apart, since the rest of the lab may not read it.
pub data Purpose { title: Title, notes: Notes = "" }

pub data ComparisonIndexes {
  scientist: store.Index<Text>,
  run: store.Index<Int>,
  waiting: store.Index<Bool>,
  design: store.Index<Text>,
  original: store.Index<Int>,
}

pub ComparisonIndexes is store.Indexes<Int, Comparison> {
  fn add_keys(edit self, _number: Int, comparison: Comparison) {
    claim every run: Int {
      @run.has(run) == ((old @run).has(run) or comparison.place == :in_run(run))
    }

    claim @waiting.has(true) == ((old @waiting).has(true) or comparison.place is :waiting)
    claim every code: Text {
      @design.has(code) == ((old @design).has(code) or comparison.designs.has(code))
    }

    claim every number: Int {
      @original.has(number) == ((old @original).has(number) or comparison.remake_of == number)
    }

    @scientist.add(comparison.scientist_id)
    if comparison.place is :in_run(run) { @run.add(run) }
    if comparison.place is :waiting { @waiting.add(true) }
    if comparison.remake_of is some(number) { @original.add(number) }
    for design in comparison.designs { @design.add(design) }
  }
}
