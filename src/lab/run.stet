// A production run. Its key is its number, and runs are numbered in the order they're opened.
import time
import server/store
import /share/terms { Label, Stage }
import ./rack { Designs, Rack }

pub data Run {
  starts: time.Date,
  label: Label,
  rack: Rack,
  stage: Stage = :open,
  locked_at: Moment? = none,
  completed_at: Moment? = none,
}

pub fn Run.takes(self, designs: Designs) -> Bool { @stage is :open and @rack.has_room_for(designs) }

// `made` has the designs of a run that's complete.
pub data RunIndexes { stage: store.Index<Text>, made: store.Index<Text> }

pub RunIndexes is store.Indexes<Int, Run> {
  fn add_keys(edit self, _number: Int, run: Run) {
    claim every name: Text {
      @stage.has(name) == ((old @stage).has(name) or name == run.stage.name)
    }

    @stage.add(run.stage.name)
    if run.stage is not :complete { return }
    for slot in run.rack.slots {
      if slot is some(tube) { @made.add(tube.design) }
    }
  }
}
