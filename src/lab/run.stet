// A production run. Its key is its number, and runs are numbered in the order they're opened.
import time
import server/store
import /share/terms { Label, Stage }
import ./rack { Designs, Rack }

pub data Run {
  starts: time.Date,
  label: Label,
  rack: Rack,
  stage: Stage = :open,
  locked_at: Moment? = none,
  completed_at: Moment? = none,
}

pub fn Run.takes(self, designs: Designs) -> Bool { @stage is :open and @rack.has_room_for(designs) }

pub data RunIndexes { stage: store.Index<Text> }

pub RunIndexes is store.Indexes<Int, Run> {
  fn add_keys(edit self, _number: Int, run: Run) { @stage.add(run.stage.name) }
}
