// A manager's mark on a tube that failed. Its key is the run and the tube's design, which has just
// that one tube there. It's saved apart from the run, since a locked run never changes.
import server/store
import /share/terms { Reason }

pub data Failure { reason: Reason, marked_by: Text, marked_at: Moment }

pub data FailureIndexes { design: store.Index<Text> }

pub FailureIndexes is store.Indexes<(Int, Text), Failure> {
  fn add_keys(edit self, key: (Int, Text), _failure: Failure) { @design.add(key.1) }
}
