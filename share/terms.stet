// The words that the server and the page both use for designs, runs and comparisons.
import unicode

// A form shows the message that follows each `where`.
pub type CodeName = Text
  where 1 <= it.char_count() <= 40 and unicode.trim(it) == it and it.lines().size == 1,
    "A code name has 1 to 40 characters, with no space at either end."

pub type Title = Text
  where not it.is_blank() and it.char_count() <= 120, "Give it a title of up to 120 characters."

pub type Label = Text where it.char_count() <= 60, "Keep this to 60 characters."
pub type Notes = Text where it.char_count() <= 2_000, "Keep the notes to 2,000 characters."
pub type Reason = Text where it.char_count() <= 200, "Keep the reason to 200 characters."

// A candidate is a protein to be tested, and a reference is a known one to measure it against.
pub table Kind | label: Str {
  candidate    | "Candidate"
  reference    | "Reference"
}

pub const max_tubes = 384

pub type Capacity = Int where 2 <= it <= max_tubes, "A run has from 2 to 384 tubes."

// How many comparisons one person can have waiting or in open runs. Each makes more work for every
// cancellation and new run. This is enough to order the largest run one design at a time.
pub const max_pending = 500

// For how long a cancellation can be undone.
pub const time_to_restore = 168h

pub table Stage | label: Str {
  open          | "Open"
  locked        | "Locked"
  complete      | "Complete"
}

// Where a comparison stands.
pub table Status | label: Str {
  waiting        | "Waiting for room"
  scheduled      | "Scheduled"
  in_production  | "In production"
  ready          | "Ready"
  incomplete     | "Incomplete"
  canceled       | "Canceled"
}

// Nothing more will be made for a comparison that has one of these.
pub fn Status.is_finished(self) -> Bool { self is :ready | :incomplete | :canceled }

// The status of a comparison in a run that's at this stage.
pub table Stage.status(self, has_failed_tube: Bool) -> Status {
  :open     | _     => :scheduled
  :locked   | _     => :in_production
  :complete | false => :ready
  :complete | true  => :incomplete
}
