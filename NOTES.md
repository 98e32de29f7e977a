# Notes

## Open questions
There are none.

## Rules that must always hold

### Who may see and do what
| Person | Sees | Does |
|-|-|-|
| A visitor, or someone who has joined and hasn't been let in | Nothing of the lab's | Looks after their own account |
| A scientist | The catalog, every run's tube list and who needs each tube, the waiting list, and their own comparisons | Orders comparisons, and renames or cancels their own |
| A lab manager | All that, every comparison's title and notes, and the list of people | All that, and keeps the catalog, opens, locks and completes runs, downloads tube lists, cancels anyone's comparison, and lets scientists in |
| An admin | The same | All that, and gives out roles |

- Only a lab manager changes the catalog, or opens, reschedules, locks, completes or deletes a run.
- Nobody orders in someone else's name.
- Only its scientist or a lab manager can cancel a comparison, or read its title and notes.

### Tubes
- A comparison is never split across runs: all of its designs and references have a tube in the one run that it's in.
- Each distinct design takes exactly one tube in a run, however many comparisons need it.
- A run's number of tubes is fixed when it's opened, and it never holds more.
- No tube is made that nobody needs.
- When one scientist cancels, any tube that another comparison still needs stays in place, under the same number.

### Placing
- A comparison goes in the earliest open run with room, and a design that's already in that run counts as free.
- The earliest run is the one with the earliest start date. Of two that start on one day, it's the one that was opened first.
- If no run has room, the comparison waits, whole. Nobody is left waiting while an open run has room for their comparison.
- A comparison has at least one candidate and one reference, and one of each is enough.
- Nobody orders while they have 500 comparisons waiting or in open runs.
- What was ordered never changes, and a comparison that has been placed never moves to another run.

### What's being made
- A scientist can always see when what's being made differs from what they ordered. Their comparison shows each design or reference whose target or format isn't what the catalog had when it was ordered, with both values, and it's marked in their list, whether it's under way or finished. An empty value counts like any other.
- What's being made is what the catalog has now while a comparison is waiting or scheduled, and what the locked tube list has from the lock on.
- The target and format that were ordered stay on record, however often the design is edited.

### Runs and the catalog
- A run goes from open to locked to complete, and never back, since its tubes may already be in production.
- A manager can lock any open run that isn't empty, however many share it, but only with the tube list that they saw.
- Once a run is locked, its tube list never changes: each tube keeps its design, that design's kind, target and format, and the comparisons that need it. Nor do its start date, its label or its time of locking.
- The file for instruments says exactly what the tube list says, with no added mark and no byte-order mark.
- No comparison joins a locked run, or is canceled from one.
- A run's or a comparison's number is never used again.
- No two designs have the same code name, even in different capitals.
- A new code name has no hidden characters, no spaces but single plain ones, and no dash or minus sign but the plain hyphen. A name that's already listed stays, and can be ordered.
- Only designs in the catalog can be ordered, and one that has been ordered is never removed from it.

## Other rules
- When room appears, the waiting comparisons are tried oldest first. One that doesn't fit doesn't hold up a later one that does, and no room is saved for it.
- A new design takes the empty tube with the lowest number.
- A run has from 2 to 384 tubes. Its start date can't be set to a day that has ended in every time zone.
- A run doesn't close on its start date. It's marked as overdue, and takes orders until a manager locks it.
- An empty run can be deleted, and can't be locked.
- A code name is what's written on a tube, so it can't be edited. To mend a typo, remove the design and add it again.
- A hyphen bullet (⁃) or a horizontal line (─) in a new code name counts as a dash. A letter never does, even the ー of Japanese.
- The catalog says whether a design is a candidate or a reference, and it can only be ordered as that. A manager can change which it is, and earlier orders stay as they were.
- An open run's tube list shows each design's kind, target and format as the catalog has them now.
- A manager may edit a design that has been ordered, and it still takes one tube. Before they can save a new target or format, they're told how many waiting or scheduled comparisons have the design.
- A canceled comparison has no notice or mark of a difference. None comes from editing a design's kind or notes, or from an edit that was made before the app had notices.
- A lock is refused if the tube list, the start date or the label isn't as the manager saw it, and a cancellation if the comparison has since been placed. They can look and press again.
- Changing a run's start date changes which run is filled first from then on. Nothing that's placed is moved.
- A comparison has at most 384 designs, counting its references.
- An unsent order, and what's typed about a design or a comparison, stays on the device until it's sent or discarded, or its person signs out.
- A retired design can't be ordered.
- Retiring a design or disabling a scientist cancels nothing, so even a waiting comparison is still placed and made unless it's canceled.
- Nothing limits how often someone orders and cancels, and each comparison stays on record.
