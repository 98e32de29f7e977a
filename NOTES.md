# Notes

## Rules that must always hold

### Who may see and do what
Nobody sees or does more than this table says.

| Person | Sees | Does |
|-|-|-|
| A visitor, or someone who has joined and hasn't been let in | Nothing of the lab's | Looks after their own account |
| A scientist | The catalog, every run's tube list, who needs each tube and which have failed, the waiting list, and their own comparisons with their titles and notes | Orders comparisons in their own name, renames, cancels or remakes their own, and undoes their own cancellations |
| A lab manager | All that, every comparison with its title and notes, and the list of people | All that, and keeps the catalog, opens, reschedules, locks, completes and deletes runs, marks failed tubes and takes marks back, downloads tube lists, cancels anyone's comparison, and lets scientists in |
| An admin | The same | All that, and gives out roles |

### Tubes and placing
- A comparison is never split: all of its designs and references have a tube in the one run that it's in.
- Each distinct design takes exactly one tube in a run, however many comparisons need it, and no tube is made that nobody needs.
- When one scientist cancels, any tube that another comparison still needs stays in place, under the same number.
- A comparison goes in the earliest open run with room, and a design that's already in that run counts as free. The earliest run is the one with the earliest start date. Of two that start on one day, it's the one that was opened first.
- If no run has room, the comparison waits, whole. Nobody is left waiting while an open run has room for their comparison.
- Placing one comparison takes no tube from another. One that has been placed never moves to another run, unless it's canceled and then restored.

### Ordering
These hold of a remake and of a restored comparison too.
- An order has exactly the designs that its scientist typed, pasted or picked, with at least one candidate and one reference. Those never change, and nothing is remade unasked.
- A design is only ordered, remade or restored while it's in the catalog as that kind, and isn't retired.
- Nobody orders, remakes or has a comparison restored while they have 500 comparisons waiting or in open runs.

### Restoring
- Only the person who canceled a comparison can restore it, and only while they may still see it. Each cancellation has its own 7 days for that, which are 168 hours, counting the last moment.
- A restored comparison has the number, scientist, designs, references, title, notes and date of ordering that it had before, and a remake is still a remake.
- It's placed as a new order would be, since no room is saved for it. If it waits, it has the place that its date of ordering gives it.
- Whenever one can't be restored, the person is told why, and nothing changes.

### What's being made
- What's being made, and what a tube list shows of a design's kind, target and format, is what the catalog has now until the run is locked. From then on it's what the catalog had at the lock.
- The target and format that were ordered stay on record, however often the design is edited, and even if that's while the comparison is canceled. A remake counts as ordered with its original's.
- A scientist can always see when those differ from what's being made. Their comparison shows each difference with both values, and it's marked in their list, whether it's under way or finished. An empty value counts like any other. For a remake, they're told before they order.

### Failed tubes and remakes
- Only a filled tube of a locked or complete run can be marked as failed. If one of several can't be marked, none is.
- A mark is a result, and changes nothing that was locked. The tube's row says that it failed, on screen and on paper, and neither CSV file does.
- A comparison is never called Ready while one of its tubes is marked. Once its run is complete, it's Incomplete instead, however its remakes turn out.
- A candidate is lost while its own tube is marked, or the tube of any of its comparison's references. Kinds are as they were ordered.
- A remake has only candidates that were lost when it was ordered, and all of the original's references, made afresh with them in one run. Later marks add nothing to it, and taking a mark back neither cancels it nor stops it from being restored.
- None of a comparison's candidates is in two of its remakes, leaving out canceled ones, so a remake isn't restored while another has one of its candidates. If a remake loses one too, it's remade from that remake.

### Runs and the catalog
- A run's number of tubes is fixed when it's opened, and it never holds more.
- A run goes from open to locked to complete, and never back, since its tubes may already be in production.
- A manager can lock any open run that isn't empty, however many share it, but only with the tube list, start date and label that they saw.
- Once a run is locked, those never change, and nor does its time of locking. No comparison joins it, or is canceled from it.
- The file for instruments says exactly what the tube list says, with no added mark and no byte-order mark.
- A run's or a comparison's number is never used again.
- No two designs have the same code name, even in different capitals, and one that has been ordered is never removed from the catalog.
- A new code name has no spaces but single plain ones, no dash or minus sign but the plain hyphen, and no hidden characters. Those are the ones that Unicode calls unprintable or ignorable, and the blank symbols U+2800, U+1D159 and U+FFFC. A hyphen bullet (⁃) or a horizontal line (─) counts as a dash, and a letter never does, even the ー of Japanese. A name that's already listed can be ordered, whatever it has.

## Other rules

### Runs
- A run has from 2 to 384 tubes, and a comparison has at most 384 designs, counting its references.
- A new design takes the empty tube with the lowest number.
- When room appears, the waiting remakes are tried oldest first, and then the other waiting comparisons, oldest first. The waiting list is in that order, and the whole lab sees which are remakes. One that doesn't fit doesn't hold up a later one that does, and no room is saved for it.
- A start date can't be set to a day that has ended in every time zone. Changing it changes which run is filled first from then on.
- A run whose start date has passed is marked as overdue, and takes orders until a manager locks it.
- An empty run can't be locked, and no other can be deleted.
- Before completing a run, a manager is told how many of its tubes are marked. If that has changed by the time they confirm, they're asked again.

### The catalog
- A code name is what's written on a tube, so it can't be edited. To mend a typo, remove the design and add it again.
- A manager can change whether a design is a candidate or a reference, and earlier orders stay as they were.
- Before a manager can save a design's new target or format, they're told how many waiting or scheduled comparisons have the design.
- A comparison shows no difference while it's canceled, and none from an edit that was made before the app had notices.

### Ordering, canceling and restoring
- One click on Place order sends the order once. If a name can't be ordered, it says why and orders nothing. Neither an order nor a remake waits for its forecast.
- An unsent order or remake, and what's typed about a design or a comparison, stays on the device until it's sent or discarded, or its person signs out.
- A cancellation is refused if the comparison has been placed since the person saw it. They can look and press again.
- The Restore button says until when it's offered. It stays while a design, the limit or another remake is in the way, and pressing it says which. Anyone else who may see the screen, or anyone who comes too late, reads why there's no button.
- Restoring leaves no record of the cancellation.
- A comparison that was canceled before the app had Restore can't be restored, unless all of its targets and formats happen to be on record, as a remake's are.

### Failed tubes and remakes
- A mark's reason is optional, and has up to 200 characters. The whole lab sees it, with who marked the tube and when, and color isn't the only sign. Marking a tube again replaces all three, even with no reason.
- Several marks can be taken back at once, and no record of them stays. That's refused if one of them isn't as the manager saw it.
- A comparison with a failed tube is marked in its scientist's list at once, and shows which failed, why, and which candidates are lost.
- The form for a remake starts with every lost candidate that can be remade. The remake is refused if it would have a difference of target or format that the form hadn't shown. They can look and press again.
- A remake starts with its original's title and notes, and each is edited apart from then on. Each links to the other, even once the remake is canceled, and the original says which candidates are in which remake.

### Tables
- A tube list and a comparison's table show every column in a window 1,280 pixels wide, and so does a printed tube list, however long the text. Long text wraps, with nothing cut and no hyphen added. Short names stay on one line, and so does "3 · shared with 1 other". If a comparison's table needs the room, its rack goes below it.
- A printed row that fits on one sheet isn't split between two.
- Searching People, the catalog or finished comparisons finds every row that shows the words as a role, kind, status or badge, in any capitals. A disabled person is also found by the role that their row doesn't show, such as `scientist`.
