# Notes

## Rules that must always hold

### Who may see and do what
| Person | Sees | Does |
|-|-|-|
| A visitor, or someone who has joined and hasn't been let in | Nothing of the lab's | Looks after their own account |
| A scientist | The catalog, every run's tube list, who needs each tube and which have failed, the waiting list, and their own comparisons | Orders comparisons, renames, cancels or remakes their own, and undoes their own cancellations |
| A lab manager | All that, every comparison's title and notes, and the list of people | All that, and keeps the catalog, opens, locks and completes runs, marks failed tubes, downloads tube lists, cancels anyone's comparison, and lets scientists in |
| An admin | The same | All that, and gives out roles |

- Only a lab manager changes the catalog, or opens, reschedules, locks, completes or deletes a run.
- Only a lab manager marks a tube as failed, or takes a mark back.
- Nobody orders in someone else's name. Only a comparison's own scientist orders a remake of it, and nothing is remade unasked.
- Only its scientist or a lab manager can cancel a comparison, or read its title and notes.
- Nobody undoes someone else's cancellation, not even a manager or the comparison's scientist.

### Ordering
- An order has exactly the designs that its scientist typed, pasted or picked.

### Tubes
- A comparison is never split across runs: all of its designs and references have a tube in the one run that it's in.
- Each distinct design takes exactly one tube in a run, however many comparisons need it.
- A run's number of tubes is fixed when it's opened, and it never holds more.
- No tube is made that nobody needs.
- When one scientist cancels, any tube that another comparison still needs stays in place, under the same number.

### Placing
- A comparison goes in the earliest open run with room, and a design that's already in that run counts as free.
- The earliest run is the one with the earliest start date. Of two that start on one day, it's the one that was opened first.
- If no run has room, the comparison waits, whole. Nobody is left waiting while an open run has room for their comparison.
- A comparison has at least one candidate and one reference, and one of each is enough.
- Nobody orders, or has a comparison restored, while they have 500 comparisons waiting or in open runs.
- What was ordered never changes, and a comparison that has been placed never moves to another run, unless it's canceled and then restored.

### Restoring
- A cancellation can be undone for 7 days (168 hours), and no longer. Each new cancellation has its own 7 days.
- A restored comparison has the number, scientist, designs, references, title, notes and date of ordering that it had before, and a remake is still a remake.
- It's placed afresh, as a new order would be, and is refused if one of its designs is retired or has changed kind. If it waits, it has the place that its date of ordering gives it.
- Restoring takes no tube from anyone, and changes no other comparison's run. No room is saved for a canceled comparison.
- Whenever one can't be restored, the person is told why, and nothing changes.

### What's being made
- A scientist can always see when what's being made differs from what they ordered. Their comparison shows each design or reference whose target or format isn't what the catalog had when it was ordered, with both values, and it's marked in their list, whether it's under way or finished. An empty value counts like any other.
- What's being made is what the catalog has now while a comparison is waiting or scheduled, and what the locked tube list has from the lock on.
- The target and format that were ordered stay on record, however often the design is edited, and even if that's while the comparison is canceled.
- A remake counts as ordered with the targets and formats that its original was ordered with. If the catalog now differs, its scientist is told before they order.

### Failed tubes
- Only a filled tube of a locked or complete run can be marked as failed. If one of several can't be marked, none is.
- A mark is a result, and changes nothing that was locked. It's shown beside the tube list, and isn't in either CSV file.
- A failed tube's row in a tube list says so, on screen and on paper.
- A comparison is never called Ready while one of its tubes is marked as failed. Once its run is complete, it's Incomplete instead.
- A comparison's candidate is lost while its own tube is marked, or the tube of any of that comparison's references. Kinds are as they were ordered.

### Remakes
- A remake has only candidates that were lost when it was ordered, and all of the original's references, made afresh with them in one run.
- None of a comparison's candidates is in two of its remakes, leaving out canceled ones, so a remake isn't restored while another has one of its candidates. If a remake loses one too, it's remade from that remake.
- A remake is a comparison, so every rule about those holds for it. It counts toward the 500, it's refused if one of its designs is retired or has changed kind, and it takes no tube from one that's placed.
- Taking a mark back cancels no remake, and a later failure adds nothing to one.

### Runs and the catalog
- A run goes from open to locked to complete, and never back, since its tubes may already be in production.
- A manager can lock any open run that isn't empty, however many share it, but only with the tube list that they saw.
- Once a run is locked, its tube list never changes: each tube keeps its design, that design's kind, target and format, and the comparisons that need it. Nor do its start date, its label or its time of locking.
- The file for instruments says exactly what the tube list says, with no added mark and no byte-order mark.
- No comparison joins a locked run, or is canceled from one.
- A run's or a comparison's number is never used again.
- No two designs have the same code name, even in different capitals.
- A new code name has no hidden characters, no spaces but single plain ones, and no dash or minus sign but the plain hyphen. A name that's already listed stays, and can be ordered.
- Only designs in the catalog can be ordered, and one that has been ordered is never removed from it.

## Other rules
- When room appears, the waiting remakes are tried oldest first, and then the other waiting comparisons, oldest first. The waiting list is in that order, and the whole lab sees which are remakes. One that doesn't fit doesn't hold up a later one that does, and no room is saved for it.
- A new design takes the empty tube with the lowest number.
- A run has from 2 to 384 tubes. Its start date can't be set to a day that has ended in every time zone.
- A run doesn't close on its start date. It's marked as overdue, and takes orders until a manager locks it.
- An empty run can be deleted, and can't be locked.
- A code name is what's written on a tube, so it can't be edited. To mend a typo, remove the design and add it again.
- The blank Braille pattern (U+2800), the null notehead (U+1D159) and the object replacement character (U+FFFC) count as hidden characters.
- A hyphen bullet (⁃) or a horizontal line (─) in a new code name counts as a dash. A letter never does, even the ー of Japanese.
- The catalog says whether a design is a candidate or a reference, and it can only be ordered as that. A manager can change which it is, and earlier orders stay as they were.
- An open run's tube list shows each design's kind, target and format as the catalog has them now.
- A manager may edit a design that has been ordered, and it still takes one tube. Before they can save a new target or format, they're told how many waiting or scheduled comparisons have the design.
- A comparison has no notice or mark of a difference while it's canceled. None comes from editing a design's kind or notes, or from an edit that was made before the app had notices.
- A lock is refused if the tube list, the start date or the label isn't as the manager saw it, and a cancellation if the comparison has since been placed. They can look and press again.
- Changing a run's start date changes which run is filled first from then on. Nothing that's placed is moved.
- In the order form's lists, Enter takes exactly what was typed, in any capitals, as a comma does, even if it's part of a name or a target. A suggestion is only chosen by a click, or by the arrow keys and then Enter.
- One click on Place order sends the order once, with any name that's still in its field. If that can't be ordered, it says why and orders nothing. Neither an order nor a remake waits for its forecast.
- A comparison has at most 384 designs, counting its references.
- An unsent order or remake, and what's typed about a design or a comparison, stays on the device until it's sent or discarded, or its person signs out.
- A mark's reason is optional, and has up to 200 characters. The whole lab sees it, with who marked the tube and when, and color isn't the only sign. Marking a tube again replaces all three, even with no reason.
- Several marks can be taken back at once, and no record of them stays. That's refused if one of them isn't as the manager saw it.
- A tube list and a comparison's table show every column in a window 1,280 pixels wide, and a tube list fits upright A4 and US Letter, however long the text. Long text wraps, with nothing cut and no hyphen added. Short names stay on one line, and so does "3 · shared with 1 other". If a comparison's table needs the room, its rack goes below it.
- A printed row that fits on one sheet isn't split between two.
- Before completing a run, a manager is told how many of its tubes are marked. If that has changed by the time they confirm, they're asked again.
- The catalog shows how many of each design's tubes failed, out of those in complete runs. A mark in a locked run doesn't count until that's complete.
- A comparison with a failed tube is marked in its scientist's list at once, and shows which failed, why, and which candidates are lost. It stays Incomplete however its remakes turn out.
- The form for a remake starts with every lost candidate that isn't in a remake, isn't retired and is still a candidate. The remake is refused if it would have a difference of target or format that the form hadn't shown. They can look and press again.
- A remake starts with its original's title and notes, and each is edited apart from then on. Each links to the other, even once the remake is canceled, and the original says which candidates are in which remake.
- A canceled comparison's screen has a Restore button for the person who canceled it, and says until when. That last moment still counts. Anyone else who may see the screen, or anyone who comes too late, reads why there's no button.
- The button stays while a design, the limit of 500 or another remake is in the way, and pressing it says which.
- A manager who is no longer one can't restore someone else's comparison, since they may not see it.
- A remake can be restored even if its marks have been taken back, since its candidates were lost when it was ordered.
- Restoring leaves no record of the cancellation.
- A comparison that was canceled before the app had Restore can't be restored, unless all of its targets and formats happen to be on record, as a remake's are.
- Searching People, the catalog or finished comparisons finds every row that shows the words as a role, kind, status or badge, in any capitals. A disabled person is also found by `scientist`, `manager`, `admin` or `newcomer`, though their row doesn't show their role.
- A retired design can't be ordered.
- Retiring a design or disabling a scientist cancels nothing, so even a waiting comparison is still placed and made unless it's canceled.
- Nothing limits how often someone orders and cancels, and each comparison stays on record.
