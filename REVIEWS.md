# Reviews
Each review describes the commit that it names. The five bugs below have since been mended, as have the wide comparison table and the split printed row. NOTES.md's open question is settled. The owner has left the rest as it is.

## 2027-01-09, of 852b490
**Tried** with the built server, in Chromium and in scenes:
- A visitor, a newcomer, another scientist, and a manager who reaches for an admin's account.
- Six restores at once, and one repeated after a kill. Three people ordering, canceling and restoring through five kills. A second server on the same data, data behind a link, and a log cut short.
- Odd code names in the catalog, the order form and both CSV files. Printing, Back with a dialog open, two drafts at once, two managers editing one design, and another person signing in after a session ends.
- 384 tubes, 20,000 designs, 4,000 waiting comparisons and 10,000 cancellations.

No comparison was split, no saved change was lost, and nobody could read or change what wasn't theirs. I found no bug in restoring.

### Bugs
**1. Typing a whole code name and pressing Enter can order a different design.**
- Input: the catalog has the candidates KES-1, KES-10, KES-2 and KES-20, and KES-2 is retired. On the order form, give a title and a reference. In "Designs to test", type `KES-2` and press Enter. Press Place order.
- Right answer: "KES-2 has been retired.", as the form says if the name ends with a comma instead. A retired design can't be ordered (NOTES.md), and the scientist never asked for KES-20.
- What it did: it chose KES-20, ordered it and gave it a tube. There was no warning, and the only sign was the extra digit on the chip.
- It also happens with nothing retired. Type `KES-1` and Enter twice, as someone might in a long list. That should order KES-1 once. It ordered KES-1 and KES-10.

**2. A code name can have a blank that can't be seen, so one name takes two tubes.** This is unlikely by accident.
- Input: KES-7 is listed. In "Add designs", paste `KES-7` followed by U+2800, the blank Braille pattern. On the next line, paste U+2800 alone.
- Right answer: both are refused. "A new code name has no hidden characters, no spaces but single plain ones" (NOTES.md).
- What it did: it added both. Once all three were ordered, the tube list showed KES-7 in tubes 1 and 3, and no name for tube 4.

### For the owner to decide
Gaps that README.md or NOTES.md names:
- **A long enough waiting list stops a large run from being opened.** With 3,000 comparisons of the same 384 designs waiting, which is six people at their limit, opening a run of 384 tubes was refused after 10 s of CPU time, and nothing was saved. With 2,500 it took 9.7 s, and a cancellation in that run took 6.5 s. With 1,000 each took 1.8 s.
- **Cancellations pile up without limit.** A script ordered and canceled 10,000 of the largest comparisons in a minute. The server grew to 400 MB, and that person's list of comparisons, which is their first screen, was refused as too large. It still worked at 5,000, and the manager could work throughout.
- **Letters that look alike make two designs.** KES-7 was listed again with a Cyrillic Е.
- **The file for spreadsheets leaves OCT4 unmarked,** so it may be read as a date. The file for instruments has `=1+1` as it is, so it's unsafe to open in a spreadsheet.
- **A retired design is still made, and the tube list doesn't say that it's retired.** A disabled scientist's comparison is still placed too, and a manager who canceled it can restore it.
- **Changing a design's kind gives no notice.** R1 was ordered as a reference and then listed as a candidate. The open run's tube list then had no reference at all, and the comparison showed no difference.
- **NOTES.md's open question** works as it says. The restore is refused with "A is already in remake #5."

Others, which may be as you want them:
- **A pasted cell is split at a comma.** "Add designs" invites a column from a spreadsheet, and the cell `Anti-HER2, clone 4D5` added two designs, `Anti-HER2` and `clone 4D5`. They show as two chips first.
- **Searching the catalog drops earlier ticks.** Tick A and B, search for R1 and tick it. Only R1 is then ticked, and A and B don't come back when the search is cleared.
- **A manager's printout of a run has every comparison's title,** though the order form says that only its scientist and the managers can read it. That matters if the sheet goes to the bench or to a vendor.
- **A remake's draft isn't put back if one of its candidates is retired meanwhile.** A, B and C were lost, and B was unticked. After C was retired and the page reloaded, B was ticked again, with a note that ended "You removed a row."
- **Code names of 40 characters push a comparison's table sideways** at 1,280 pixels. "shared with 1 other" stays on one line, but its end and the Result column have to be scrolled to.

## 2027-01-09, of 4ef5e77
The code hasn't changed since the review above, so its two bugs are still open.

**Tried** with the built server, by its calls and in Chromium:
- Joining while invited or disabled, inviting someone again, and demoting a manager who has another's comparison open. Signing out with other tabs open, and with the server down.
- An order and a catalog edit while the question about locking is open. Marks and edits while a remake's form is open, and an old draft of a design after another manager's edit. Sorting ticked tubes, double clicks, and a cancellation sent while the server is down.
- Pasting up to 5,000 code names, ordering 384 from the catalog's ticks, odd dates and numbers of tubes, three time zones, each table's search, a phone's width, and printing long names.
- Plain HTTP as on a local network, many tabs, and saves that the disk refuses.

Nothing was ordered twice or locked unseen, no saved change was lost, and I found no bug in the server. I couldn't try backups, since `stet deploy docker` didn't run here.

### Bugs
None of these harms what's saved.

**1. A printed tube list can lose its Result column, so a failed tube's row looks good.**
- Input: list the candidate `RBD_VHH_round3_denovo_seed0412_T53A_001`, with the target `SARS_CoV_2_Spike_RBD_BA5` and the format `hIgG1_LALAPG_knob_His6`. Order it against R1, lock the run, and mark tube 1 as failed, with the reason "No expression". As a manager, print the run on upright A4.
- Right answer: the row says Failed, with the reason, as it does on screen. A mark is "shown beside the tube list" (NOTES.md), and these names are within the limits.
- What it did: the whole Result column was off the paper, and the table looked complete without it. Only the count and the drawing of the rack showed a failure. On US Letter, a sliver of the column was left. With a target and a format of 17 characters each, the reason was cut off mid-word.

**2. Place order refuses a valid order if the last code name wasn't followed by Enter.**
- Input: on the order form, give a title and choose the candidate A. Type or paste `R1` in References, wait five seconds, and click Place order.
- Right answer: it's ordered. "Add designs" takes a last name that's left in the same way.
- What it did: R1 became a chip, nothing was ordered, and it said "This form hasn't finished loading. Please try again." That happened in all ten tries, and in either picker. A second click works.

**3. Searching People for a role, as it's shown, finds nobody.**
- Input: Bo is a lab manager, and Cy is disabled. On People, search for `Lab manager`, and then for `Disabled`.
- Right answer: Bo, and then Cy, since those are the words in their Role cells. An admin might check who has access in this way.
- What it did: it listed nobody either time, though `manager` finds Bo. Likewise, `Retired` finds no retired design in the catalog.

### For the owner to decide
- **The Finished table doesn't show comparisons' numbers,** and searching it for `#2` finds nothing, though `2` does. Canceled comparisons with the same title, designs and day look alike there, and the ticket says that people go by the number.
- **At a phone's width, a run's tube list has no targets or formats.** So a manager there can't check them in the list before locking it.
- **A remake's form that hasn't been touched ticks a new loss by itself.** It was open with A, B and C ticked when a manager marked D, and D was then ticked too. Once a box has been changed by hand, a new loss is left unticked.
- **A name that's twice in one paste is called taken.** Adding `mAb-1` and `MAB-1` together is rightly refused, but with "The code name mAb-1 is taken.", though it isn't in the catalog.
- **A printed row can be split between two sheets,** in the middle of its code name. That was in a run of 384 tubes with long targets and formats, which took 51 sheets.
