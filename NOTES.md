# Notes

## Open questions
None.

## Rules that always hold

### Who may see and do what
- Nobody gets an account without an invitation, and someone who isn't signed in sees nothing.
- A **warden** sees the roll of the drill that's under way. They can tick off anyone on it, from any floor or department, record hearsay, add a visitor, and take back their own ticks and hearsay.
- A **safety officer** can do all that, and take back anyone's. Only an officer starts or ends a drill, changes the building or the staff list, reads or changes the away list, sees phone numbers, reads or follows up a finished drill, and invites wardens. Only an **admin** gives out roles.
- Nothing is ever recorded or sent in someone else's name, or recorded at another time than now.

### The roll call
- Everyone on the roll counts exactly once, as seen, reported or unaccounted for. If two wardens tick the same person, both ticks are kept.
- Someone is seen only if a warden has ticked them off. Hearsay, follow-ups and the away list never change whether or when they were seen.
- "Still inside" accounts for nobody. Its person stays unaccounted for until they're seen, even if other hearsay puts them at home.
- A tick clears just the "still inside" that had reached its screen at the press, however late it arrives or often it's retried. While any stands that no standing tick has cleared, someone who is seen stays seen, with a warning on the board, on the wardens' lists and at the drill's end.
- A tick or hearsay belongs to the drill that was on the screen, and never counts toward another. If it arrives after that drill has ended, it's refused and the warden is told, even if it was made in time.
- Within a second of the screen changing under a warden's thumb, a tap meant for what was there ticks nobody, even if the finger lifts later. "Here" turning into "Here too" or back isn't such a change. README.md's limits say which buttons wait.
- No drill, tick or hearsay is ever erased or reworded. A tick or hearsay that's taken back stays on record, and stops counting.
- Only one drill is under way at a time. Once it has ended, its roll, its ticks and its hearsay never change.

### Unsent ticks
- An unsent tick never shows or counts as made, and one press of "Here" never saves two ticks, even if the first has been taken back.
- While the page is open, a failed tick is never dropped without the warden knowing. One that the server hasn't refused is saved or kept as unsent, until its warden discards it.

### The staff list and the away list
- An import that's accepted leaves nobody in the sheet off the staff list.
- The away list never accounts for someone on a day that none of their entries covers. A drill has all of the list's hearsay from its first moment, and no later change to the list changes it.
- Nothing sent to a warden reveals an entry's reason or dates.
- Hearsay that someone types never counts as the list's, whatever its source says.

### Reports
- A floor with anyone unaccounted for has no time. If anyone is in doubt, their floor's "all accounted for" time and the building's are never shown unmarked.
- A printed report has every floor, person, piece of hearsay and doubt that the screen has. Each row is printed once, in the order chosen on the screen, with no paging controls. That holds for the Print button and for the browser's own command, whichever page of a table is showing, from the moment that the report shows.

### Starting the app
- README.md's steps work as written on the built app, as far as a warden's first tick.
- An invitation that the mail settings don't allow to be sent is refused, and adds nobody. The officer is told that those settings need attention, and where to read about them.
- A server that other machines can reach never prints a link for choosing a password.

## Other rules
These are the ones that neither SPEC.md nor README.md gives.

### During a drill
- A change to the building or the staff list waits for the next drill. The exception is a phone, which is always the one on the staff list now, so someone who has left the list has none.
- An account has one post, which it chooses afresh in each drill before ticking, and can move. A screen shows the new point once the server has the move.
- Someone whom a warden has hidden comes back to their place if they need another tick, and stays until they're hidden again.
- The search box and its button stay under the header all the way down a warden's list, and a search scrolls to its first match.
- A visitor is on one drill's roll only, can't share a name with anyone on it, and can't be taken off it.
- A tick is timed when it arrives. Someone's first tick is the one with the earliest time, even if the clock was set back, and they count toward that tick's assembly point.

### Sending ticks
- A tick's 30 seconds start again whenever the server answers another tick, so a slow signal fails none.
- A tick that meets a redirect or an ended session is kept as unsent at once, with no notice of its own. One that meets any other answer but the server's refusal is retried, as if it had had none.
- An unsent tick that had arrived after all leaves the bar once the warden's list shows it.
- The bar outlasts its drill. Ticks that are refused when they're sent again leave it, and one message for each reason says which, until it's dismissed.
- "Discard" forgets the ticks that it asked about, and not one that gives up while it's asking.

### After a drill
- Hearsay that someone is at an assembly point proves right if they're ticked there, and wrong if they're only ticked elsewhere. A tick doesn't settle "still inside".
- A follow-up can be undone, which undoes its effect on who is in doubt.
- A report says why each person is in doubt, and so does the spreadsheet's last column.
- Printing a report while someone's record is open prints the report, and not the record.

### The staff list
- A floor can't be removed while anyone works on it, and an import's row is wrong if it names a floor that the building hasn't got.
- Two people can't have the same name, department and floor. Someone who shares a name with another is always named with their department and floor. Names that differ only in capitals or spaces count as the same.
- A row at the top of an import is its heading if it begins with "Name", unless its second cell is one of the building's floors, other than one called "Floor".
- Wardens see an import's third column, so a row is wrong if that has text under any heading but "Department", or has seven or more digits under no heading.
- When an import is refused because people may have moved, the message names each with their listed floor and department.

### The away list
- An entry includes its first and last days, and is refused if it covers no day. Entries may overlap, and follow a person who is renamed or moved.
- Two entries are identical whatever the order of their weekdays, and all seven are the same as none.
- A paste's refusal gives the wrong row's line and why. A name has to be the whole name, apart from capitals and spaces.
- A row at the top of a paste is its heading if it begins with "Name" or has "Reason" second, and has no digits where the days go. A cell may run over several lines, unless it's in the heading and has digits, since that may hide an entry.
- Pasted weekdays are whole or cut to three letters or more, with spaces or commas between them. Every column after the last day is read as weekdays, so anything else there is refused, and so is a range such as "Mon-Fri".
- A drill takes its day at the alarm. The list's hearsay is at 0:00 in the starting officer's name, and from then on is like any other. Officers read it as "Off sick, from the away list", and what someone types always reads "…, says …".
- The count of people reported by the list alone is shown if the list gave the drill any hearsay, even if it's 0. The report then counts the list's verdicts apart from the wardens'.
