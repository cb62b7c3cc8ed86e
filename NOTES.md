# Notes

## Open questions
None.

## Rules that always hold
Who may see and do what:
- Nobody gets an account without an invitation, and someone who isn't signed in sees nothing.
- A **warden** sees the roll of the drill that's under way. They can tick off anyone on it, from any floor or department, record hearsay, add someone who isn't listed, and take back their own ticks and hearsay.
- A **safety officer** can do all that, and take back anyone's ticks and hearsay. Only an officer starts or ends a drill, changes the building or the staff list, reads or changes the away list, sees phone numbers, reads or follows up a finished drill, and invites wardens.
- An **admin** is an officer who also gives out roles.

The roll call:
- Someone is seen only if a warden has ticked them off. Hearsay and follow-ups never make anyone seen, and never change whether or when they were seen.
- Everyone on the roll counts exactly once: as seen, as reported or as unaccounted for.
- "Still inside" accounts for nobody. It's kept as hearsay, but the person stays unaccounted for until they're seen, even if other hearsay puts them at home.
- A tick never clears hearsay that hadn't reached its warden's screen when they pressed it, however late it arrives or often it's retried.
- A floor is done when its last person is seen or reported, so one with anyone unaccounted for has no time.
- A report never shows an unmarked "all accounted for" time for a floor, or a time for the building, with someone in doubt.
- If two wardens tick the same person, that person counts once, and both ticks are kept.
- A tick or hearsay belongs to the drill that was on the screen. If that drill has ended it's refused, and never counts toward another.
- A tick that arrives after its drill has ended is refused, even if it was made in time, and the warden is told.
- Within a second of the screen changing under a warden's thumb, a tap meant for what was there ticks nobody.
- Nobody can record anything in someone else's name, or at another time than now.
- No tick or hearsay is ever erased or reworded. One that's taken back stays on record, and stops counting.
- Only one drill is under way at a time.
- Once a drill has ended, its roll, its ticks and its hearsay never change.
- Hearsay is kept with its drill, and nothing deletes a drill.

Unsent ticks:
- An unsent tick never shows or counts as made.
- One press of "Here" never saves two ticks, however often it's sent, and even if its tick has been taken back.
- While the page is open, a failed tick is never dropped without the warden knowing. One that the server hasn't refused is saved or kept as unsent, until its warden discards it.
- A tick is never sent in anyone else's name.

The staff list:
- An import that's accepted leaves nobody in the sheet off the staff list.

The away list:
- It never makes anyone seen, and never accounts for someone on a day that none of their entries covers.
- Once a drill has started, no change to the away list changes it. A drill has all of the list's hearsay from its first moment.
- Nothing sent to a warden reveals an entry's reason or dates. They see only "Listed as away".
- Hearsay that someone types never counts as the list's, whatever its source says.

A printed report:
- It leaves out no floor, no person, no hearsay and no doubt that the report has on the screen.
- Each row is printed once, in the order chosen on the screen, whichever page of a table is showing, and with no paging controls. That holds for the Print button and for the browser's own command, from the moment that the report shows.

Starting the app:
- README.md's steps work as written on the built app, as far as a warden's first tick.
- An invitation that the mail settings don't allow to be sent is refused, and adds nobody. The officer is told that those settings need attention, and where to read about them.
- A server that other machines can reach never prints a link for choosing a password.

## Other rules
- A drill's roll is the staff list as it was when the drill started. Later changes to the building or the list only affect later drills.
- An account has one post, which it chooses afresh in each drill before ticking, and can move. A screen shows the new point once the server has the move.
- A tick keeps the point that its screen showed when it was pressed. A point that the drill hasn't got is refused.
- A tick clears the "still inside" hearsay that had reached its screen. While any stands that no standing tick has cleared, someone who is seen stays seen, and has a warning on the board, on the wardens' lists and at the drill's end.
- A tick that was saved before the app kept what its screen had clears whatever was recorded before it.
- For one second after a "Here" or "Here too" appears, is uncovered or moves, it's dimmed, and a tap that lands on it ticks nobody, even if the finger lifts later. A warden's own scrolling, searching and ticking cause no such wait, and nor does "Here" turning into "Here too" or back. But if a tick wraps the totals or takes the unsent bar away, the buttons that this moves or uncovers do wait.
- A tick never moves a row of a warden's list, except that on a narrow phone the totals can wrap and shift the rows. Someone whom the warden has hidden comes back to their place if they need another tick, which may shift the rows below, and stays until they're hidden again.
- The search box and its button stay under the header all the way down a warden's list, and a search scrolls to its first match.
- A tick that gets no answer for 30 seconds is kept as unsent, and is only sent again when the warden asks. Those seconds start again whenever the server answers another tick, so a slow signal fails none.
- A tick that meets a redirect or an ended session is kept as unsent at once, with no notice of its own. One that meets any other answer but the server's refusal is retried, as if it had had none.
- A tick that's sent again has the drill, the point and the hearsay that its screen had when "Here" was pressed.
- If an unsent tick had arrived after all, the press that replaces it adds no second one, unless that tick has been taken back, or the screen's point or hearsay has changed.
- An unsent tick that had arrived after all leaves the bar once the warden's list shows it.
- The bar is on every screen, and outlasts its drill. Ticks that are refused when they're sent again leave it, and one message for each reason says which, until it's dismissed. If the session has ended they stay unsent.
- "Discard" forgets the ticks that it asked about, and not one that gives up while it's asking.
- Someone who is ticked at two assembly points counts toward the first one's figure.
- An officer can end a drill with people unaccounted for or said to be inside, but not with anyone whom they weren't warned about.
- A visitor is on one drill's roll only, can't share a name with anyone on it, and can't be taken off it.
- The Call link dials the number that's on the staff list now, so someone who has been taken off it has none. It dials one whole number, and where that would be a guess, the phone is shown as typed with no link.
- A person's time is that of their first tick, or of the first hearsay if they were never seen.
- Times are the server's, so a tick that a bad signal delays is timed when it arrives. If its clock is set back during a drill, the times follow it, and someone's first tick is the one with the earliest time.
- A report also gives the time of each floor's last sighting, which hearsay can't affect.
- Hearsay that someone is away proves wrong if they're ticked, before it or after. Hearsay that they're at an assembly point proves right if they're ticked there, and wrong if they're only ticked elsewhere. A tick doesn't settle "still inside".
- After a drill, an officer can mark hearsay that no tick settled as right or wrong. That changes nobody's status or time.
- Someone is in doubt if their warning stood when the drill ended, unless an officer has marked wrong every piece of hearsay that kept it up. So is someone reported who has standing hearsay that an officer has marked wrong. Undoing a follow-up undoes its effect.
- Someone who was said to be inside and never seen is unaccounted for, and isn't listed as in doubt.
- A report names everyone in doubt beside its times, and says why. Their floor's "all accounted for" time and the building's are kept, and marked "(in doubt)". The spreadsheet has the reason in its last column.
- Hearsay that was taken back isn't judged.
- Printing a report while someone's record is open prints the report, and not the record.
- Two people on the staff list can't have the same name, department and floor, since a warden couldn't tell them apart.
- Someone who shares their name with another on the roll is always named with their department and floor. Names that differ only in capitals or spaces count as the same.
- An import skips people who are already listed, and leaves their phone numbers alone. If any row is wrong, or names a floor that the building doesn't have, nobody is added.
- A row at the top of an import is its heading if it begins with "Name", unless its second cell is one of the building's floors, other than one called "Floor".
- An import is refused if a row would add someone with the name of a listed person who has no matching row (name, floor and department) in that sheet. The message names each such person with their listed floor and department, and says what to do.
- An import's third column is the department, which wardens see. So that it can't be a phone number, a row is wrong if that column has text under any heading but "Department", or has seven or more of the digits 0 to 9 under no heading.
- A floor can't be removed while anyone works on it. A drill needs an assembly point, and someone on the staff list.
- An away entry has a person, a reason, a first and a last day that are both included and at most 366 days apart, and perhaps weekdays. One that covers no day is refused. Entries may overlap, follow a person who is renamed or moved, and go when that person leaves the staff list.
- An entry that's identical to another is never added twice. The order of its weekdays doesn't matter, and all seven are the same as none.
- The Away screen lists the entries whose last day hasn't passed. One that's already over can be added, and isn't listed. None is deleted for being over.
- A paste is refused whole if any row is wrong, with that row's line and why. A name has to be the whole name of just one person, apart from capitals and spaces. The first row is a heading if it begins with "Name" or has "Reason" second, and has no digits where the days go. It's refused if a cell of that heading runs over several lines and has digits, since that may hide an entry.
- Pasted weekdays are English names, whole or cut to three letters or more, with spaces or commas between them. Every column after the last day is read as weekdays, so anything else there is refused, and so is a range such as "Mon-Fri".
- Today is the date by the server's clock, in the time zone of the officer's browser. A drill takes it at the alarm. If the server doesn't know that zone, it doesn't guess, and a drill only starts with "Use the away list" off.
- With "Use the away list" on, each person whom an entry covers starts with one piece of hearsay, at 0:00, in the starting officer's name. Its reason is from the entry whose first and last days are closest together, and in a tie from the one added last. From then on it's hearsay like any other.
- Officers read the list's hearsay as "Off sick, from the away list". What someone types always reads "…, says …".
- Someone is reported by the away list alone if they're reported, and all their standing hearsay came from it. If the list gave a drill any hearsay, the board, the question before ending and the report say how many are, even if it's 0, and the report counts the list's verdicts apart from the wardens'.
