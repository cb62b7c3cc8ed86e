# Reviews

## 2027-01-08, at 2077fdd

Tried on the built server, with the page in Chromium at a phone's size, behind a proxy that fails on demand:
- Ticks through silence, resets, lost replies, a killed server, eight error statuses, a page in place of the reply, and a redirect. Also slow signals, down to 100 kbit/s with 2,000 people.
- Unsent ticks through links, a reload, a new role, a new password, and the end of a session or a drill. Double taps, and taps as the bar goes.
- Two wardens at once, a repeated press across a restart, a tick for the last drill, "still inside" arriving as the drill is ended, and the report and its spreadsheet.
- Strangers, wardens and officers making calls above their rank, odd sheets for both imports, every time zone that Node lists, and a drill of 10,000 people with 20,000 ticks.

Printing and a real mail relay weren't tried.

### Bugs, worst first

**1. A tap meant for the bar of unsent ticks can tick someone whom nobody has seen.**
- Input: 40 people, P0000 to P0039, on a touch screen of 390 by 800, scrolled to the top. Ann ticks P0000. The server saves it, but her phone goes offline before the reply, and the bar says "1 tick wasn't sent". Her phone comes back online, and the bar goes by itself. From 0.1 to 0.6 seconds later, her tap lands where "Discard" was.
- Right: nobody else is ticked. She was pressing the bar, and a false sighting stops the search for that person. The ticket's case 6 has her press the bar at just this moment.
- Did: P0005, whose "Here" was under the bar, was saved as seen, with no notice, in six tries of six. The right edge of "Send again" did the same, and its middle opened P0005's record. If the phone hadn't known that it was offline, the tap was usually dropped with "That changed just as you pressed it".

**2. Ditto marks in a pasted staff list silently leave someone off every roll.**
- Input: under Staff, Import, paste these rows, with tabs between the cells.

      Name  Floor   Department
      Ada   Ground  Sales
      Ben   Ground  "
      Cy    Ground  "
      Dee   Ground  Legal

- Right: four people are added, or the sheet is refused. NOTES.md says that if any row is wrong, nobody is added.
- Did: "Added 3 people." Cy isn't on the staff list, and Ben's department is "Cy Ground". With the marks in a fifth column, which the import doesn't read, the lost person leaves no trace at all.

**3. Ticks that are still being retried are thrown away if they meet a redirect, such as a Wi-Fi sign-in page's.**
- Input: Ann goes offline and ticks 12 people. Within 30 seconds she's on a network that answers every request with a 302 to another address, and 12 seconds later the server can be reached again. Her session never ended.
- Right: the server couldn't be reached, so each tick is saved by a retry or kept as "Not sent", under one bar. That's what happened when the network answered 200, 403, 404 or 511.
- Did: the page said "Your session has ended", and none was saved or kept. There was no bar, and 12 notices such as "I see P000: You're signed in now. Please try again." covered half the phone, which is what the ticket set out to end. A lone tick pressed on that network got a notice that named nobody.
- A session that really ends during those 30 seconds also drops all 12, though ticks that have already given up are kept. Their notices then cover the sign-in form's fields and its button.

**4. A tick can move every row of a warden's list.**
- Input: a touch screen 320 wide, scrolled to the top, with 58 on the roll, 3 reported and 9 seen. Someone ticks a tenth. Or one 360 wide, with 1,200 on the roll and 120 reported.
- Right: NOTES.md says that a tick never moves a row.
- Did: the line of totals wrapped, and every row moved down 23 pixels, about half a button's height. Later ticks moved them back.

**5. The search box is hidden once a warden scrolls.** The last session noticed this too.
- Input: 40 people on a screen of 390 by 800. Scroll down the list.
- Right: the box and its button stay in reach, as they're made to stick to the top.
- Did: they stick exactly behind the header, where they can't be seen or pressed.

**6. A phone number in other digits is imported as a department.**
- Input: import `Ada,Ground,٠٧٧٠٠٩٠٠١٠١`, with no heading, and start a drill.
- Right: it's refused. NOTES.md rules out seven digits or more there, and only officers may see phone numbers.
- Did: it was added, and a warden's roll had the number as Ada's department.

### For the owner to decide

Each of these was tried. They follow README.md or NOTES.md, but could hurt someone.
1. **Should the page ask before a reload loses unsent ticks?** Three were lost with no question, and no notice afterward.
2. **Should a tick that was made in time count after the drill has ended?** An officer can't tell that a phone holds unsent ticks. Ann's tick of Ada was refused, and the report has Ada unaccounted for, for good.
3. **Should "still inside" be kept when there's no signal, as a tick is?** It's dropped, and its notices quote the source that was typed, but not whom it was about or what was said.
4. **Should ticks give up on time behind another unanswered change?** Behind hearsay they still said "Sending…" after 70 seconds, with no bar. They did so after 90 seconds behind a move to another assembly point, which README.md doesn't mention. When the signal came back they became "Not sent".
5. **Should "Discard" say that a tick may count anyway?** One whose reply was lost stayed seen, though the question says "You'd have to find each person and tick them again."
6. **Should someone who went back in keep their first time?** Eve was ticked at 0:00, said to be inside, and ticked again at 0:12. Her time is 0:00, and she isn't in doubt.
7. **Should a paste warn when it overlaps a listed entry?** Ada's leave to January 15 was pasted again as ending on the 6th. A drill on the 8th still had her reported as away.
8. **Should a report say when the server's clock was set back?** After it went back an hour, a drill of five minutes read "The whole building took 0:00."

## 2027-01-08, at 083486d

A second look at the same code, where the review above didn't go. Its six bugs still stand. Tried on the built server, with the page in Chromium:
- A report of 301 people printed to an A4 PDF, with long names and notes. The pages that I looked at were whole.
- Mail through a stand-in relay that accepts, refuses, defers or stalls, and a restart with mail waiting. Invitations repeated, used twice or aimed above one's rank, and people demoted or disabled with their screens open.
- Second taps in the dialogs and on the choice of a point, rows that move under a tap, and taps before the page's script has come, when the buttons are gray.
- Two officers editing one person, following up the same hearsay or ending the same drill. A record left open into the next drill.
- Imported files in other encodings, with other line ends, or cut short. Far-off away dates, searches for accented names, and 15 ways of writing a phone number.
- The officers' screens and a warden's list with 10,000 people and 30,000 away entries. The slowest took six seconds to show.
- An upgrade from b81b208 during a drill, two servers on one data folder, and data that's cut short, missing or behind a link.

`stet deploy docker` and out/backup weren't tried, since this toolchain lacks their tools. Nor were a relay with TLS or a login, real phones or other browsers.

### Bugs, worst first

**1. A second tap on "Record as hearsay", or on an assembly point, ticks someone whom nobody has seen.** This is like bug 1 above, but needs no outage.
- Input: 40 people, P0000 to P0039, on a touch screen of 390 by 800, scrolled to the top, with each reply taking a second. Ann opens P0000's "Hearsay", chooses "Working from home", types a source, and taps the right end of "Record as hearsay". The dialog stays, so she taps there again, and her tap lands from 0 to 0.5 seconds after it has closed.
- Right: the hearsay is saved, and nobody is ticked. She never pressed "Here", and a false sighting stops the search for that person.
- Did: P0004, whose "Here" was under that button, was saved as seen, with no notice, in six tries of six. When the hearsay was "Still inside" about P0004, the stray tick also cleared it, so the board had them as seen with no warning.
- Under "Where are you standing?", with the points Green and Quay, a second tap at the lower right of "Quay" ticked P0000, also in six tries of six.
- On a fast signal both happen if the taps are 0.55 seconds apart or more, and so does a second tap on a record's Close button, at 0.6. Taps up to 0.3 seconds apart did no harm.

**2. The Call link dials a wrong number for some ordinary entries.**
- Input: give someone each phone below, start a drill, and open their record on the board.
- Right: the link dials one of that person's numbers, or there's no link. NOTES.md says that it leaves out a label and an extension.
- Did: each link showed the phone as it was typed, and led here.

  | Phone | Link |
  |-|-|
  | `07700 900101 / 07700 900102` | `tel:0770090010107700900102` |
  | `07700 900101` and `020 7946 0000`, on two lines of a cell | `tel:0770090010102079460000` |
  | `Ext 204, 07700 900101` | `tel:204` |
  | `0044 (0)7700 900101` | `tel:004407700900101` |
  | `＋81 90 1234 5678`, with a full-width plus | `tel:819012345678` |

### For the owner to decide

Each of these was tried, and none breaks a rule in README.md or NOTES.md.
1. **Should ' and ’ count as the same in a name?** The search takes them as the same, but nothing else does. With Pat O'Brien listed, a sheet with Pat O’Brien, on the same floor and in the same department, added a second person. A visitor could be added in the same way, and ticking the visitor left the listed person unaccounted for.
2. **Should removing people say that their away entries go too?** The question mentions only drills. After the staff list was cleared and Ada was imported again, her leave was gone.
3. **Should an import say when it ignores a phone number?** A sheet with Ada's new number counted her as already listed, and kept the old one. One headed "Name, Floor, Department, Staff number, Phone" saved her staff number as her phone.
4. **Should an officer be told when the relay refuses an invitation for good?** After a 550, only the server's log said so. The person stayed listed as invited, just like those whose mail went.
5. **Should a hidden person come back somewhere that moves no row?** When one came back, a tap meant for P0003 ticked P0002, with no notice, 0.9 seconds later. Taps within half a second were dropped, with one.
