# Reviews

## 2027-01-08, at 2077fdd

Tried on the built server, with the page in Chromium at a phone's size, behind a proxy that fails on demand:
- Ticks through silence, resets, lost replies, a killed server, eight error statuses, a page in place of the reply, and a redirect. Also slow signals, down to 100 kbit/s with 2,000 people.
- Unsent ticks through links, a reload, a new role, a new password, and the end of a session or a drill. Double taps, and taps as the bar goes.
- Two wardens at once, a repeated press across a restart, a tick for the last drill, "still inside" arriving as the drill is ended, and the report and its spreadsheet.
- Strangers, wardens and officers making calls above their rank, odd sheets for both imports, every time zone that Node lists, and a drill of 10,000 people with 20,000 ticks.

Printing and a real mail relay weren't tried.

### Bugs, worst first

**1. A tap meant for the bar of unsent ticks can tick someone whom nobody has seen.**
- Input: 40 people, P0000 to P0039, on a touch screen of 390 by 800, scrolled to the top. Ann ticks P0000. The server saves it, but her phone goes offline before the reply, and the bar says "1 tick wasn't sent". Her phone comes back online, and the bar goes by itself. From 0.1 to 0.6 seconds later, her tap lands where "Discard" was.
- Right: nobody else is ticked. She was pressing the bar, and a false sighting stops the search for that person. The ticket's case 6 has her press the bar at just this moment.
- Did: P0005, whose "Here" was under the bar, was saved as seen, with no notice, in six tries of six. The right edge of "Send again" did the same, and its middle opened P0005's record. If the phone hadn't known that it was offline, the tap was usually dropped with "That changed just as you pressed it".

**2. Ditto marks in a pasted staff list silently leave someone off every roll.**
- Input: under Staff, Import, paste these rows, with tabs between the cells.

      Name  Floor   Department
      Ada   Ground  Sales
      Ben   Ground  "
      Cy    Ground  "
      Dee   Ground  Legal

- Right: four people are added, or the sheet is refused. NOTES.md says that if any row is wrong, nobody is added.
- Did: "Added 3 people." Cy isn't on the staff list, and Ben's department is "Cy Ground". With the marks in a fifth column, which the import doesn't read, the lost person leaves no trace at all.

**3. Ticks that are still being retried are thrown away if they meet a redirect, such as a Wi-Fi sign-in page's.**
- Input: Ann goes offline and ticks 12 people. Within 30 seconds she's on a network that answers every request with a 302 to another address, and 12 seconds later the server can be reached again. Her session never ended.
- Right: the server couldn't be reached, so each tick is saved by a retry or kept as "Not sent", under one bar. That's what happened when the network answered 200, 403, 404 or 511.
- Did: the page said "Your session has ended", and none was saved or kept. There was no bar, and 12 notices such as "I see P000: You're signed in now. Please try again." covered half the phone, which is what the ticket set out to end. A lone tick pressed on that network got a notice that named nobody.
- A session that really ends during those 30 seconds also drops all 12, though ticks that have already given up are kept. Their notices then cover the sign-in form's fields and its button.

**4. A tick can move every row of a warden's list.**
- Input: a touch screen 320 wide, scrolled to the top, with 58 on the roll, 3 reported and 9 seen. Someone ticks a tenth. Or one 360 wide, with 1,200 on the roll and 120 reported.
- Right: NOTES.md says that a tick never moves a row.
- Did: the line of totals wrapped, and every row moved down 23 pixels, about half a button's height. Later ticks moved them back.

**5. The search box is hidden once a warden scrolls.** The last session noticed this too.
- Input: 40 people on a screen of 390 by 800. Scroll down the list.
- Right: the box and its button stay in reach, as they're made to stick to the top.
- Did: they stick exactly behind the header, where they can't be seen or pressed.

**6. A phone number in other digits is imported as a department.**
- Input: import `Ada,Ground,٠٧٧٠٠٩٠٠١٠١`, with no heading, and start a drill.
- Right: it's refused. NOTES.md rules out seven digits or more there, and only officers may see phone numbers.
- Did: it was added, and a warden's roll had the number as Ada's department.

### For the owner to decide

Each of these was tried. They follow README.md or NOTES.md, but could hurt someone.
1. **Should the page ask before a reload loses unsent ticks?** Three were lost with no question, and no notice afterward.
2. **Should a tick that was made in time count after the drill has ended?** An officer can't tell that a phone holds unsent ticks. Ann's tick of Ada was refused, and the report has Ada unaccounted for, for good.
3. **Should "still inside" be kept when there's no signal, as a tick is?** It's dropped, and its notices quote the source that was typed, but not whom it was about or what was said.
4. **Should ticks give up on time behind another unanswered change?** Behind hearsay they still said "Sending…" after 70 seconds, with no bar. They did so after 90 seconds behind a move to another assembly point, which README.md doesn't mention. When the signal came back they became "Not sent".
5. **Should "Discard" say that a tick may count anyway?** One whose reply was lost stayed seen, though the question says "You'd have to find each person and tick them again."
6. **Should someone who went back in keep their first time?** Eve was ticked at 0:00, said to be inside, and ticked again at 0:12. Her time is 0:00, and she isn't in doubt.
7. **Should a paste warn when it overlaps a listed entry?** Ada's leave to January 15 was pasted again as ending on the 6th. A drill on the 8th still had her reported as away.
8. **Should a report say when the server's clock was set back?** After it went back an hour, a drill of five minutes read "The whole building took 0:00."
