# Fire Drill Roll Call

This web app calls the roll in an evacuation drill. A **safety officer** starts the drill, and **wardens** at the assembly points use their phones to tick off whoever is in front of them. Wardens can also record **hearsay**, such as a colleague's word that someone is working from home. The officer's board merges every assembly point, floor by floor. Afterward a report shows how long each floor took, and which hearsay proved wrong.

Everyone on the roll counts once, in one of three ways:
- Someone is **seen** if a warden has ticked them off in person. Hearsay never makes anyone seen, and never overrides a tick.
- Someone is **reported** if nobody has seen them, but hearsay puts them somewhere else.
- Everyone else is **unaccounted for**. That includes anyone who hasn't been seen and is said to be still inside, whatever else is said of them.

A report also names the people who are **in doubt**, whom it counts as accounted for but can't be sure of. Either they were seen but said to be inside, and nothing has settled that, or they were reported and an officer has since marked hearsay about them as wrong.

**It's proved** that the server keeps every tick and piece of hearsay with its own drill and person, and that only officers run a drill. So are the rules for who is seen, reported or in doubt, and for each floor's time. **It's only tested** that the page shows those answers and sends the right ticks, with or without a signal. The same goes for the imports, mail and printing. [What's proved](#whats-proved) has the detail.

Read [Limits](#limits) before you rely on the app. [Putting it online](#putting-it-online) is for whoever runs it, and [Reading the code](#reading-the-code) is for its programmer.

## Starting it

    stet build
    SMTP=log ADMIN_EMAIL=you@example.com ADMIN_PASSWORD=choose-your-own tmp/main

The first start saves that address and password as the admin's, in the folder data/. So unless you'll throw that folder away, put in your own, with a password of at least 8 characters. An admin is an officer who also gives out roles.

1. Open http://127.0.0.1:8080 and sign in. This is the officer's window.
2. Under "Wardens", invite Ann at ann@example.com. With `SMTP=log` no mail is sent, and the server prints the invitation in its terminal.
3. Copy the link from between its quotes, and open it in a private window, so that you stay signed in as the admin. Choose a password, and sign in there as Ann. This is the warden's window.
4. In the officer's window, go to "Building" and press "Load a sample building". It has 32 people on four floors, and three assembly points.

## A first drill

This example calls the roll of the sample's third floor, and leaves the other floors unaccounted for.

1. **The officer starts the drill.** Go to "Drill" and press "Start a drill". The clock starts, and the board has 32 people unaccounted for.
2. **The warden chooses an assembly point.** Ann's window now asks "Where are you standing?" Press "North car park", and type `third` in the search box to list that floor's six people.
3. **She is told that two people are away.** Press "Hearsay" beside Anders Holm, choose "Working from home", type `Helen` under "Who says so?", and press "Record as hearsay". Do the same for Uma Iyer, with "On leave". Both are now reported.
4. **She ticks off the people in front of her.** Anders has come in after all, so press "Here" for everyone but Uma. Ann's totals read "5 seen · 1 reported · 26 unaccounted for".
5. **She is told that someone went back in.** Press "More" beside Dina Farouk, and record "Still inside" from Helen. Dina stays seen, but the board warns "Dina Farouk was seen, but has since been said to be inside." If Ann found her and ticked her again, that would clear the warning.
6. **The officer ends the drill.** Press "End the drill". The question warns "27 people may still be inside.", who are Dina and the 26. Press "End it".
7. **The report opens.** The third floor has a time, which is marked "(in doubt)" because of Dina. The others have none, so the ground floor says "Never: 7 missing". The hearsay comes to "1 wrong · 2 unchecked · 0 right", since Ann's tick proved that Anders wasn't at home.
8. **The officer follows up what no tick settled.** Suppose that Dina never went back in, and press "It was wrong" beside her. The third floor is then no longer in doubt.

The report stays under "Reports", where you can print it or download it as a spreadsheet. During a drill, a warden can also add a visitor to the roll, or open someone's record to take back a mistake.

## Using it in your own building

### The staff list

Add your floors and assembly points under Building. Then add people under Staff, one at a time or by importing rows from a spreadsheet. The columns are name, floor, department and phone, and the last two can be left out:

    Amara Okafor, Ground floor, Reception, 07700 900101

If any row is wrong, nobody is added. Someone who is already listed is skipped, so a sheet can be imported again. The people on the staff list need no account.

### The away list

Under Away, an officer lists the people who are known to be away, so that no warden has to type it during a drill. An entry has a person, a reason, a first and a last day, and perhaps the weekdays that it applies to. Add one at a time, or paste rows from a spreadsheet, with or without a heading:

    Ada, Working from home, 2027-01-04, 2027-06-30, Mon Fri
    Ben, On leave, 2027-01-11, 2027-01-15

The reasons are Working from home, On leave, Off sick and Off site. If any row is wrong, nothing is added. An entry that's already listed is skipped, so a sheet can be pasted again.

With "Use the away list" on, a drill starts with one piece of hearsay for each person who is away that day. They're reported and not seen, so they stay on the wardens' lists, and a tick proves the list wrong. Officers see the reason, and wardens see only "Listed as away". A list can be stale, so the board, the question before ending and the report say how many people are reported by it alone.

### Ticks that weren't sent

A tick only shows as made once the server has it, and is retried for 30 seconds. If it still can't reach the server, it's kept on that phone. So is one that meets a Wi-Fi sign-in page, or a session that has ended. It doesn't count, its row says "Not sent", and one bar at the foot of every screen says how many there are.

- **Send again** sends them all, whatever the search shows. Any that fails again for lack of signal stays unsent, and nothing is sent until the warden asks. Each is timed when it arrives, and one that had got through already isn't saved twice.
- **Discard** asks first, and then forgets them.
- A row's own button still works, and its tick replaces that person's unsent one.

### Phone numbers

Only officers see a person's phone, which is shown as it was typed. It gets a Call link if it's one of these:
- **One number of seven digits or more,** in the digits 0 to 9, with spaces, dots, dashes or brackets. It can have up to 11 digits, 12 if it starts with 0, or 13 after a + or 00. The link leaves out the 0 of "+44 (0)" or "0044 (0)".
- **That number with a label before it** that has no digits, as in "Mob: 07700 900101", **or a remark after it** that starts with a word, a comma, a semicolon or a #, as in "x12" or "(work)". The link leaves those out, so of "07700 900101 or 07700 900102" it dials the first.
- **A shorter number by itself,** with no spaces, such as "204" or "Ext 204".

## Limits

### In a drill
- The app sounds no alarm and sends no alerts. Wardens need a signal at the assembly point.
- A roll of over 10,000 people isn't supported.
- For one second after a "Here" or "Here too" appears, is uncovered or moves, it's dimmed, and a tap on it ticks nobody. So a warden who is that quick has to tap again, and a stray tap that comes later still ticks whoever is there.
- A warden's own scrolling, searching and ticking cause no such wait, with two exceptions. On a narrow phone a tick can make the totals wrap, which shifts the rows, and a tick can take the bar of unsent ticks away. The buttons that this moves or uncovers wait, whoever's tick it was.
- Someone who went back in, and was ticked again, keeps their first time.
- Wardens are trusted. There's no limit on what they record, and none of it is ever deleted.
- Times follow the server's clock. If that's changed during a drill, the drill's times are wrong, with no warning.

### With unsent ticks
- **Unsent ticks last only until the page is reloaded or closed.** They survive a look at another screen. Signing out reloads the page, and a phone may reload a tab that's in the background.
- If the session ends, they're there once the same warden signs in on that page. If someone else signs in, or the warden leaves that form by a link or as a visitor, the page reloads and they're gone. A Wi-Fi page that redirects also brings up that form, until the server can be reached again.
- Only that phone knows of them, so an officer can end the drill meanwhile. They're then refused when they're sent again, and the warden is told.
- Hearsay and visitors aren't kept in this way. While one of those is waiting for an answer, or a move to another assembly point is, the ticks behind it still say "Sending…".
- If the phone can't tell whether a tick arrived, the page also has one notice that a change may not have been saved. Discarding such a tick doesn't take it back.

### In the staff list
- A staff import is refused if any cell runs over more than one line, even in the heading or in a column that isn't read, and the message gives the line where that cell begins. A " at the start of a cell opens a quotation, so ditto marks have to be written out.
- A sheet can't say whether someone has moved or has a namesake. So an import is refused if it would add the name of a listed person whose own row isn't in the sheet. If they've moved, edit them under Staff first. If they're two people, include both rows.
- An import only recognizes a phone number in the department's place by the digits 0 to 9, so wardens would see one that's in other digits. It takes the fourth column as the phone, whatever its heading, and never updates a listed person's.
- ' and ’ make different names, except in a search. So O'Brien and O’Brien can both be listed.
- Removing someone from the staff list removes their away entries, and adding them again doesn't bring those back.

### In the away list
- An entry covers whole days, and its first and last are at most 366 days apart. It can't be edited, so remove it and add another. Pasting only adds, so a row that has changed in the sheet leaves its old entry in place.
- A pasted day has to be written as 2027-01-31, and weekdays are named one by one, in English. A name that several people share can't be pasted, so use "Add an entry" for them. A paste can be up to 2 MB, which is some 30,000 rows.
- Today is the server's date in the time zone of the officer's browser, so an officer who is abroad may get another day than the building's. If the server doesn't know that zone, the Away screen lists nothing, and a drill only starts with the list off.
- A change to the list waits for the next drill. To correct one that's under way, take the hearsay back.
- An entry whose last day has passed isn't shown, even if it has just been added, and stays saved until its person leaves the staff list. A drill keeps its reasons for good, and they're in its printed report and its spreadsheet.
- Wardens can tell who is listed on the day of a drill. They can also read any reason that someone types as hearsay.
- Each listed person is a row of the report. With 10,000 of them, it takes over ten seconds to lay out for printing.

### With the Call link
- A phone that isn't written as [above](#phone-numbers) has no link. That includes numbers with a slash between them, an extension before the number, a full-width plus, a lone digit at the end, and a 0 after a country's code, as in "+44 07700", unless it's Italy's.
- The app doesn't know how long each country's numbers are. So digits with only spaces between them count as one number if they fit those lengths, and "555 0199 204" is dialed whole. Write "x204" for an extension.

### With accounts
- Any admin can demote or disable any other.
- Only the server's log shows that a relay refused an invitation.

## What's proved

`stet prove` checks these for every input.

### Every change that the server can make
The claims are in src/state.stet and src/rules.stet.
- Only an officer changes the building, the staff list or the away list, starts or ends a drill, or follows up hearsay.
- Everyone on the staff list has a floor, and each away entry is about one of them. A change to the away list changes no drill.
- Only one drill is under way at a time. Once it has ended, its roll, ticks and hearsay never change.
- A tick or hearsay is about someone on its drill's roll, and has its warden's name and the time. It's never erased or reworded, and only that warden or an officer can take it back.
- A tick has one of its drill's assembly points, is from a warden who has chosen a post, and can only clear hearsay that's already on record. Hearsay never adds or changes a tick.

### Each call
The claims are beside each call in src/.
- A drill starts exactly when none is under way, there's an assembly point and someone on the staff list, and any time zone for the away list is known. Its roll is that whole staff list, each on their own floor, and nobody is ticked.
- With the away list on, just the people whom an entry covers that day get its hearsay, and with it off nobody does. Working out the day is only tested, and so is that each gets just one piece, with the right reason.
- A tick or hearsay for a drill that has ended is refused, and neither ever lands on another drill or person than the one it names.
- A warden can choose any of the drill's assembly points, and can then tick anyone on the roll. The tick keeps the point and the hearsay that its screen sent, and is refused if either is made up.
- One press of "Here" saves one tick at most. A press that replaces an unsent tick adds none if that warden's tick already stands and says the same, and every other tick that's accepted is added. It's only tested that the page sends the same id for a press each time.
- Hearsay about anyone on the roll is kept as it was told, unless it names an assembly point that the drill hasn't got, or poses as the away list's.
- Whoever may take back a tick or hearsay can, and that changes no other. Adding a visitor puts one person on the roll. Neither that nor choosing an assembly point changes any tick or hearsay.
- A roll that's sent has each person once, with all of their ticks and hearsay in that drill, and no others. A warden's has no phone numbers and none of the away list's reasons, and a warden is refused a report.
- A drill ends exactly when the officer's request lists everyone who may be inside. The totals that it saves are those of its roll.
- The call for joining without an invitation is always refused. So are the calls for giving a role or inviting an officer, unless they're an admin's.

### What's worked out from a roll
The claims are in share/.
- Someone is seen exactly when a tick stands, at the time and the assembly point of the earliest. Otherwise they're reported exactly when hearsay stands and none of it says "still inside", at the time of the earliest.
- A total counts each person once. Grouping by floor has each person once, under their own floor.
- Someone who is seen gets the board's warning exactly when "still inside" stands, and no standing tick's screen had it. What a screen says it had covers all of its hearsay about them, and none that came after. A tick from before the app saved that counts as having had all earlier hearsay.
- A floor with anyone unaccounted for gets no time. Otherwise its time is that of its last person, and its last arrival is that of the last one seen.
- Hearsay that someone is away is judged wrong if a tick of them stands. A follow-up decides only what no tick settled, and changes nobody's status or time.
- Someone is in doubt exactly when they're seen and their warning rests on hearsay that isn't marked wrong, or they're reported and hearsay that stands is marked wrong.
- An away entry covers just its own days and weekdays. Of several, the reason is the shortest one's, and in a tie the last one's. Someone is reported by the away list alone exactly when they're reported, and all their standing hearsay is the list's.

### The page
The claims are in site/src/.
- A drill is only ended after a yes in a dialog.
- A tick is only made after the page has found that its button isn't waiting. Which buttons wait, and for how long, is only tested.
- The time for a group of people is worded with "(in doubt)" exactly when one of them is in doubt. That the report uses those words for each floor and for the building is only tested.
- Adding, marking or forgetting one tick on a phone leaves everyone else's there. That a failed tick is never dropped without the warden knowing is only tested, since nothing proves that the page is right about which ticks were saved or refused.

### Where the proofs stop
- Apart from those four rules for the page, they end at the server's replies and at the functions in share/. That the page draws those answers, and sends the right arguments, is only tested.
- They take Stet's word for its store, for who is calling, and that later ids sort after earlier ones, which is what "came after" means above.
- They say nothing of a call that panics, or of rows that another release saved.
- They can't tell that a name, a department or a note has a phone number typed in it.
- They cover the roll and the report, and don't show that no other reply or refusal depends on a secret.

### What's checked at run time
- Only an officer sets someone else's name. That's checked at every change, and isn't proved.
- The proved rules about changes are checked again at each one. That everyone has a floor, and each away entry a person, is also checked on the saved rows, when a release with other invariants starts.

## What's only tested

`stet test --scripts` runs all the tests, and needs Node 22.15 or later and Chromium. Real phones and other browsers haven't been tried.

- **The page.** Tests read back the board's warning, the people in doubt in a report and its spreadsheet, and the verdicts, which leave out hearsay that was taken back. They check that a tick is sent with the drill, the point and the hearsay that its screen had at the press, and that ending a drill sends just the people whom the officer was warned about. Each link and button is pressed, on the screens and dialogs that src/controls.tests lists.
- **Privacy.** No reply tells a warden anything of a phone number, an away entry's reason or dates, or an earlier drill's hearsay. All are private values that only two functions can open, and tests compare a warden's replies with each secret changed. Someone who isn't signed in is refused, and a warden is refused the officers' other queries.
- **The staff list.** An import leaves out nobody who is in the sheet. It refuses a cell of several lines, phone numbers in the place of departments, and a sheet in which someone may have moved. Names that are alike are refused.
- **The away list.** Tests add, paste and remove entries, check that wrong ones are refused and listed ones skipped, and read the counts on the screens. src/away_model.tests compares generated lists and drills with a plain model.
- **Visitors and follow-ups.** A valid visitor is accepted, and so is an officer's valid follow-up.
- **A warden's list.** A search finds the right people, and its box, its button and its first match stay in reach. Namesakes are told apart, a phone shows each name, department and floor whole, and a tick moves no row unless the totals wrap.
- **The wait on "Here".** It's tested after each of the changes that src/screen_changes.tests lists. A phone's keyboard counts as covering the list too, and that isn't tested.
- **Unsent ticks.** None shows as made, is dropped unawares, or is sent in the name of whoever signs in next. Tests send them again, discard them, and measure the bar. src/unsent_model.tests uses a signal that changes at random and sessions that end, and test/wifi_sign_in.mjs uses a network that redirects.
- **The Call link.** Its address is read, and not followed. site/src/dialing.tests checks which entries get one, and what it dials.
- **Printing.** A printed report has every floor, person, doubt and piece of hearsay.
- **Races and failures.** Wardens act at once or as the drill ends, replies are lost, the server restarts and its clock is set back. src/roll.tests compares generated drills with a plain model, and src/delayed_ticks.tests does so for ticks that are delayed or retried.
- **This page's steps, and mail.** test/first_start.mjs follows "Starting it" on the built server, and src/first_drill.tests follows "A first drill". An invitation is tried under each mix of mail settings.
- **Size.** The built server runs a drill of 2,000 people, in which 20 wardens tick at once from their own accounts and send each press twice. It also starts drills with 1,000 of 3,000 people away, and with all of 10,000, while screens keep reading the roll.

## Reading the code

NOTES.md has the rules that must always hold, and the finer ones that this page leaves out. Start with share/occupant.stet, which says who counts as seen.

**src/ is the server.** state.stet has its data, access.stet says who may see what, and on_record.stet says what the claims mean by a roll. importing.stet has what the two imports share, and a table of how they differ.

**site/src/ is the page,** which starts in app.stet. ticking.stet sends ticks and keeps those that give up, and the folder waiting/ makes a "Here" wait. The screens share the views in layout.stet, form_parts.stet and drill_parts.stet, and the functions in wording.stet, list_alone.stet, search.stet and sorting.stet.

**A test's helper is in src/helpers/ if more than one file needs it.** The exceptions are `play`, which starts a scene and is in src/main.tests, and the sample values in share/helpers.tests. The scripts in test/ share built_server.mjs and chromium.mjs.

| In src/helpers/ | Its helpers |
|-|-|
| accounts.tests | invite someone, sign in and end a session. |
| offices.tests | set up floors, assembly points and staff. |
| running_drills.tests | start and end a drill, or set up an office with one. |
| roll_calls.tests | tick, record hearsay and read the roll. |
| away_entries.tests | add to the away list, and read it. |
| tabs.tests | open, read, scroll and tap the page. |
| signal.tests | change a phone's signal, and read its unsent ticks. |

The page uses Stet's look, data tables, combobox, dialogs, menus, toasts and file button. It leaves out these parts:
- A warden's checklist uses neither the data table nor the combobox. It needs large rows that stay still under a thumb, with each person's status in view.
- The board isn't a data table, since it has three groups of names for each floor and no rows to sort. The short lists of floors, assembly points and accounts use the look's plain list.
- There are no tooltips or shortcuts, since a drill is run from phones. There are no tabs, so that each of a report's sections is printed.
- The bar of unsent ticks isn't a toast, since it has two buttons and a count that changes. Nor does it use autosaved drafts, which are for forms.
- There are no relative times, since a drill needs a stopwatch.

## Putting it online
Stet's pages are experimental, and `stet doc KNOWN.pages` lists their known bugs.

For a hosting service, run `stet release --verify --target x86_64-linux-gnu` and then `stet deploy docker`, which adds a Dockerfile and out/backup. Ship everything in out/, and give it these settings. `stet doc DEPLOY BACKUPS` has the rest.
- HOST=0.0.0.0 serves other machines, and PORT is 8080 by default. HOSTS lists the names that people call it by, separated by commas, such as notes.example.com or a router's nas.lan or nas.fritz.box. The server refuses any other, apart from an address or a local name such as localhost.
- STET_BEHIND_PROXY=https says that a proxy in front of it handles TLS. With no proxy, as on a local network, set it to `none`. Passwords and cookies then travel unencrypted.
- DATA is the folder that it saves in, which has to be on a disk that lasts. After the first start, set DATA_THERE=1, so that it won't start empty if that disk is missing. Back it up with `out/backup --from FOLDER --to NEW_FOLDER`, and never with cp.
- ADMIN_EMAIL and ADMIN_PASSWORD add an admin. Use an address that's yours, since its mail can reset the password. If no admin can sign in, a new address adds another.
- The settings for a relay are under "Mail" below.

Take a backup before you upgrade, since an earlier release may refuse the data afterward. Upgrade between drills, since a page that was already open may have to be reloaded before it can tick.

## Mail
Invitations and password resets go by mail. Start the server with one of these:
- **A relay.** SMTP is its HOST:PORT, and SMTP_LOGIN is user:password@HOST if it needs a login. Also set MAIL_FROM to the sender's address, and SITE_URL to where a mail's links lead, such as https://app.example.com.
- **SMTP=log,** to try the app on your own machine. It prints each mail instead of sending it. Whoever reads a link can take that account, so this doesn't work on a server that other machines can reach, by HOST or by STET_BEHIND_PROXY.

If a setting is missing or can't be used, the server still starts, and logs what's wrong after "mail can't be sent". It then refuses invitations and resets, until it's restarted with the right settings. If the relay is down, an invitation is accepted, and its mail is retried for three days. The log shows each failed try.
