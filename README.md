# Fire Drill Roll Call

A roll call for evacuation drills. It merges several assembly points, and keeps people who were seen apart from people who are only said to be elsewhere.

- **Wardens** pick their assembly point on a phone, tick off whoever is in front of them, record hearsay and add visitors.
- **Safety officers** start a drill, and watch the seen, the reported and the unaccounted for, floor by floor. Afterward a report shows how long each floor took, who is in doubt and which hearsay proved wrong. They can list beforehand who will be away.

NOTES.md has the rules.

## Starting it

    stet build
    SMTP=log ADMIN_EMAIL=you@example.com ADMIN_PASSWORD=choose-your-own tmp/main

The first start saves that address and password as the admin's, in the folder data/. So unless you'll throw that folder away, put in your own, with a password of at least 8 characters.

1. Open http://127.0.0.1:8080 and sign in.
2. Under Wardens, invite someone. With `SMTP=log` no mail is sent, and the server prints the invitation in its terminal.
3. Copy the link from between its quotes, and open it in a private window, so that you stay signed in as the admin. Choose a password, and sign in there as the warden.
4. As the admin, load the sample under Building. Or add your own floors and assembly points there, and under Staff, paste the staff list from a spreadsheet.
5. Under Drill, start a drill. The warden can now choose an assembly point, and tick people off.

Admins give roles, and can demote or disable each other.

Wardens need a signal at the assembly point. A tick is retried for 30 seconds, and only shows as made once the server has it. The app sounds no alarm and sends no alerts.

## Ticks that weren't sent

A tick that can't reach the server in those 30 seconds is kept on that phone. So is one that meets a Wi-Fi sign-in page, or a session that has ended. It doesn't count, its row says "Not sent", and one bar at the foot of the screen says how many there are.

- **Send again** sends them all, whatever the search shows. Any that fails again for lack of signal stays unsent, and nothing is sent until the warden asks. Each is timed when it arrives, and one that had got through already isn't saved twice.
- **Discard** asks first, and then forgets them.
- A row's own button still works, and its tick replaces that person's unsent one.

Its limits:
- **Unsent ticks last only until the page is reloaded or closed.** They survive a look at another screen. Signing out reloads the page, and a phone may reload a tab that's in the background.
- If the session ends, they're there once the same warden signs in on that page. If someone else signs in, or the warden leaves that form by a link or as a visitor, the page reloads and they're gone. A Wi-Fi page that redirects also brings up that form, until the server can be reached again.
- Only that phone knows of them, so an officer can end the drill meanwhile. They're then refused when they're sent again, and the warden is told.
- Hearsay and visitors aren't kept in this way. While one of those is waiting for an answer, or a move to another assembly point is, the ticks behind it still say "Sending…".
- If the phone can't tell whether a tick arrived, the page also has one notice that a change may not have been saved. Discarding such a tick doesn't take it back.

## The away list

Under Away, an officer lists the people who are known to be away, so that no warden has to type it during a drill. An entry has a person, a reason, a first and a last day, and perhaps the weekdays that it applies to. Add one at a time, or paste rows from a spreadsheet, with or without a heading:

    Ada, Working from home, 2027-01-04, 2027-06-30, Mon Fri
    Ben, On leave, 2027-01-11, 2027-01-15

The reasons are Working from home, On leave, Off sick and Off site. If any row is wrong, nothing is added. An entry that's already listed is skipped, so a sheet can be pasted again.

With "Use the away list" on, a drill starts with one piece of hearsay for each person who is away that day. They're reported and not seen, so they stay on the wardens' lists, and a tick proves the list wrong. Officers see the reason, and wardens see only "Listed as away". A list can be stale, so the board, the question before ending and the report say how many people are reported by it alone.

Its limits:
- An entry covers whole days, and its first and last are at most 366 days apart. It can't be edited, so remove it and add another. Pasting only adds, so a row that has changed in the sheet leaves its old entry in place.
- A pasted day has to be written as 2027-01-31, and weekdays are named one by one, in English. A name that several people share can't be pasted, so use "Add an entry" for them. A paste can be up to 2 MB, which is some 30,000 rows.
- Today is the server's date in the time zone of the officer's browser, so an officer who is abroad may get another day than the building's. If the server doesn't know that zone, the Away screen lists nothing, and a drill only starts with the list off.
- A change to the list waits for the next drill. To correct one that's under way, take the hearsay back.
- An entry whose last day has passed isn't shown, even if it has just been added, and stays saved until its person leaves the staff list. A drill keeps its reasons for good, and they're in its printed report and its spreadsheet.
- Wardens can tell who is listed on the day of a drill. They can also read any reason that someone types as hearsay.
- Each listed person is a row of the report. With 10,000 of them, it takes over ten seconds to lay out for printing.

## Phone numbers

An officer sees each person's phone as it was typed. It gets a Call link if it's one of these:
- **One number of seven digits or more,** in the digits 0 to 9, with spaces, dots, dashes or brackets. It can have up to 11 digits, 12 if it starts with 0, or 13 after a + or 00. The link leaves out the 0 of "+44 (0)" or "0044 (0)".
- **That number with a label before it** that has no digits, as in "Mob: 07700 900101", **or a remark after it** that starts with a word, a comma, a semicolon or a #, as in "x12" or "(work)". The link leaves those out, so of "07700 900101 or 07700 900102" it dials the first.
- **A shorter number by itself,** with no spaces, such as "204" or "Ext 204".

Anything else has no link. That includes numbers with a slash between them, an extension before the number, a full-width plus, a lone digit at the end, and a 0 after a country's code, as in "+44 07700", unless it's Italy's.

The app doesn't know how long each country's numbers are. So digits with only spaces between them count as one number if they fit those lengths, and "555 0199 204" is dialed whole. Write "x204" for an extension.

## Limits

- For one second after a "Here" or "Here too" appears, is uncovered or moves, it's dimmed, and a tap on it ticks nobody. So a warden who is that quick has to tap again, and a stray tap that comes later still ticks whoever is there. Their own scrolling, searching and ticking cause no wait.
- On a narrow phone, a tick can make the totals wrap, which shifts the rows. Their buttons then wait, whoever's tick it was.
- An import is refused if any cell runs over more than one line, even in the heading or in a column that isn't read, and the message gives the line where that cell begins. A " at the start of a cell opens a quotation, so ditto marks have to be written out.
- A sheet can't say whether someone has moved or has a namesake. So an import is refused if it would add the name of a listed person whose own row isn't in the sheet. If they've moved, edit them under Staff first. If they're two people, include both rows.
- An import only recognizes a phone number in the department's place by the digits 0 to 9, so wardens would see one that's in other digits. It takes the fourth column as the phone, whatever its heading, and never updates a listed person's.
- ' and ’ make different names, except in a search. So O'Brien and O’Brien can both be listed.
- Removing someone from the staff list removes their away entries, and adding them again doesn't bring those back.
- Someone who went back in, and was ticked again, keeps their first time.
- Only the server's log shows that a relay refused an invitation.
- Wardens are trusted. There's no limit on what they record, and none of it is ever deleted.
- Times follow the server's clock. If that's changed during a drill, the drill's times are wrong, with no warning.
- A roll of over 10,000 people isn't supported.

## What's proved

`stet prove` shows these for every change that the server can make (src/state.stet and src/rules.stet):
- Only an officer changes the building, the staff list or the away list, starts or ends a drill, or follows up hearsay. Everyone on the staff list has a floor.
- A change to the away list changes nothing that's saved about any drill. Each entry is about someone who is on the staff list.
- Only one drill is under way at a time. Once it has ended, its roll, ticks and hearsay never change.
- A tick or hearsay is about someone on its drill's roll, and has the name of whoever recorded it, and the time. It's never erased or reworded, and only that warden or an officer can take it back.
- A tick has one of its drill's assembly points, and is from a warden who has chosen a post in that drill.
- A new tick can only clear hearsay about that person that's already on record.
- Recording hearsay, or taking it back, never adds or changes a tick.

These for each call (src/drills.stet, sightings.stet, hearsay.stet, visitors.stet, reports.stet, account.stet and people.stet):
- A drill starts exactly when none is under way, and there's an assembly point and someone on the staff list, and if it's to use the away list, the time zone is known. It puts that whole staff list on its roll, each person on their own floor, and nobody else.
- Starting a drill ticks nobody. With the away list on, everyone whom an entry covers that day gets its hearsay, at the alarm and in the officer's name. Nobody else gets any, and with it off nobody does. Working out the day from the time zone is only tested, and so is that each gets just one piece, with the right reason.
- A tick or hearsay for a drill that has ended is refused, and neither ever lands on another drill or person than the one it names.
- A warden can choose any of the drill's assembly points, and can then tick anyone on the roll, whatever others have recorded. A tick keeps the assembly point that its screen sent, and how much hearsay that screen had. It's refused if either is made up, and it moves nobody's post.
- The server saves one tick at most for a press of "Here", even if that tick has been taken back. A press that replaces an unsent tick adds none if that warden's tick already stands, with the same point and hearsay. Every other tick that's accepted is added. The server knows a press by its id, and it's only tested that the page sends the same id each time.
- Hearsay about anyone on the roll is accepted, unless it names an assembly point that the drill hasn't got, or poses as the away list's. It's kept as it was told.
- Whoever may take back a tick or hearsay can, and that changes no other.
- Adding a visitor puts one new person on that drill's roll, with the name and floor that were given. Neither that nor choosing an assembly point changes any tick or hearsay.
- The roll that a screen or a report is sent has each person once, with all of their ticks and hearsay in that drill, and no others. So an earlier drill's tick never counts toward this one, and someone who is ticked twice counts once, with both ticks kept.
- A drill ends exactly when the officer's request lists everyone who may be inside. The totals that it saves, and that the list of reports is sent, are those of its roll.
- In a warden's roll, everyone's phone number and the away list's reasons are left empty, and a warden is refused a finished drill's report.
- The call for joining without an invitation is always refused. So are the calls for giving a role or inviting an officer, unless they're an admin's.

And these for what's worked out from a roll (share/):
- Someone is seen exactly when a tick still stands, at the time and the assembly point of the earliest such tick. Hearsay changes neither whether nor when.
- Someone who isn't seen is reported exactly when hearsay stands and none of it says "still inside", at the time of the earliest. In a total, each person counts once.
- Grouping by floor has each person once, under their own floor, from the top floor down.
- The board's warning is for someone who was seen and is said to be inside. They get it exactly when that hearsay stands, and no standing tick says that its screen had it. A tick that was saved before the app kept what its screen had clears all the hearsay before it.
- What a screen says it has heard covers all the hearsay that it has about that person, and none that came after.
- A floor with anyone unaccounted for gets no time. Otherwise its time is that of its last person, and its last arrival is that of the last one seen.
- Hearsay that someone is away is judged wrong if a tick of them stands. An officer's follow-up decides only what no tick settled, and changes nobody's status or time.
- An entry covers a day exactly when that's from its first day to its last, and is one of its weekdays if it has any. Of a list of entries that cover a day, the reason is the shortest one's, and in a tie the last one's.
- Someone is reported by the away list alone exactly when they're reported, and all their hearsay that stands is the list's.
- Someone is in doubt exactly when they're seen and their warning rests on hearsay that isn't marked wrong, or they're reported and hearsay that stands is marked wrong. The reason says which.

And these for the page (site/src/):
- A drill is only ended after a yes in a dialog.
- A tick is only made after the page has found that its button isn't waiting. Which buttons wait, and for how long, is only tested.
- The time for a group of people is worded with "(in doubt)" exactly when one of them is in doubt. That the report uses those words for each floor and for the building is only tested.
- Adding, marking or forgetting one tick on a phone leaves everyone else's there. That a failed tick is never dropped without the warden knowing is only tested, since nothing proves that the page is right about which ticks were saved or refused.

### Where the proofs stop
- Apart from those four rules for the page, they end at the server's replies and at the functions in share/. That the page draws those answers, and sends the right arguments, is only tested.
- They take Stet's word for its store, for who is calling, and that later ids sort after earlier ones, which is what "came after" means above.
- They say nothing of a call that panics, or of rows that another release saved.
- They can't tell that a name, a department or a note has a phone number typed in it.
- They cover the roll and the report, and don't show that no other reply or refusal depends on a secret.

## What's checked at run time

- Only an officer sets someone else's name. That's checked at every change, and isn't proved.
- The proved rules about changes are checked again at each one. That everyone has a floor, and each away entry a person, is also checked on the saved rows, when a release with other invariants starts.

## What's only tested

- The rest of the page. That includes drawing the board's warning, naming the people in doubt in a report and its spreadsheet, sending a tick with the drill, the point and the hearsay that its screen had at the press, sending just the people whom the officer was warned about, and leaving hearsay that was taken back out of a report's verdicts.
- Each link and button is pressed, on the screens and dialogs that src/controls.tests lists. The Call link's address is read, and not followed. site/src/dialing.tests checks which entries get one, and what it dials.
- That no reply tells a warden anything of a phone number, an away entry's reason or dates, or an earlier drill's hearsay. All are private values that only two functions can open, and tests compare a warden's replies with each secret changed.
- That someone who isn't signed in is refused, and a warden is refused the officers' other queries.
- That a valid visitor is accepted, refusing names that are alike, and importing, which includes that nobody in a sheet is left out, and refusing a cell of several lines, phone numbers in the place of departments and a sheet in which someone may have moved.
- Adding, pasting and removing away entries, refusing those that are wrong and skipping those that are already listed. Also the counts that the screens give of the away list. src/away_model.tests compares generated lists and drills with a plain model.
- That namesakes are told apart, that a phone shows each name, department and floor whole, and that a tick moves no row of a warden's list unless the totals wrap.
- That a "Here" waits for a second, after each of the changes that src/screen_changes.tests lists, in Chromium only. A phone's keyboard counts as covering the list too, and that isn't tested.
- That the search box, its button and its first match stay in reach as a warden scrolls.
- That an officer's valid follow-up is accepted.
- That a printed report has every floor, person, doubt and piece of hearsay, in Chromium only.
- The steps under "Starting it", and what becomes of an invitation under each mix of mail settings.
- Wardens acting at once or as the drill ends, lost replies, restarts, and a clock that's set back. src/roll.tests compares generated drills with a plain model, and src/delayed_ticks.tests does so for ticks that are delayed or retried.
- Unsent ticks: that none shows as made or is dropped unawares, sending them again, discarding them, and the bar's size and place. src/unsent_model.tests does that on a signal that changes at random, with sessions that end, and test/wifi_sign_in.mjs behind a network that redirects. Also that none is sent in the name of whoever signs in next.
- On the built server, a drill of 2,000 people, with 20 wardens ticking at once from their own accounts, and sending each press twice. Also drills that start with 1,000 of 3,000 people away, and with all of 10,000, while screens keep reading the roll.

`stet test --scripts` runs them all, and needs Node 22.15 or later and Chromium.

## Reading the code

Start with share/occupant.stet, which says who counts as seen. src/ is the server: state.stet has its data, away_list.stet keeps the away list, access.stet says who may see what, and on_record.stet says what the claims mean by a roll. site/src/ is the page, which starts in app.stet, and whose ticking.stet sends ticks and keeps those that give up. Its waiting/waits.stet makes a "Here" wait.

The page uses Stet's look, data tables, combobox, dialogs, menus, toasts and file button. It leaves these parts:
- The data table and the combobox, for a warden's checklist. That needs large rows that stay still under a thumb, with each person's status in view.
- The data table, for the board, which has three groups of names for each floor and no rows to sort. The short lists of floors, assembly points and accounts use the look's plain list.
- Tooltips and shortcuts, since a drill is run from phones. Tabs, so that each of a report's sections is printed.
- Toasts, for the bar of unsent ticks, which has two buttons and a count that changes. Autosaved drafts too, since those are for forms.
- Relative times, since a drill needs a stopwatch.

## Putting it online
Stet's pages are experimental, and `stet doc KNOWN.pages` lists their known bugs.

For a hosting service, run `stet release --verify --target x86_64-linux-gnu` and then `stet deploy docker`, which adds a Dockerfile and out/backup. Ship everything in out/, and give it these settings. `stet doc DEPLOY BACKUPS` has the rest.
- HOST=0.0.0.0 serves other machines, and PORT is 8080 by default. HOSTS lists the names that people call it by, separated by commas, such as notes.example.com or a router's nas.lan or nas.fritz.box. The server refuses any other, apart from an address or a local name such as localhost.
- STET_BEHIND_PROXY=https says that a proxy in front of it handles TLS. With no proxy, as on a local network, set it to `none`. Passwords and cookies then travel unencrypted.
- DATA is the folder that it saves in, which has to be on a disk that lasts. After the first start, set DATA_THERE=1, so that it won't start empty if that disk is missing. Back it up with `out/backup --from FOLDER --to NEW_FOLDER`, and never with cp.
- ADMIN_EMAIL and ADMIN_PASSWORD add an admin. Use an address that's yours, since its mail can reset the password. If no admin can sign in, a new address adds another.
- The settings for a relay, under "Mail" below.

Take a backup before you upgrade, since an earlier release may refuse the data afterward. Upgrade between drills, since a page that was already open may have to be reloaded before it can tick.

## Mail
Invitations and password resets go by mail. Start the server with one of these:
- **A relay.** SMTP is its HOST:PORT, and SMTP_LOGIN is user:password@HOST if it needs a login. Also set MAIL_FROM to the sender's address, and SITE_URL to where a mail's links lead, such as https://app.example.com.
- **SMTP=log,** to try the app on your own machine. It prints each mail instead of sending it. Whoever reads a link can take that account, so this doesn't work on a server that other machines can reach, by HOST or by STET_BEHIND_PROXY.

If a setting is missing or can't be used, the server still starts, and logs what's wrong after "mail can't be sent". It then refuses invitations and resets, until it's restarted with the right settings. If the relay is down, an invitation is accepted, and its mail is retried for three days. The log shows each failed try.
