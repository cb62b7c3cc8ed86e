# Fire Drill Roll Call

A roll call for evacuation drills. It merges several assembly points, and keeps people who were seen apart from people who are only said to be elsewhere.

- **Wardens** pick their assembly point on a phone, tick off whoever is in front of them, record hearsay and add visitors.
- **Safety officers** start a drill, and watch the seen, the reported and the unaccounted for, floor by floor. Afterward a report shows how long each floor took and which hearsay proved wrong.

NOTES.md has the rules.

## Starting it

    stet build
    SMTP=log ADMIN_EMAIL=you@example.com ADMIN_PASSWORD=choose-your-own tmp/main

The first start saves that address and password as the admin's, in the folder data/. So unless you'll throw that folder away, put in your own, with a password of at least 8 characters.

1. Open http://127.0.0.1:8080 and sign in.
2. Under Wardens, invite someone. With `SMTP=log` no mail is sent, and the server prints the invitation in its terminal.
3. Copy the link from between its quotes, and open it in a private window, so that you stay signed in as the admin. Choose a password, and sign in there as the warden.
4. As the admin, load the sample under Building. Or add your own floors and assembly points there, and under Staff, paste the staff list from a spreadsheet.
5. Under Drill, start a drill. The warden can now choose an assembly point, and tick people off.

Admins give roles, and can demote or disable each other.

Wardens need a signal at the assembly point. A tick is retried for 30 seconds, and only shows as made once the server has it. The app sounds no alarm and sends no alerts.

## What's proved

`stet prove` shows these for every change that the server can make (src/state.stet and src/rules.stet):
- Only an officer changes the building or the staff list, starts or ends a drill, or follows up hearsay.
- Only one drill is under way at a time. Once it has ended, its roll, ticks and hearsay never change.
- A tick or hearsay has the name of whoever recorded it, and the time. It's never erased or reworded, and only that warden or an officer can take it back.
- Recording hearsay, or taking it back, never adds or changes a tick.

And these for the functions that decide (src/sightings.stet, src/hearsay.stet and share/):
- A tick or hearsay for a drill that has ended is refused, and a tick never lands on another drill or person than the one it names.
- A warden who has chosen an assembly point can tick anyone on the roll, and the tick is added whatever others have recorded.
- Given someone's ticks and hearsay, they're seen exactly when a tick still stands, at the time of the first such tick. Hearsay changes neither. In a total, each person counts once.
- A floor with anyone unaccounted for gets no time, and no floor's time is before one of its people was first seen.
- Hearsay that someone is away is judged wrong if a tick of them stands.

## What's only tested

- Gathering each person's ticks and hearsay from the store, grouping people by floor, the time given to someone who was only reported, and the effect of an officer's follow-up.
- Everything on the page, including that it sends the number of the drill that it shows.
- That a drill can't be ended without the officer being warned of everyone who may be inside.
- That wardens never get phone numbers or an earlier drill's hearsay. Both are private values that only two functions can open, and tests compare a warden's replies with each secret changed.
- That a printed report has every floor, person and piece of hearsay, in Chromium only.
- The steps under "Starting it", and what becomes of an invitation under each mix of mail settings.
- Wardens acting at once, lost replies, restarts, importing, and a drill of 2,000 people on the built server.

`stet test --scripts` runs them all, and needs Node 22.15 or later and Chromium.

## Reading the code

Start with share/occupant.stet, which says who counts as seen. src/ is the server: state.stet has its data, and access.stet says who may see what. site/src/ is the page, which starts in app.stet.

The page uses Stet's look, data tables, dialogs, menus, toasts and file button. It leaves these parts:
- The data table and the combobox, for a warden's checklist. That needs large rows that stay still under a thumb, with each person's status in view.
- The data table, for the board, which has three groups of names for each floor and no rows to sort. The short lists of floors, assembly points and accounts use the look's plain list.
- Tooltips and shortcuts, since a drill is run from phones. Tabs, so that each of a report's sections is printed.
- Relative times, since a drill needs a stopwatch.

## Putting it online
Stet's pages are experimental, and `stet doc KNOWN.pages` lists their known bugs.

For a hosting service, run `stet release --verify --target x86_64-linux-gnu` and then `stet deploy docker`, which adds a Dockerfile and out/backup. Ship everything in out/, and give it these settings. `stet doc DEPLOY BACKUPS` has the rest.
- HOST=0.0.0.0 serves other machines, and PORT is 8080 by default. HOSTS lists the names that people call it by, separated by commas, such as notes.example.com or a router's nas.lan or nas.fritz.box. The server refuses any other, apart from an address or a local name such as localhost.
- STET_BEHIND_PROXY=https says that a proxy in front of it handles TLS. With no proxy, as on a local network, set it to `none`. Passwords and cookies then travel unencrypted.
- DATA is the folder that it saves in, which has to be on a disk that lasts. After the first start, set DATA_THERE=1, so that it won't start empty if that disk is missing. Back it up with `out/backup --from FOLDER --to NEW_FOLDER`, and never with cp.
- ADMIN_EMAIL and ADMIN_PASSWORD add an admin. Use an address that's yours, since its mail can reset the password. If no admin can sign in, a new address adds another.
- The settings for a relay, under "Mail" below.

## Mail
Invitations and password resets go by mail. Start the server with one of these:
- **A relay.** SMTP is its HOST:PORT, and SMTP_LOGIN is user:password@HOST if it needs a login. Also set MAIL_FROM to the sender's address, and SITE_URL to where a mail's links lead, such as https://app.example.com.
- **SMTP=log,** to try the app on your own machine. It prints each mail instead of sending it. Whoever reads a link can take that account, so this doesn't work on a server that other machines can reach, by HOST or by STET_BEHIND_PROXY.

If a setting is missing or can't be used, the server still starts, and logs what's wrong after "mail can't be sent". It then refuses invitations and resets, until it's restarted with the right settings. If the relay is down, an invitation is accepted, and its mail is retried for three days. The log shows each failed try.
