# Room for a Tanker

A Chennai water supplier's portal. It finds the days when a building's tank has room for a whole load and hasn't yet run dry.

- **Caretakers** add their buildings and enter readings. They see the daily use and the sums behind it, the first day that a load fits, and the day that the tank is empty. They're mailed each proposed day, and confirm or decline it.
- **Dispatchers** have a board of every building's window, with the most urgent first. They propose days, print a run sheet and record deliveries.
- **Admins** are dispatchers who also give out roles, on the People screen. They can demote or disable each other.

SPEC.md is the brief. NOTES.md has the rules, and the questions that the brief leaves open.

## Starting it
It's written in Stet. Its tests and `stet run --watch` need Node 22.15 or later.

    ADMIN_EMAIL=you@example.com ADMIN_PASSWORD=choose-one stet run --watch

Open http://127.0.0.1:8081 and sign in as that admin, or create an account to be a caretaker. Mail is printed in the terminal, including the code for joining. To see a forecast at once, add a building and two readings, and date the first a few days back.

    stet prove --thorough             # proves the claims
    stet test --thorough --scripts    # runs the tests, and opens the built server in Chromium
    stet accept                       # records the saved types, after they change

## What's proved
The proofs take Stet's libraries on trust, and are about calls that don't panic.

For every change that the server can make (src/rules.stet):
- Only its caretaker changes a building's readings, or confirms or declines its proposal.
- Only a dispatcher changes deliveries, or makes, withdraws or closes a proposal.
- An answer never carries over to another day.
- No day is proposed or confirmed once it has passed, and no reading or delivery is dated in the future.

For the functions that decide:
- A confirmation that succeeds is for the day and the load that the page sent. That the page sends what it shows is only tested.
- The water used between two readings is the first, plus the deliveries between them, less the second. Daily use is the average over the spans that count, to the nearest litre. Fetching the recent records, and choosing which spans count, are only tested.
- Fewer than two readings never give a forecast.
- From a given level and daily use, the window is exactly the time in which a full load fits and there's still water. Finding that level is only tested.
- A day passes the check for proposing exactly when it's in the window and hasn't passed. A proposed or confirmed day that's no longer in the window is flagged. Turning a moment into Chennai's date, and showing the flag, are only tested.
- A building's saved details open for its caretaker and for dispatchers, and for nobody else.

## What's checked on every change
A new proposal is within the window. Only its caretaker adds, edits or removes a building. A load, a reading or a delivery is no larger than the tank. Every record belongs to a building. A change that breaks one of these saves nothing.

## What's only tested
Everything else. That includes the figures, lists and drawings on the screens, the mail, and that a caretaker can learn nothing of another's readings, deliveries or proposals. Scenes also try old screens, two people acting at once, lost replies and crashes. The forecast assumes steady use, and hasn't been compared with real tanks.

## Finding your way
- src/usage.stet and src/forecast.stet are the arithmetic. src/state.stet is what's saved, and src/access.stet says who may do what. Most other files in src/ export what the page calls.
- site/src/ is the page, which starts in app.stet. share/ is what both sides use.
- The page uses Stet's look, data tables, dialogs, menus, tabs, toasts, tooltips, combobox, avatars and icons. Stet has no chart, so that's drawn here. The run sheet and People don't use extra/data_table: the first is a printed list of addresses with no columns to sort, and the second is the starter's list.

## Putting it online
Stet's pages are experimental, and `stet doc KNOWN.pages` lists their known bugs.

For a hosting service, run `stet release --verify --target x86_64-linux-gnu` and then `stet deploy docker`, which adds a Dockerfile and out/backup. Ship everything in out/, and give it these settings. `stet doc DEPLOY BACKUPS` has the rest.
- HOST=0.0.0.0 serves other machines, and PORT is 8080 by default. HOSTS lists the names that people call it by, separated by commas, such as notes.example.com or a router's nas.lan or nas.fritz.box. The server refuses any other, apart from an address or a local name such as localhost.
- STET_BEHIND_PROXY=https says that a proxy in front of it handles TLS. With no proxy, as on a local network, set it to `none`. Passwords and cookies then travel unencrypted.
- DATA is the folder that it saves in, which has to be on a disk that lasts. After the first start, set DATA_THERE=1, so that it won't start empty if that disk is missing. Back it up with `out/backup --from FOLDER --to NEW_FOLDER`, and never with cp.
- ADMIN_EMAIL and ADMIN_PASSWORD add an admin. Use an address that's yours, since its mail can reset the password. If no admin can sign in, a new address adds another.
- SMTP is the mail relay's HOST:PORT, and SMTP_LOGIN is user:password@HOST if it needs a login. MAIL_FROM is the sender's address, and SITE_URL is where a mail's links lead.
