# Room for a Tanker

This is a portal for a water supplier in Chennai. A tanker that comes too early finds no room for its load, and one that comes too late finds the taps dry. The app works out the days in between for each building, and calls them its *window*.

- **Caretakers** add their buildings, and now and then enter a reading of how much water is left. They see the daily use, the first day that a full load fits, and the day that the tank will be empty. They're mailed each tanker that's proposed, and confirm or decline it.
- **Dispatchers** have a board of every building, with the most urgent first. They propose days for tankers, print a run sheet for the drivers, and record each delivery.
- **Admins** are dispatchers who also give out roles, on the People screen. They can demote or disable each other.

SPEC.md is the owner's brief, and NOTES.md has the detailed rules.

## Trying it
You need Stet, which it's written in, and Node 22.15 or later. Start it from this folder:

    ADMIN_EMAIL=you@example.com ADMIN_PASSWORD=choose-one stet run --watch

It prints its mail in the terminal, and keeps its records in data/. Every date and time below is Chennai's.

1. **Join as a caretaker.** Open http://127.0.0.1:8081 and press "Create an account". Enter mani@example.com, the name Mani and a long password, and press "Join". Enter the code that's printed in the terminal, and press "Join" again.
2. **Add a building.** Press "Add a building", and enter Kaveri Flats, in Velachery, at 12, 3rd Main Road, with the phone number 98400 12345. Give it a tank of 20000 litres and a full load of 12000, and press "Add building".
3. **Enter two readings.** Press "Add a reading", and enter 18000 litres. Choose "I read it earlier, not just now", give the day before yesterday at 8 am, and press "Save reading". There's no forecast yet. Do the same with 12000 litres for yesterday at 8 am.
4. **Read the forecast.** Daily use is 6,000 L. A full load fits from today at about 12 am, and the tank is empty tomorrow at about 8 am, so it's "Running low".
5. **Propose a tanker.** In a private window, sign in as you@example.com with the password choose-one. On the board, press "Propose a day", which offers today and tomorrow. Pick today, and press "Propose it". Mani's mail is printed in the terminal.
6. **Confirm it.** In Mani's window, press the "Confirm" button, which has today's date on it.
7. **Record the delivery.** In the admin's window, open "Run sheet", where the tanker is confirmed. Press "Record a delivery", and then "Save delivery". The tanker leaves the run sheet, and Mani's tank now lasts two days longer.

## What's proved, and what's only tested
A rule that's proved holds for every input. One that's tested holds for the cases that the tests try. Wherever a rule says that a tank has room or is dry, that's by the forecast.

The proofs take Stet's libraries on trust, including the store, signing in, and carrying calls between the page and the server. They're about calls that don't panic. None says what a screen draws, or that a form sends what was typed in it.

### The brief's four rules
**Daily use always allows for water delivered between two readings.** This is proved, from the saved records to the figure that the page is sent. No delivery is missed or counted twice, and the only time that's left out is what NOTES.md says (src/records.stet, src/usage.stet).

**A building with only one reading gets no forecast.** This is proved too, whichever deliveries are ticked "The tank was dry". With two or more recent readings, there's a forecast exactly when the time that counts comes to 12 hours, and the use comes to at least a litre a day (src/forecast.stet, src/summary.stet).

**Caretakers see only their own buildings.** It's proved that a caretaker's list has all of theirs and no others, and that their forecasts, charts, logbooks and sums are the same whatever other buildings exist. Each of their twelve calls about a building refuses someone else's just as it does one that doesn't exist (src/privacy.stet). Those calls are listed by hand, so a new one isn't covered. It's only tested that nothing leaks when they add or change a building of their own, and that they can't use a dispatcher's calls.

**A confirmation applies only to the date that was on the screen.** It's proved that the server confirms just the tankers, days and loads that the page sent, only while those are unchanged, and that an answer never carries over to another day (src/answering.stet, src/batches.stet). It's also proved that the page sends the day that's named in the label made for a Confirm button, and as many tankers as the label for "Confirm all" says (site/src/app.stet). That part rests on Stet's experimental model of pages. Drawing that label on that button, how a date is written, and which tankers the page puts behind "Confirm all" are only tested.

### What else is proved
**The forecast.** An entry that's accepted is saved with the amount, time and tick that the page sent. A forecast uses just its building's recent records, and never rests on a gap of over 45 days between readings. Its window is exactly the time in which a full load fits and there's still water. The page is sent that window, the water left to within five litres, and whether the tank is dry, unless the building is paused. None of those counts any planned water (src/forecast.stet, src/summary.stet).

**Each tanker's window.** A building is sent with exactly its open tankers, each with the window that those before it leave. One that isn't declined has a warning exactly when its day has passed, the load has changed, there's no room on its day, or its day is outside its window. The exception is a dry tank's first tanker, which needs no window for today or tomorrow. So one that's coming and has no warning has room on its day, if those before it come when expected (src/schedule.stet).

**Proposing.** A tanker that's added or moved has no warning, and gives none to a tanker that had none. None is added to a building that has 30 open, and no day is proposed or confirmed once it has passed. No change brings about a paused building with a tanker on its way (src/rules.stet).

**Confirming.** A caretaker's confirmation always goes through, unless their screen was out of date, or the day has passed or been declined. "Confirm all" goes through exactly when each of its tankers is listed once, is unchanged and unanswered, and has no warning, and it changes nothing but their answers.

**Deliveries.** A delivery closes just the tanker that it's recorded as, and never one that was proposed after it. That tanker stays closed for just as long as the delivery is recorded (src/deliveries.stet, src/rules.stet).

**Every change.** Only its caretaker adds, edits or removes a building, changes its readings, or answers for its tankers. Only a dispatcher hands it over, changes its deliveries, or makes, withdraws or closes a proposal. No entry is saved that's dated in the future or is larger than the tank, and every record belongs to a building (src/rules.stet).

Two more rules aren't proved, but are checked on every change, which saves nothing if it breaks one. A full load is no larger than the tank, and only a dispatcher sets someone else's name.

### What's only tested
Everything else is only tested, including these:
- The screens are tested against figures that were worked out by hand. That covers the chart, the sums, the run sheet, which warning and hours a tanker is given, and which buildings need a day.
- The server is compared with a plain model over generated steps, in src/model.tests. That's what shows that valid changes other than a confirmation are accepted, that declining, withdrawing or removing one thing leaves the others alone, and that removing a delivery reopens its tanker.
- The days on offer are compared with trying every day. It's also only tested that the server refuses a second tanker when there's no forecast, and that an added tanker never takes another's place.
- The forms are tested to save what was entered, once, even if replies are lost.
- The mail is tested for what it says and when it goes, through refusals, outages and crashes.
- So are accounts, roles, handing over and removing a building, the limits in NOTES.md, old screens, and two people acting at once.

Opening an earlier release's data was tried by hand, and has no test.

## Limits
The forecast assumes steady use and knows only what was recorded. It hasn't been compared with real tanks.
- **One night is enough for a forecast.** Readings at 8 pm and 8 am miss the day's use, so the tank may be empty weeks sooner than it says.
- **A mistyped reading counts until it's removed.** Entering the right figure after it doesn't replace it.
- **It only knows that a tank was dry if it was read as empty, or its delivery was ticked.** A dry spell with neither lowers the daily use, and the tank will be empty sooner than it says.
- **One long dry spell can hide faster use.** The spans that end with an empty tank all count or none does, so a long one can get a short, fast one left out with it.
- **It doesn't know about other water,** such as rain or a borewell. A gap of over 45 days between readings is left out, but other water in a shorter gap still lowers the daily use.

A dispatcher should also know these:
- **Tankers are expected from midnight,** since the app has no working hours. One may be accepted that's "best before 2 am", and a day's second tanker may not fit if the first comes late.
- **A tanker that isn't recorded stops counting once its day has passed.** If it did come, another may be accepted that won't fit.
- **A building with no forecast can be in none of the board's counts,** however long ago it was read. Its row only says "Waiting for more readings".
- **Nobody is told that a disabled caretaker's mail is dropped.** Whoever is handed the building later doesn't get it either.
- **A mail can arrive more than once,** if the relay takes it and doesn't say so.

Stet's pages are experimental. Nothing checks whether the time that a reply takes gives anything away. Going back to a release that had one tanker to a building takes a backup.

## Working on it
Read AGENTS.md first. One test needs Chromium.

    stet prove --thorough             # proves the claims
    stet test --thorough --scripts    # runs the tests, and opens the built server in Chromium
    stet accept                       # records the saved types, after they change

- The server is in src/, the page is in site/src/ and starts in app.stet, and share/ has what both use. The top of share/tankers.stet explains the forms that a tanker takes.
- src/usage.stet and src/forecast.stet are the arithmetic. src/schedule.stet carries it through a building's tankers, src/proposal_days.stet decides which days they can have, and src/summary.stet puts together what a screen is sent.
- src/state.stet is what's saved, and src/access.stet says who may do what. Most other files in src/ export what the page calls.
- src/privacy.stet and src/proofs/ are only for proofs, as is each `spec fn`. `stet prove` keeps its slower proofs in proofs/found/, so commit that.
- The page uses Stet's look, data tables, dialogs, menus, tabs, toasts, tooltips, combobox, avatars and icons. Stet has no chart, so that's drawn here. The run sheet, a building's tankers and People don't use extra/data_table: the first is a printed list of addresses with no columns to sort, the second is a list of sentences and buttons in a fixed order, and the third is the starter's list.

## Putting it online
For a hosting service, run `stet release --verify --target x86_64-linux-gnu` and then `stet deploy docker`, which adds a Dockerfile and out/backup. Ship everything in out/, and give it these settings.
- HOST=0.0.0.0 serves other machines, and PORT is 8080 by default. HOSTS lists the names that people call it by, separated by commas, such as notes.example.com or a router's nas.lan or nas.fritz.box. The server refuses any other, apart from an address or a local name such as localhost.
- STET_BEHIND_PROXY=https says that a proxy in front of it handles TLS. With no proxy, as on a local network, set it to `none`. Passwords and cookies then travel unencrypted.
- DATA is the folder that it saves in, which has to be on a disk that lasts. After the first start, set DATA_THERE=1, so that it won't start empty if that disk is missing. Back it up with `out/backup --from FOLDER --to NEW_FOLDER`, and never with cp.
- ADMIN_EMAIL and ADMIN_PASSWORD add an admin. Use an address that's yours, since its mail can reset the password. If no admin can sign in, a new address adds another.
- SMTP is the mail relay's HOST:PORT, and SMTP_LOGIN is user:password@HOST if it needs a login. MAIL_FROM is the sender's address, and SITE_URL is where a mail's links lead.
