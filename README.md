# Room for a Tanker

A Chennai water supplier's portal. It finds the days when a building's tank has room for a whole load and hasn't yet run dry.

- **Caretakers** add their buildings and enter readings. They see the daily use and the sums behind it, the first day that a load fits, and the day that the tank is empty. They're mailed each proposed tanker, confirm or decline it, and see when the water runs out with them all. One press confirms all of a building's unanswered tankers that have no warning. They're also mailed if a confirmed tanker is called off.
- **Dispatchers** have a board of every building's window, with the most urgent first. They propose up to 30 tankers for a building, each in the window that those before it leave, or today or tomorrow for a dry tank's first. They print a run sheet and record deliveries, saying which tanker each was, with a tick if it found the tank dry.
- **Admins** are dispatchers who also give out roles, on the People screen. They can demote or disable each other.

SPEC.md is the brief. NOTES.md has the rules, and any questions that the brief leaves open.

## Starting it
It's written in Stet. Its tests and `stet run --watch` need Node 22.15 or later, and one test needs Chromium.

    ADMIN_EMAIL=you@example.com ADMIN_PASSWORD=choose-one stet run --watch

Open http://127.0.0.1:8081 and sign in as that admin, or create an account to be a caretaker. Mail is printed in the terminal, including the code for joining. To see a forecast at once, add a building and two readings, and date the first a few days back.

    stet prove --thorough             # proves the claims
    stet test --thorough --scripts    # runs the tests, and opens the built server in Chromium
    stet accept                       # records the saved types, after they change

## What's proved
The proofs take Stet's libraries on trust, including the store, signing in and carrying calls between the page and the server. They're about calls that don't panic. No proof says what a screen draws, or that a form sends what was typed in it.

Wherever a rule says that a tank has room, has water or is dry, that's by the forecast, which assumes steady use and knows only what was recorded.

**Every change that the server can make** (src/rules.stet). These are also checked as each change is saved.
- Only its caretaker adds or removes a building, edits its details, changes its readings, or confirms or declines its tankers.
- Only a dispatcher hands a building over, changes deliveries, or makes, withdraws or closes a proposal.
- A tanker that's added or moved has no warning, by the building's saved records, and gives none to a tanker that had none. None is added to a building that has 30 open.
- An answer never carries over to another day, and no day is proposed or confirmed once it has passed.
- A tanker is only closed by a delivery that's being recorded, and that's no earlier than its proposal. A delivery closes one at most, which stays closed for just as long as that delivery is recorded.
- No change brings about a paused building with a tanker that's proposed or confirmed for today or later.
- When it's entered, no reading or delivery is dated in the future, or is larger than the tank.
- Every record belongs to a building, and a building that's removed leaves none behind.

**The forecast,** from what the server receives to what it sends for the cards, the board and a building's screen:
- A reading or a delivery that's accepted is saved under its building, with the amount, the Chennai time and any tick that the page sent (src/readings.stet, src/deliveries.stet).
- A forecast uses just that building's records: its last 30 days of readings, the reading before those if the next is within 45 days of it, and every delivery since the first of them. None is missed or used twice (src/records.stet).
- No forecast, whether it's shown or a tanker is judged by it, rests on a gap of over 45 days between the caretaker's readings (src/forecast.stet).
- Once there are two readings, each of those deliveries that's ticked "The tank was dry" counts as a reading of 0 L just before its water went in. No other delivery does (src/usage.stet).
- Daily use allows for every delivery between two readings, ticked or not. If no time is left out, the water used is the first reading less the last, plus all that was delivered between them (src/usage.stet).
- The only time that's left out is what NOTES.md says: a rise that no delivery explains, the wait for a tanker after an empty reading, and time up to an empty reading that would lower the daily use. There's an estimate whenever the rest comes to 12 hours.
- There's a forecast exactly when that estimate is at least a litre a day, and never with fewer than two of those readings, whatever is ticked.
- The level starts from the last reading plus the deliveries since, less what was used meanwhile, and stays between empty and full. A ticked delivery goes into an empty tank. From then on, the window is exactly the time in which a full load fits and there's still water (src/forecast.stet).
- The window's days are Chennai's, and only the first and last have hours outside it. Each has a moment inside it, unless the window has no length (share/window.stet).
- A tank is dry exactly when its forecast has reached empty, or when it has no forecast, was last read as empty and has had no delivery since (src/forecast.stet).
- The screens are sent that forecast, the water left now to within five litres, whether the tank is dry (unless the building is paused), and its saved details. None of that counts any planned water (src/summary.stet, src/buildings.stet).

**Each tanker's window,** as it's sent for those screens (src/schedule.stet, src/summary.stet).
- A building is sent with exactly its open tankers, by day and then by when they were last proposed.
- Each is expected at the first moment of its day that hasn't passed, isn't before the previous tanker, and has room for its litres. If there's none, or it's declined, it brings no water.
- Its window is worked out like the building's own, as though those before it came when expected. So is the time that the water runs out after the last.
- Unless it was declined, it has a warning exactly when its day has passed, the load has changed, there's no room on its day, or its day isn't in its window. The first tanker that brings water to a dry tank needs no window for today or tomorrow.
- So one that has no warning and isn't declined has room on its day, if those before it come when expected, which can be as early as midnight. With no forecast, that only means that a dry tank is large enough.
- Every day of a window that hasn't passed has room for a full load, up to the year 9998.

**Caretakers see only their own buildings** (src/privacy.stet, src/buildings.stet).
- A caretaker's list has all of their buildings and no others. A dispatcher's has every one.
- Each of a caretaker's twelve calls about a building gives the same refusal for someone else's as for one that doesn't exist.
- Their list, summaries, charts, logbooks and sums are the same whatever other buildings exist, and whatever details, readings, deliveries, proposals and answers those have.
- These proofs list the calls by hand, so they don't cover one that's added later. It's only tested that nothing leaks through the reply when a caretaker adds or changes a building of their own, and that they can't use a dispatcher's calls.

**Proposing, confirming and closing** (src/booking.stet, src/proposals.stet, src/deliveries.stet, site/src/app.stet).
- The check for proposing passes a day exactly when the tanker would have no warning, would give none to a tanker that had none, isn't the building's 31st, and isn't a second one with no forecast. That the server then refuses such a second one is only tested.
- A proposal that's accepted saves one tanker, with the day and the load that the page sent and no answer, and changes no other. That an added tanker never takes an existing one's place is only tested.
- Any confirmation that the page sends for one tanker is for the day that's named in the label made for its button. "Confirm all" sends as many tankers as its label says. This rests on Stet's experimental model of pages. Drawing that label on that button, and how a date is written, are only tested.
- The server accepts one tanker's confirmation exactly when it's from the building's caretaker, that tanker and the load are still as the page sent them, and the day hasn't passed or been declined. What's confirmed is that tanker, day and load, and no other tanker changes.
- The server accepts "Confirm all" exactly when it's from the building's caretaker, and each tanker that the page sent is listed once, is still open and unanswered with the day and load that were sent, and would now be shown with no warning. So none of them is declined or past.
- It then confirms just those tankers, and replies with their number. No other answer changes, and nor does any saved day, load, reading, delivery or building.
- A delivery that's accepted closes the tanker that the page named, which was open for the day that the page sent, and changes no other. If it named none, none changes.

## What's checked at run time
A full load is no larger than the tank, and only a dispatcher sets someone else's name. A change that breaks either saves nothing.

## What's only tested
Everything else. That includes:
- All that the screens draw, the chart's points, the list of sums, a tank's stages other than dry, the run sheet and the mail. That covers which tankers are mailed as off, which warning is given, which buildings need a day, and which dates have a year.
- Which tankers the page puts behind "Confirm all", when it says "all", that the press mails nothing, and that the windows and forecast that are shown stay the same after it.
- That declining or withdrawing changes just the tanker that was on the screen, and that adding or removing a reading or a delivery leaves the others alone.
- That the days on offer are the first 28 that would be accepted. src/booking.tests compares them with trying every day.
- That removing a delivery reopens its tanker with its answer, unless the building is paused, and that valid changes other than a confirmation are accepted. src/model.tests compares the main ones with a plain model, over generated steps.
- Accounts, roles, who can be handed a building, when one can be removed, and the limits on names, counts and dates in NOTES.md.
- That a form saves the amount and time that were entered, and that each opening of it saves one entry, even if replies are lost. src/entry_forms.tests draws both.
- That a proposal's mail outlasts refusals, outages and crashes, and that one caretaker's refused mail doesn't stop another's.
- That the words for a tanker's hours match its window. share/window.tests reads them back as a driver would.
- Old screens, two people acting at once, other lost replies and crashes.

Opening an earlier release's proposals was tried by hand, and has no test. Going back to a release with one tanker to a building takes a backup.

A mail can arrive more than once, if the relay takes it and doesn't say so.

Nothing checks whether the time that a reply takes gives anything away. The forecast hasn't been compared with real tanks.

The app only knows that a tank was dry if it was read as empty, or if its delivery was ticked. It doesn't guess, so a dry spell with neither lowers the daily use, and the tank will be empty sooner than it says.

Nor does it know about other water, such as rain or a borewell. A gap of over 45 days between readings is left out, but other water in a shorter gap still lowers the daily use.

## Finding your way
- src/usage.stet and src/forecast.stet are the arithmetic. src/schedule.stet carries it through a building's tankers, and src/booking.stet decides which days they can have. src/state.stet is what's saved, and src/access.stet says who may do what. Most other files in src/ export what the page calls.
- src/privacy.stet and src/proofs/ are only for proofs, as is each `spec fn`. `stet prove` keeps its slower proofs in proofs/found/, so commit that.
- site/src/ is the page, which starts in app.stet. share/ is what both sides use.
- The page uses Stet's look, data tables, dialogs, menus, tabs, toasts, tooltips, combobox, avatars and icons. Stet has no chart, so that's drawn here. The run sheet, a building's tankers and People don't use extra/data_table: the first is a printed list of addresses with no columns to sort, the second is a list of sentences and buttons in a fixed order, and the third is the starter's list.

## Putting it online
Stet's pages are experimental, and `stet doc KNOWN.pages` lists their known bugs.

For a hosting service, run `stet release --verify --target x86_64-linux-gnu` and then `stet deploy docker`, which adds a Dockerfile and out/backup. Ship everything in out/, and give it these settings. `stet doc DEPLOY BACKUPS` has the rest.
- HOST=0.0.0.0 serves other machines, and PORT is 8080 by default. HOSTS lists the names that people call it by, separated by commas, such as notes.example.com or a router's nas.lan or nas.fritz.box. The server refuses any other, apart from an address or a local name such as localhost.
- STET_BEHIND_PROXY=https says that a proxy in front of it handles TLS. With no proxy, as on a local network, set it to `none`. Passwords and cookies then travel unencrypted.
- DATA is the folder that it saves in, which has to be on a disk that lasts. After the first start, set DATA_THERE=1, so that it won't start empty if that disk is missing. Back it up with `out/backup --from FOLDER --to NEW_FOLDER`, and never with cp.
- ADMIN_EMAIL and ADMIN_PASSWORD add an admin. Use an address that's yours, since its mail can reset the password. If no admin can sign in, a new address adds another.
- SMTP is the mail relay's HOST:PORT, and SMTP_LOGIN is user:password@HOST if it needs a login. MAIL_FROM is the sender's address, and SITE_URL is where a mail's links lead.
