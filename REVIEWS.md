# Reviews
Bugs 1 to 5 below have since been fixed. The owner has answered the question about an old reading with the limit of 45 days in NOTES.md, and settled the others as the program works.

## 8 January 2027, at 216416e

### What was tried
- **In scenes:** confirming, declining and withdrawing from old, hidden and duplicate tabs; cancelled and reloaded forms; odd ways of typing litres; two edits of one building; invitations; long mail outages; and the gaps listed below.
- **On the built server, with Chromium and a mail relay:** a stranger, a dispatcher and a visitor sending "Confirm all"; eight such presses at once, and then a kill and a restart; double clicks; one caretaker's mail bouncing among good mail; Tamil and markup in names; a window in the year 7502; and opening the data of the release with one tanker to a building.
- **At size:** with 150 buildings and 3,600 tankers, the board's query took 0.1 s and the run sheet opened in 4 s.

Nothing let a caretaker see another's building, or confirmed a date that wasn't on the screen.

Below, it starts as Mon 1 Mar 2027, 2:30 pm. A load is 12,000 L, tanks hold 20,000 L and readings are at 8 am, unless it says otherwise. Kaveri has readings of 20,000 L on Sun 28 Feb and 14,000 L on Mon 1 Mar.

### Bugs, worst first
**1. Picking another tanker throws away a delivery's typed date and time, and it's saved as now.**
- Input: Propose Tue 2 Mar for Kaveri, and add a reading of 14,000 L for that day. On Wed 3 Mar at 2:30 pm, open "Record a delivery". It starts on Tue 2 Mar, with Date and Time showing. Type 6,000 L, Mon 1 Mar and 1 pm, and save. That's rightly refused, with "Check the time, and which one this was." So pick "None of them", and save again.
- Right answer: The delivery is saved for Mon 1 Mar, 1 pm, which the dispatcher typed and never changed. It came between two readings, so by SPEC.md daily use allows for it. That gives 6,000 L a day, "Running low", and empty on Thu 4 Mar, 4 pm.
- What it did: "It finished unloading earlier" unticked itself, and Date and Time vanished, with no message. Ticking it again doesn't bring back what was typed. The delivery was saved for Wed 3 Mar, 2:30 pm. The screen then said 3,000 L a day, "No room yet", and empty on Tue 9 Mar, over four days late. It's the same in Chromium, and without the refusal first.

**2. A proposal's mail is lost after three days of outage, though its day is still to come.**
- Input: A 60,000 L tank has readings of 50,000 L on Sun 28 Feb and 47,000 L on Mon 1 Mar. With the mail relay down, propose Wed 10 Mar. Bring the relay back 74 hours later.
- Right answer: The caretaker is mailed. NOTES.md says that each proposal is, and drops a waiting mail only if its tanker is withdrawn or proposed again, or its day passes.
- What it did: Nothing was mailed in the next 30 hours, and the tanker stayed unanswered. After an outage of 60 or 71 hours, the mail does go.

**3. A tanker whose tank is dry from the start of its day is "best before 12 am".**
- Input: Propose Tue 2, Thu 4 and Sat 6 Mar for Kaveri, and decline Tue 2.
- Right answer: Sat 6 has a warning and no hour, as Thu 4 does. Its tank is empty on the stroke of midnight, so by NOTES.md its window ended on Friday.
- What it did: The card says "12,000 L, best before 12 am", and Saturday's run sheet says "before 12 am", which a driver would take for any time that day. The warning beside it is right.

### For the owner to decide
Each of these follows NOTES.md or README.md, was tried, and could hurt someone.
- **Should the reading before the 30 days count, however old it is?** Take 20,000 L on 30 Nov, 14,000 L on Sun 28 Feb and 8,000 L on Mon 1 Mar, as for a building that had other water through the monsoon. It says 132 L a day, and empty on 30 Apr, with no warning. At the last day's rate it's empty on Tue 2 Mar.
- **Should a dry spell that nobody recorded get a warning?** Take 4,000 L on Sat 20 Feb, an unticked load on Sun 28 Feb at 8 am, and 10,000 L on Mon 1 Mar. It says 667 L a day, and empty on 16 Mar. If the building uses 2,000 L, it's empty on 6 Mar.
- **Should a confirmed tanker stop counting at midnight, if it isn't recorded yet?** Kaveri has Tue 2, Thu 4 and Sat 6 confirmed. On Wednesday morning, Tuesday's is flagged as unrecorded, and an extra one for Wednesday is accepted with no warning. If Tuesday's did come, the extra one won't fit.
- **Should tankers keep working hours?** With 10,500 L on Sun 28 Feb and 4,500 L on Mon 1 Mar, Tue 2 Mar is accepted with no warning, "best before 2 am". And a dry tank that uses 6,000 L a day can have two on Tuesday, the second "after 4 pm", since the first is expected at midnight. If the first comes at 10 am, the second won't fit until Wednesday. The screen warns once the first is recorded, but a printed run sheet can't.
- **Should removing a paused building's delivery mail that its tanker is off?** Record Kaveri's confirmed Tue 2 tanker on Monday by mistake, pause the building, and remove the delivery. The tanker is withdrawn, and nothing is mailed.

### Smaller things
- NOTES.md says that someone else's change to the tankers behind "Confirm all" stops the next press. It doesn't if that change made the button appear, or if it's over ten minutes old and the caretaker has since confirmed another tanker. Both times, the dates that were confirmed were on the screen.
- A building whose name is 80 Ws pushes every other column of the board out of view, and anyone who joins can add one.

## 8 January 2027, a second review, at fd9cf2c
The code is the same as above, so those three bugs still stand. This review looked elsewhere, and starts from the same time and sizes.

### What was tried
- **In scenes:** saves whose replies never come; typing left in another stop's form; screens and forms left open over midnight; the board's search, order and odd addresses, and its dialog while rows move; a tanker withdrawn during a save; disabled caretakers and demoted dispatchers; and the gaps listed below.
- **On the built server, with Chromium and a mail relay:** printing the run sheet; double taps on phones; Back after signing out; six ways for a relay to refuse mail; two admins demoting each other at once; punctuation and control characters in names and areas; a tanker in the year 7502; two servers on one folder; and a data file that's cut short or has a wrong bit, which the server refuses to open.
- **At size:** with 43,000 readings and 3,200 deliveries in 50 buildings, every query that was timed took under 0.1 s.

### Bugs, worst first
**4. After a save whose reply was lost, a later delivery of the same size isn't saved.**
- Input: A 60,000 L tank has Kaveri's readings and no planned tankers. On its screen, record 12,000 L as just now, with the replies lost for a minute. The form says "This may or may not have been saved. Please check." The logbook has it, so press Cancel, and dismiss the notice. Five hours later, on the same screen, record a second tanker of 12,000 L as just now.
- Right answer: There are two deliveries, at 2:30 pm and about 7:30 pm, and the tank is empty on Sun 7 Mar, 4 pm. That's what happens when no reply is lost. NOTES.md refuses a delivery only within ten minutes of another.
- What it did: It said "Delivery recorded." and saved nothing. A second notice said "That was the same as your earlier try, so it's been saved only once." The forecast was 12,000 L short, and empty on Fri 5 Mar, 4 pm. On the built server in Chromium, a delivery 11 minutes after the first was lost in the same way.
- If the first delivery is removed and then entered again, it gives the same two messages, and the logbook has no delivery at all.
- A caretaker's reading goes the same way: "½" on Monday afternoon, and "½" again on Tuesday morning, says "Reading saved." and still "Last read yesterday". It didn't happen after 26 hours, or after reloading or leaving the screen.

**5. A proposal's mail is lost for good if the caretaker's mailbox is full for a moment.**
- Input: On the built server, on Fri 8 Jan, Sat 9 Jan is confirmed. Have the relay answer "552 5.2.2 Mailbox full" for that caretaker, move the tanker to Sun 10 Jan, and let the relay take mail again three seconds later.
- Right answer: The caretaker is mailed that Saturday is off, and asked about Sunday. NOTES.md drops a proposal's mail only if its tanker is withdrawn or proposed again, or its day passes. Bug 2 breaks the same rule, but takes three days.
- What it did: "One tanker on Sat 9 Jan is off" went five minutes later. Sunday's mail was given up after one try, which only the server's log says. So the caretaker hears that the tanker is off, and never that another day needs confirming. With the five other refusals, such as a sending limit or greylisting, both mails went.

### For the owner to decide
Each of these follows NOTES.md, was tried, and could hurt someone.
- **Should one long dry spell hide a later span that shows faster use?** Take 8,000 L on Mon 8 Feb and 4,000 L on Wed 10 Feb, and loads ticked "The tank was dry" at 8 am on Fri 26 Feb and Mon 1 Mar. The tank has just used a whole load in three days at most. Since such spans all count or none does, it says 2,000 L a day, and offers days up to Sun 7 Mar. At the rate just seen, it's empty on Thu 4 Mar.
- **Should one night be enough for a forecast?** With 14,300 L on Sunday at 8 pm and 14,000 L on Monday at 8 am, it says 600 L a day, and empty on 24 Mar. The building doesn't need a day on the board. If it uses 6,000 L a day, it's empty on Wed 3 Mar.
- **Should the dispatcher be told that a building's caretaker is disabled?** Disable Kaveri's caretaker, and move its confirmed Tue 2 tanker to Wed 3. The screen says "Proposed. mani can now confirm it." Both mails are dropped, and whoever is handed the building five minutes later gets neither.
- **Should a building with no forecast come back to the dispatcher's notice?** One has a single reading of 0 L, then a load, and then a second that's ticked as dry. A month later the board says "Waiting for more readings", and none of its four counts includes it.
- **Should a second reading soon after the first be taken for a correction?** Take 18,000 L on Thu 25 Feb and 14,000 L on Sat 27 Feb. On Monday, 1,000 L is typed for 10,000 L, and the right figure is added an hour later without removing it. Daily use goes from 2,000 L to 4,250 L, so a tanker is offered too early. The building's screen asks whether a reading is wrong, but the caretaker's card doesn't.

### Smaller things
- On a phone 360 px wide, a slow double tap can confirm two tankers. With one confirmed and two unanswered, confirming the first of those slides the next one's Confirm under the finger. A second tap was ignored after 0.3 s, and confirmed that tanker after 0.45 s.
- When a day's stops run over a page of the printed run sheet, the next page doesn't say which day they're for.
- The board's Area filter lists "Velachery" and "velachery" as two areas, though the run sheet sorts them as one.
- The phone numbers "044 24451234 ext 12" and "24451234 / 24455678" are accepted, and their links dial all the digits as one number.
