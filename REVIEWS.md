# Reviews

## 8 January 2027, at 216416e

### What was tried
- **In scenes:** confirming, declining and withdrawing from old, hidden and duplicate tabs; cancelled and reloaded forms; odd ways of typing litres; two edits of one building; invitations; long mail outages; and the gaps listed below.
- **On the built server, with Chromium and a mail relay:** a stranger, a dispatcher and a visitor sending "Confirm all"; eight such presses at once, and then a kill and a restart; double clicks; one caretaker's mail bouncing among good mail; Tamil and markup in names; a window in the year 7502; and opening the data of the release with one tanker to a building.
- **At size:** with 150 buildings and 3,600 tankers, the board's query took 0.1 s and the run sheet opened in 4 s.

Nothing let a caretaker see another's building, or confirmed a date that wasn't on the screen.

Below, it starts as Mon 1 Mar 2027, 2:30 pm. A load is 12,000 L, tanks hold 20,000 L and readings are at 8 am, unless it says otherwise. Kaveri has readings of 20,000 L on Sun 28 Feb and 14,000 L on Mon 1 Mar.

### Bugs, worst first
**1. Picking another tanker throws away a delivery's typed date and time, and it's saved as now.**
- Input: Propose Tue 2 Mar for Kaveri, and add a reading of 14,000 L for that day. On Wed 3 Mar at 2:30 pm, open "Record a delivery". It starts on Tue 2 Mar, with Date and Time showing. Type 6,000 L, Mon 1 Mar and 1 pm, and save. That's rightly refused, with "Check the time, and which one this was." So pick "None of them", and save again.
- Right answer: The delivery is saved for Mon 1 Mar, 1 pm, which the dispatcher typed and never changed. It came between two readings, so by SPEC.md daily use allows for it. That gives 6,000 L a day, "Running low", and empty on Thu 4 Mar, 4 pm.
- What it did: "It finished unloading earlier" unticked itself, and Date and Time vanished, with no message. Ticking it again doesn't bring back what was typed. The delivery was saved for Wed 3 Mar, 2:30 pm. The screen then said 3,000 L a day, "No room yet", and empty on Tue 9 Mar, over four days late. It's the same in Chromium, and without the refusal first.

**2. A proposal's mail is lost after three days of outage, though its day is still to come.**
- Input: A 60,000 L tank has readings of 50,000 L on Sun 28 Feb and 47,000 L on Mon 1 Mar. With the mail relay down, propose Wed 10 Mar. Bring the relay back 74 hours later.
- Right answer: The caretaker is mailed. NOTES.md says that each proposal is, and drops a waiting mail only if its tanker is withdrawn or proposed again, or its day passes.
- What it did: Nothing was mailed in the next 30 hours, and the tanker stayed unanswered. After an outage of 60 or 71 hours, the mail does go.

**3. A tanker whose tank is dry from the start of its day is "best before 12 am".**
- Input: Propose Tue 2, Thu 4 and Sat 6 Mar for Kaveri, and decline Tue 2.
- Right answer: Sat 6 has a warning and no hour, as Thu 4 does. Its tank is empty on the stroke of midnight, so by NOTES.md its window ended on Friday.
- What it did: The card says "12,000 L, best before 12 am", and Saturday's run sheet says "before 12 am", which a driver would take for any time that day. The warning beside it is right.

### For the owner to decide
Each of these follows NOTES.md or README.md, was tried, and could hurt someone.
- **Should the reading before the 30 days count, however old it is?** Take 20,000 L on 30 Nov, 14,000 L on Sun 28 Feb and 8,000 L on Mon 1 Mar, as for a building that had other water through the monsoon. It says 132 L a day, and empty on 30 Apr, with no warning. At the last day's rate it's empty on Tue 2 Mar.
- **Should a dry spell that nobody recorded get a warning?** Take 4,000 L on Sat 20 Feb, an unticked load on Sun 28 Feb at 8 am, and 10,000 L on Mon 1 Mar. It says 667 L a day, and empty on 16 Mar. If the building uses 2,000 L, it's empty on 6 Mar.
- **Should a confirmed tanker stop counting at midnight, if it isn't recorded yet?** Kaveri has Tue 2, Thu 4 and Sat 6 confirmed. On Wednesday morning, Tuesday's is flagged as unrecorded, and an extra one for Wednesday is accepted with no warning. If Tuesday's did come, the extra one won't fit.
- **Should tankers keep working hours?** With 10,500 L on Sun 28 Feb and 4,500 L on Mon 1 Mar, Tue 2 Mar is accepted with no warning, "best before 2 am". And a dry tank that uses 6,000 L a day can have two on Tuesday, the second "after 4 pm", since the first is expected at midnight. If the first comes at 10 am, the second won't fit until Wednesday. The screen warns once the first is recorded, but a printed run sheet can't.
- **Should removing a paused building's delivery mail that its tanker is off?** Record Kaveri's confirmed Tue 2 tanker on Monday by mistake, pause the building, and remove the delivery. The tanker is withdrawn, and nothing is mailed.

### Smaller things
- NOTES.md says that someone else's change to the tankers behind "Confirm all" stops the next press. It doesn't if that change made the button appear, or if it's over ten minutes old and the caretaker has since confirmed another tanker. Both times, the dates that were confirmed were on the screen.
- A building whose name is 80 Ws pushes every other column of the board out of view, and anyone who joins can add one.
