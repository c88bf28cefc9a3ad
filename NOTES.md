# Notes

## Open questions
There are none.

## Rules that always hold
### Who may see and do what
- A visitor sees nothing but the forms for signing in, joining and choosing a password. Whoever joins is a caretaker.
- A caretaker sees only their own buildings, and can't tell whether any other exists.
- Only a building's caretaker changes its details, enters or removes its readings, and confirms or declines its tankers.
- A dispatcher sees every building. Only a dispatcher records or removes a delivery, proposes or withdraws a tanker, or hands a building to another caretaker. An admin is a dispatcher who also gives out roles.

### The forecast
- Daily use always allows for the water that was delivered between two readings.
- A building with only one reading gets no forecast, whatever is ticked as dry.
- No forecast rests on a gap of over 45 days between the caretaker's readings.
- From the hour that the window opens until the hour that it closes, the forecast has room for a full load and still has water in the tank.
- Planned water never counts as delivered. The chart, water now, daily use, the stage and "Empty on" go by what's recorded.

### Tankers
- A tanker is proposed only for a day in its own window that hasn't passed, or for today or tomorrow if it's the first that counts for a dry tank.
- No tanker is proposed, or left without a warning, unless there's room for it on its day after those before it.
- A confirmation applies only to the tankers and dates that its button stood for on the caretaker's screen. A new date needs a new confirmation, and nobody confirms a date that has passed.
- "Confirm all" changes only answers, and only in its own building. It never confirms a tanker that's declined or has a warning.
- A delivery closes one tanker at most.
- No tanker is on its way to a paused building.
- A proposal's mail is given up only if its own tanker is withdrawn or proposed again, its day passes, its caretaker is disabled or its building is gone.

### What's saved
- A full load is never larger than the tank. Nor is a reading or a delivery, when it's entered.
- No reading or delivery is dated in the future.
- When a form says that it saved a reading or a delivery, that entry is in the logbook, once, with the amount and time that were entered, until someone removes it.
- Every reading, delivery and proposal belongs to a building that exists.

## Other rules
### Buildings and people
- Only a caretaker adds a building, up to 50 of them, and sets the size of its full load. They can't have two with the same name, unless one was handed to them.
- A caretaker who is made a dispatcher keeps their buildings, and may confirm for them, until they're handed over.
- A building that's handed over keeps its records, its phone number and its tankers, along with their answers. It can only go to a caretaker whose account is enabled, and their invitation can't then be withdrawn.
- Its caretaker or a dispatcher can pause a building, unless a tanker is proposed or confirmed for today or later. A paused building gets no proposals, and isn't counted as dry or running low.
- Only its caretaker can remove a building, and only while it has no deliveries and no proposal. So all that a dispatcher can do about a stranger is to disable their account and pause each of their buildings.

### Readings and deliveries
- A reading or a delivery can be dated up to a year back. To correct one, remove it and enter it again.
- A building takes up to 24 readings a day, and no two for the same moment. A delivery within ten minutes of another is refused.
- A reading includes a delivery that finished at the very same moment.
- A new reading is asked for once the last is a week old.

### Daily use and the window
- Daily use is all the water used between readings, divided by all the time between them, to the nearest litre.
- The readings that count are those of the 30 days up to the last one, and the one before them if the next is at most 45 days after it. The deliveries and ticks in a longer gap are left out of the forecast, the sums and the chart too, though the logbook keeps everything. If that leaves one reading, the screens ask for another.
- If the level rose by more than was delivered, the time between those two readings is left out.
- The forecast starts from the last reading and adds the deliveries since. Its level never goes below empty or above full.
- The window's first and last days count, however little of each is inside it. The screens give the hour, as in "after 4 pm".
- A tank that's empty on the stroke of midnight is empty on the day that then begins. Its window ends the day before, so a tanker for the new day has a warning and no hour.
- A window with no length, as when a load is as large as the tank, has the one day that it falls on. Hours that end within a day's first minute end at "12:01 am", so such a window at midnight is "from 12 am to 12:01 am", with no warning.

### Dry tanks and ticks
- A tank is "running low" within 48 hours of empty. One whose last reading was empty is "dry" until a delivery, even with no forecast.
- The wait from an empty reading until the next delivery is left out of daily use, since there was no water to use. So is the time up to an empty reading, if it would lower the daily use, since the tank may have been dry for days. If there are several spans of that second kind, they all count or none does, and they always count if the others come to less than 12 hours.
- A delivery can be ticked "The tank was dry". The box always starts unticked, both people see the tick in the logbook, and it goes when its delivery is removed.
- For daily use, the level, the sums and the chart, each tick after the earliest reading that counts is an empty reading just before its water went in. It isn't a reading for anything else: the two that a forecast needs, the 30 and 45 days, the 24 a day, or the request for a new one.
- While the board calls a tank dry, with or without a forecast, the first tanker that counts can only be proposed for today or tomorrow. On those days it has no warning about the window, and its hours are "as early as possible".
- With no forecast, only a dry tank gets a tanker. While that one counts, another can't be added, or brought back from being declined or past.

### Proposing
- A building can be given up to 30 open tankers, counting those that are declined or past. Each is proposed, answered, moved and withdrawn by itself.
- Tankers are taken by day, and within a day by when they were last proposed. Each has its own window, as though those before it had been delivered as expected, and its hours and warnings go by that.
- A tanker is expected at the first moment of its day that hasn't passed, isn't before the previous tanker, and has room for its litres. It counts whether or not it's answered, unless it's declined, its day has passed or it has no room on its day.
- The dispatcher is offered the first 28 days that would be accepted.
- Adding or moving a tanker is refused if another that has no warning would get one, and the refusal names that one's day. A warning may change into another, so a tanker can go ahead of one that's too late, even if that one then has no room.
- Adding or moving is refused from a screen on which any of the building's tankers, or its load, is out of date. An answer or a withdrawal is refused only for a change to its own tanker or the load.
- If its window moves away from a tanker's day, it stands and can still be confirmed. Both people are warned, and told when a load fits or the tank runs dry, and the dispatcher is asked to propose again.

### Answering
- A caretaker can decline a tanker, with a reason, even after confirming it. It then stays until it's moved, withdrawn or closed, but isn't on the run sheet or the strip of days. It can't be confirmed unless it's proposed again.
- A confirmed tanker that's proposed again for its own day needs a new confirmation.
- A building's card and screen give its caretaker one button, above the tankers, for those that are unanswered and have no warning, if there are two or more. It reads "Confirm all 3", or "Confirm the 2 with no warning" if an unanswered one is left out, even one whose day has passed. It asks nothing, and says how many it confirmed.
- "Confirm all" confirms all that it stood for, or none. It's refused, naming the day, if one of them has since gone, been proposed again or answered, or got a warning. A tanker that the screen didn't have yet, or showed with a warning, stays unanswered.
- If someone else or the time of day changes which tankers "Confirm all" stands for while the screen is open, the next press is stopped and says so. It isn't stopped if that change made the button appear, or if the change is over ten minutes old and the caretaker has since confirmed another tanker.

### Closing a tanker
- A delivery closes just the tanker that it's recorded as, whatever its answer, and even if it's early or late. It's refused if that tanker has gone, is no longer for the day that the form showed, or was last proposed after the delivery's time.
- Removing a delivery reopens its tanker with its answer, even beyond the 30. If the building has been paused by then, the tanker is withdrawn instead.

### Forms
- The form for a delivery asks which open tanker it was, or none. It starts on the stop that was pressed on the run sheet, or else on the first that isn't declined and whose day has come, or else on none. It suggests the chosen tanker's load, and if that tanker's day has passed, it suggests the day and asks for the time.
- Once a date or a time has been typed for a delivery or a reading, nothing changes or hides either, such as picking another tanker or midnight passing. Until then, the suggestions follow the tanker. Clearing the box above them clears them too, and means just now.
- After a lost reply, pressing Save again in the form that's still open saves the entry once, and doesn't bring it back if someone has since removed it. If the form has been changed, or 23 hours have passed, that press is stopped and tells of the earlier try, and the next is a new entry.
- A form that's opened afresh is a new entry, even if it reads the same as one whose reply was lost. The same goes for proposing a day, handing a building over, and removing an entry that was made again.

### Mail
- Besides each proposal, a caretaker is mailed that one tanker is off, with its building and its day, when a dispatcher withdraws it or moves it to another day. That's only for an open tanker for today or later whose last answer for that day was yes, even if the same day has been proposed again since. This mail still goes after a later proposal, and after the day has passed.
- Nothing else about tankers is mailed. Unless it's given up as above, each of those mails is tried until it goes, whatever stopped it and for however long, and one caretaker's refused mail doesn't stop another's. It goes to whoever is the caretaker when it's sent, unless they're disabled or the building is gone.

### Screens
- Every date and time is Chennai's, wherever the device is. On every screen, and in refusals and mail, a date outside Chennai's current year has its year. The chart's axis and the numbers in the strip of days go without.
- No line on a screen breaks inside a time such as "8 pm", or between a day and its month.
- For a building with a forecast and an open tanker, the card, its screen and the board say when the water runs out with the planned tankers. If the tank goes dry between two tankers, they give both times: the first dry spell that's still to come, and the end of the last tanker's water.
- On the board, a building with tankers "needs a day" if any is declined or has a warning, or if the water runs out within 168 hours even with them. Otherwise it's "waiting for an answer" if any is unanswered. One with no tankers needs a day if it's dry or within 7 days of its window. A paused one does only for a warning.
