# Notes

## Open questions
- **Should proposing a confirmed day again keep its confirmation?** Here it needs a new one, and isn't mailed as off, since it hasn't moved. If it's then withdrawn or moved before the caretaker answers, it's an unanswered proposal, so no mail says that it's off, though they once confirmed it.

## Rules that always hold
Who may see and do what:
- A visitor sees nothing but the forms for signing in, joining and choosing a password. Whoever joins is a caretaker.
- A caretaker sees only their own buildings, and can't tell whether any other exists.
- Only a building's caretaker changes its details, enters or removes its readings, and confirms or declines its deliveries.
- A dispatcher sees every building. Only a dispatcher records or removes a delivery, proposes or withdraws one, or hands a building to another caretaker.
- An admin is a dispatcher who also gives out roles.

The forecast:
- Daily use always allows for the water that was delivered between two readings, ticked or not.
- A building with only one reading gets no forecast, whatever is ticked.
- From the hour that the window opens until the hour that it closes, the forecast has room for a full load and still has water in the tank.

Deliveries:
- A delivery is proposed only for a day in the window that hasn't passed, or for today or tomorrow if the tank is dry.
- A confirmation applies only to the date that was on the caretaker's screen. A new date needs a new confirmation.
- Nobody confirms a date that has passed.
- A building has at most one proposal at a time.
- No tanker is on its way to a paused building.

What's saved:
- A full load is never larger than the tank. Nor is a reading or a delivery, when it's entered.
- No reading or delivery is dated in the future.
- Every reading, delivery and proposal belongs to a building that exists.

## Other rules
- Every date and time is Chennai's, wherever the device is. On every screen, and in refusals and mail, a date outside Chennai's current year has its year. The chart's axis and the numbers in the strip of days go without.
- A caretaker can't have two buildings with the same name, unless one was handed to them.
- Daily use is all the water used between readings, divided by all the time between them, to the nearest litre. That time has to come to 12 hours.
- The wait from a reading of an empty tank until the next delivery isn't part of that time, since there was no water to use.
- A caretaker's reading includes a delivery that finished at the very same moment, ticked or not.
- A delivery can be ticked "The tank was dry". The box always starts unticked, and the tick goes when its delivery is removed. Both people see it in the logbook.
- For daily use and the level, a ticked delivery is a reading of 0 L just before its water went in, under all the rules for empty readings. That goes for every tick later than the earliest reading that counts toward daily use. The sums and the chart count the same ticks.
- The two readings that a forecast needs, the 30 days, the 24 readings a day and the request for a new reading go by the caretaker's readings alone.
- If the level rose by more than was delivered, the time between those two readings is left out.
- The time up to a reading of an empty tank is left out if it would lower the daily use, since the tank may have been dry for days. If there are several such spans, they all count or none does. They always count if the others come to less than 12 hours.
- A building whose readings show no use gets no forecast.
- The forecast starts from the last reading and adds the deliveries since. Its level never goes below empty or above full.
- Only the 30 days up to the last reading count toward daily use, along with the reading before them.
- A reading or a delivery can be dated up to a year back. To correct one, remove it and enter it again.
- Once a proposed day has come, the form for a delivery suggests that tanker's load. If the day has passed, it also suggests that day and asks for the time.
- A second reading for the same moment is refused, and so is a delivery within ten minutes of another.
- Anyone may join. A dispatcher can disable a stranger's account and pause each of their buildings, but not remove one.
- Only a caretaker can add a building. One who is later made a dispatcher keeps theirs, and may confirm for them, until they're handed over.
- The caretaker sets the size of a full load, for each building.
- The window's first and last days count, however little of each is inside it. The screens give the hour, as in "after 4 pm".
- A tank that's empty on the stroke of midnight is empty on the day that then begins, and its window ends the day before. A window with no length, as when a load is as large as the tank, has the one day that it falls on.
- A tank is "running low" within 48 hours of empty. One whose last reading was empty is "dry" until a delivery, even with no forecast.
- A new reading is asked for once the last is a week old.
- If the window moves away from a proposed day, the proposal stands and can still be confirmed. Both people are warned, and the dispatcher is asked to propose again.
- A caretaker can decline a proposal, with a reason, even after confirming it. A declined day can't be confirmed unless it's proposed again.
- A delivery closes the proposal, whatever its answer, if it's on or after the proposed day and later than the proposal itself. It reopens if every such delivery is removed, or is withdrawn if the building has been paused by then.
- The dispatcher is offered the first 28 days that are left of a window.
- A building that the board calls dry is offered today and tomorrow, with or without a forecast, and any other day is refused. One with no forecast that isn't dry gets no proposal.
- While a tank is dry, a proposal for today or tomorrow has no warning about the window, and its hours are "as early as possible". Once it isn't dry, the usual rules apply.
- A building "needs a day" if its proposal was declined or has a warning, or if it has none and is dry or within 7 days of its window. A paused one does only for a warning.
- A caretaker is mailed each proposal. A mail that's still waiting is dropped if its proposal is withdrawn or replaced, or its day passes.
- When a dispatcher withdraws a confirmed tanker for today or later, or moves it to another day, the caretaker is mailed that it's off, with the building and that day. That mail is tried until it goes, whatever is proposed later, and even once the day has passed.
- Nothing else about deliveries is mailed, such as withdrawing a tanker that's unanswered, declined, past or already recorded as delivered. Mail goes to whoever is the caretaker when it's sent, unless they're disabled or the building is gone.
- A building that's handed over keeps its records, its phone number and its proposal, along with any answer. It can only go to a caretaker whose account is enabled, and their invitation can't then be withdrawn.
- Its caretaker or a dispatcher can pause a building, unless a tanker is proposed or confirmed for today or later. A paused building gets no proposals.
- A caretaker can remove a building only while it has no deliveries and no proposal.
- A caretaker can add up to 50 buildings, and up to 24 readings for one building on one day.
