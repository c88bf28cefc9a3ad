# Notes

## Open questions
- Should Save say so if its entry has since been removed? If a save's replies are lost, and the entry is then removed on another screen, pressing Save again in the form that's still open says that it was saved, only once, and doesn't bring it back.

## Rules that always hold
Who may see and do what:
- A visitor sees nothing but the forms for signing in, joining and choosing a password. Whoever joins is a caretaker.
- A caretaker sees only their own buildings, and can't tell whether any other exists.
- Only a building's caretaker changes its details, enters or removes its readings, and confirms or declines its deliveries, singly or with "Confirm all".
- A dispatcher sees every building. Only a dispatcher records or removes a delivery, proposes or withdraws one, or hands a building to another caretaker.
- An admin is a dispatcher who also gives out roles.

The forecast:
- Daily use always allows for the water that was delivered between two readings, ticked or not.
- A building with only one reading gets no forecast, whatever is ticked.
- No forecast rests on a gap of over 45 days between the caretaker's readings.
- From the hour that the window opens until the hour that it closes, the forecast has room for a full load and still has water in the tank.

Deliveries:
- A tanker is proposed only for a day in its own window that hasn't passed, or for today or tomorrow if it's the first that counts for a dry tank.
- No tanker is proposed, or left without a warning, unless there's room for it on its day after those before it.
- A confirmation applies only to the tankers and dates that its button stood for on the caretaker's screen. A new date needs a new confirmation.
- "Confirm all" changes only answers, and only in its own building. No day, load, window or forecast changes.
- "Confirm all" never confirms a tanker that's declined or has a warning.
- Nobody confirms a date that has passed.
- A delivery closes one tanker at most.
- Planned water never counts as delivered. The chart, water now, daily use, the stage and "Empty on" go by what's recorded.
- No tanker is on its way to a paused building.
- A proposal's mail is given up only if its own tanker is withdrawn or proposed again, its day passes, its caretaker is disabled or its building is gone.

What's saved:
- A full load is never larger than the tank. Nor is a reading or a delivery, when it's entered.
- No reading or delivery is dated in the future.
- When a form says that it saved a reading or a delivery, that entry is in the logbook, once, with the amount and time that were entered, until someone removes it.
- Every reading, delivery and proposal belongs to a building that exists.

## Other rules
- Every date and time is Chennai's, wherever the device is. On every screen, and in refusals and mail, a date outside Chennai's current year has its year. The chart's axis and the numbers in the strip of days go without.
- No line on a screen breaks inside a time such as "8 pm", or between a day and its month.
- A caretaker can't have two buildings with the same name, unless one was handed to them.
- Daily use is all the water used between readings, divided by all the time between them, to the nearest litre. That time has to come to 12 hours.
- The wait from a reading of an empty tank until the next delivery isn't part of that time, since there was no water to use.
- A caretaker's reading includes a delivery that finished at the very same moment, ticked or not.
- A delivery can be ticked "The tank was dry". The box always starts unticked, and the tick goes when its delivery is removed. Both people see it in the logbook.
- For daily use and the level, a ticked delivery is a reading of 0 L just before its water went in, under all the rules for empty readings. That goes for every tick later than the earliest reading that counts toward daily use. The sums and the chart count the same ticks.
- The two readings that a forecast needs, the 30 days, the 24 readings a day and the request for a new reading go by the caretaker's readings alone.
- If the level rose by more than was delivered, the time between those two readings is left out.
- The time up to a reading of an empty tank is left out if it would lower the daily use, since the tank may have been dry for days. If there are several such spans, they all count or none does. They always count if the others come to less than 12 hours.
- A building whose readings show no use gets no forecast.
- The forecast starts from the last reading and adds the deliveries since. Its level never goes below empty or above full.
- Only the 30 days up to the last reading count toward daily use, along with the reading before them, if the caretaker's next reading is at most 45 days after it.
- After a longer gap, that gap's deliveries and ticks are left out of the forecast, the sums and the chart too, though the logbook keeps everything. If that leaves one reading, there's no forecast, and the screens ask for another.
- A reading or a delivery can be dated up to a year back. To correct one, remove it and enter it again.
- The form for a delivery asks which open tanker it was, or none. It starts on the stop that was pressed on the run sheet, or else on the first that isn't declined and whose day has come, or else on none.
- That form suggests the chosen tanker's load. If its day has passed, it also suggests that day and asks for the time.
- Once a date or a time has been typed for a delivery or a reading, nothing changes or hides either, such as picking another tanker or none, or midnight passing. Until then, the suggestions follow the tanker. Unticking the box above them clears them, and means just now.
- A form that's opened afresh is a new entry, saved or refused by the usual rules, even if it reads the same as one whose reply was lost. The same goes for proposing a day, handing a building over, and removing an entry that was made again.
- After a lost reply, pressing Save again in the form that's still open saves it once. If the form has been changed, or 23 hours have passed, that press is stopped and tells of the earlier try, and the next is a new entry.
- A second reading for the same moment is refused, and so is a delivery within ten minutes of another.
- Anyone may join. A dispatcher can disable a stranger's account and pause each of their buildings, but not remove one.
- Only a caretaker can add a building. One who is later made a dispatcher keeps theirs, and may confirm for them, until they're handed over.
- The caretaker sets the size of a full load, for each building.
- The window's first and last days count, however little of each is inside it. The screens give the hour, as in "after 4 pm".
- A tank that's empty on the stroke of midnight is empty on the day that then begins, and its window ends the day before. A window with no length, as when a load is as large as the tank, has the one day that it falls on.
- A tanker whose tank is dry from the midnight that starts its day has its warning and no hour. Hours that end within a day's first minute end at "12:01 am". So a window with no length that falls on midnight is "from 12 am to 12:01 am", with no warning.
- A tank is "running low" within 48 hours of empty. One whose last reading was empty is "dry" until a delivery, even with no forecast.
- A new reading is asked for once the last is a week old.
- A building can be given up to 30 open tankers, counting those that are declined or past. Each is proposed, answered, moved and withdrawn by itself.
- Tankers are taken by day, and within a day by when they were last proposed. Each one's window is the usual one, as though those before it had been delivered as expected. Its hours and warnings go by that window.
- A tanker is expected at the first moment of its day that hasn't passed, isn't before the previous tanker, and has room for its litres. It counts whether or not it's answered, unless it's declined, its day has passed or it has no room on its day.
- Adding or moving a tanker is refused if another that has no warning would get one, and the refusal names that one's day.
- A tanker that already has a warning doesn't gain one when its warning changes. So one can be added ahead of a tanker that's too late, even if that one then has no room. It's still warned.
- Adding or moving is refused from a screen on which any of the building's tankers, or its load, is out of date. An answer or a withdrawal is refused only for a change to its own tanker or the load.
- A building's card and screen give its caretaker one button, above the tankers, for those that are unanswered and have no warning, if there are two or more. It reads "Confirm all 3", or "Confirm the 2 with no warning" if an unanswered one is left out, even one whose day has passed.
- "Confirm all" asks nothing, mails nothing, and says how many it confirmed. Each is then like any other confirmed tanker.
- It confirms all that it stood for, or none. It's refused, naming the day, if one of them has since gone, been proposed again or answered, or got a warning. A tanker that the screen didn't have yet, or showed with a warning, stays unanswered.
- If someone else or the time of day changes which tankers it stands for while the screen is open, the next press is stopped and says so.
- If its window moves away from a tanker's day, it stands and can still be confirmed. Both people are warned, and told when a load fits or the tank runs dry, and the dispatcher is asked to propose again.
- A caretaker can decline a tanker, with a reason, even after confirming it. It then stays until it's moved, withdrawn or closed, but isn't on the run sheet or the strip. It can't be confirmed unless it's proposed again.
- A confirmed tanker that's proposed again for its own day needs a new confirmation.
- A delivery closes just the tanker that it's recorded as, whatever its answer, and even if it's early or late. It's refused if that tanker has gone, is no longer for the day that the form showed, or was last proposed after the delivery's time.
- Removing a delivery reopens its tanker with its answer, even beyond the 30. If the building has been paused by then, the tanker is withdrawn instead.
- The dispatcher is offered the first 28 days that would be accepted.
- For a building that the board calls dry, the first tanker that counts can only be for today or tomorrow, with or without a forecast. One with no forecast that isn't dry gets no proposal.
- With no forecast there's no second tanker: while one counts, another can't be added, or brought back from being declined or past.
- While a tank is dry, the first tanker that counts has no warning about the window if it's for today or tomorrow, and its hours are "as early as possible". Once it isn't dry, the usual rules apply.
- For a building with a forecast and an open tanker, the card, its screen and the board say when the water runs out with the planned tankers. If the tank goes dry between two tankers, they give both times: the first dry spell that's still to come, and the end of the last tanker's water.
- A building with tankers "needs a day" if any is declined or has a warning, or if the water runs out within 168 hours even with them. Otherwise it's "waiting for an answer" if any is unanswered.
- One with none needs a day if it's dry or within 7 days of its window. A paused one does only for a warning.
- A caretaker is mailed each proposal. That mail is tried until it goes or is given up as above, whatever stopped it and for however long. One caretaker's refused mail doesn't stop another's.
- When a dispatcher withdraws a confirmed tanker for today or later, or moves it to another day, the caretaker is mailed that this one tanker is off, with the building and that day. That mail is tried until it goes, whatever is proposed later, and even once the day has passed.
- The same goes for a confirmed tanker that was proposed again for its own day, and hasn't been answered since.
- Nothing else about deliveries is mailed, such as withdrawing a tanker that was never confirmed for its day, or is declined, past or already recorded as delivered. Mail goes to whoever is the caretaker when it's sent, unless they're disabled or the building is gone.
- A building that's handed over keeps its records, its phone number and its tankers, along with their answers. It can only go to a caretaker whose account is enabled, and their invitation can't then be withdrawn.
- Its caretaker or a dispatcher can pause a building, unless a tanker is proposed or confirmed for today or later. A paused building gets no proposals.
- A caretaker can remove a building only while it has no deliveries and no proposal.
- A caretaker can add up to 50 buildings, and up to 24 readings for one building on one day.
