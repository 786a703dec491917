# Notes

## Open questions about the spec
- **When does a shared window not exist?** Two places may share an hour for just a few weeks a year, between their clock changes. We look a year ahead for a window, and also suggest a call if there's no window in the first week in which a call is possible at all.
- **What if somebody is asleep at every hour?** That's common on four continents. Sleep wins, so nothing is suggested, and the screen says so.
- **May a suggested call fall on a holiday?** The spec only protects sleep. We protect holidays too, but not weekends, which just count as very awkward.
- **Who "took" a call that was awkward for several people?** Whoever it was hardest on.

## Rules that must always hold
1. A shared window lies entirely within every selected person's working hours on their own local date, and never on one of their holidays.
2. The window that's shown is the next one that's long enough. None is missed.
3. A suggested call never touches anyone's protected sleeping hours.
4. Each place's clocks change at that place's own moment, and move nobody else's.
5. The suggested call is the least awkward one, and having taken the last early or late call never makes my next one worse.
6. Recording a call never loses or changes anything else in our file.
