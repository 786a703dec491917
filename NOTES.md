# Notes

## Open questions for the owner
1. **Should `r` wait for me to read a changed offer?** The ticket only covers a key that comes before the screen has shown the change. So an `r` that comes a moment after it books the new offer, though I can't have read it yet. A longer wait would also refuse somebody who is quick.
2. **Does the look that gives the "half written" notice count as a read?** It doesn't, so that a second press can't lose the file, and the undo isn't used up. But if my line was really deleted, and a colleague writes the same one before the next read, `u` removes theirs.

## Rules that must always hold
1. A shared window lies entirely within every selected person's working hours on their own local date, and never on one of their holidays.
2. The window that's shown is the next free one that's long enough. None is missed unless I step past it.
3. A suggested call never touches anyone's protected sleeping hours or holiday.
4. Each place's clocks change at that place's own moment, and move nobody else's.
5. Having taken the last early or late call that counts never makes my next one worse than if nobody had taken one, whoever shared that turn with me and whoever took the calls before it.
6. The suggested call is the least awkward of those that keep rules 3, 5 and 10.
7. Booking, or undoing that, never loses or changes anything else in our file.
8. A recorded call that starts after the week being searched never changes which call is suggested.
9. No file is used in which somebody goes more than 30 hours without protected sleep, in their usual week and by the wall clock.
10. No window or suggested call overlaps a selected person's booking, whoever it's with. Back to back is fine.
11. `r` never books anybody twice for the same minute, or into their sleep or holiday, in any of the weeks that it books, even if a colleague has only just changed the file.
12. No offer starts before the present minute.
13. `u` takes back all of the lines that one `r` added, or none of them.
14. A suggested call is only booked once, whatever the number of weeks.
15. With the number of weeks at 1, nothing is repeated, and no offer or notice mentions weeks.
16. `r` and `u` never save over a file that has got shorter since the program last read or saved it.
17. `r` books the offer that I saw, as changed by my own keys, or nothing.
18. When `r` books a later week outside somebody's working hours, it says so.

## Other rules
- We look a year ahead for a shared window. A call is suggested as well if there's no window in the first week in which a call is possible at all.
- A call takes two people, so somebody who is selected alone is only shown their next window.
- If every call that starts on a quarter of an hour touches somebody's sleep, holiday or booking, nothing is suggested, and the screen says so. It only mentions bookings if one of the selected people has one that's unfinished. That holds even if a call at another minute would fit.
- Holidays are protected like sleep. Weekends aren't, and just count as very awkward.
- Work that a holiday cancels still counts as near, so 22:00 on the Sunday before a holiday can beat a call on Friday.
- A call is taken by whoever it's hardest on, or by all of those who tie. Exactly halfway through a break counts as late.
- Somebody leaves or starts "soon" within an hour. The start of a lunch break counts as leaving.
- A holiday runs from local midnight to midnight, so it cuts a night shift there.
- Hours follow the wall clock. An hour that's skipped isn't worked or slept, and one that repeats counts twice.
- A window that's already open is shown for as long as enough of it is left, counting the present minute.
- If nothing is suggested, the screen names each person without whom the rest, at least two, could talk within a week.
- The line of local times comes straight after the line of the call or window that it describes. "Agreed call" or "Last turn" goes above "Least awkward call".
- The summary has at most a third of the rows between the heading and the keys. If it doesn't fit, the booking's local times are cut first, then the booking, then "Last turn" or "Agreed call", then the other local times, and then the line about the window. The offer's line goes last, and `r` is refused unless all of it is shown.
- A booking's local times are in the order of its line. Somebody whose sleep and holiday it both touches is only marked "(asleep)".
- If "Agreed call" is left out because it starts with the booking that's shown, nothing takes its place.
- Each label above or below the strips is whole, and apart from the next. An hour gives way to a day's name or a later hour. A day's name that would touch the one before moves right, and is only left out at the screen's edge.
- `━` doesn't mark shared hours that are booked.
- `▓` is drawn over sleep and holidays too. A booking that falls between the starts of two cells still gets the cell that it's in.
- A changed offer counts as shown about 10 ms after it has been sent to the terminal, once no keys are waiting. It doesn't count while the help is open or the screen is too short for it. The program can't tell how long a slow connection takes to show it, or I take to read it.
- An `r` that's typed ahead is refused after an earlier `r` or `u` that saved along with an edit or a new minute that hadn't been shown, even if that made no difference to the offer.
- `r` still books an offer that a colleague's last-moment edit has only put outside somebody's working hours. The notice never mentions that of the first week.
- Somebody who is selected alone can step through their windows with `]`, but can't book.
- After `]`, "the next year" and the searched week count from where I've stepped to. A step is forgotten once the present reaches it. `u` and a refused `r` leave the steps as they are.
- A colleague's edit only returns me to the first offer if it changes my selection or length, or leaves nothing to offer where I've stepped to.
- The number of weeks outlasts a refused `r`, `u` and edits to the file. Booking a suggested call puts it back to 1, as any booking does.
- The offer's line says "weekly" without looking at the later weeks. They're checked when `r` is pressed.
- My turn is my latest call that counts, even if it's still to come or was with other people.
- "Agreed call" and "Last turn" are only shown along with a suggested call, and not with a window alone. A call stops being agreed, and becomes a past turn, in the minute that it starts.
- A file is refused if somebody's work and sleep overlap, a name is used twice (ignoring case), or a `call` line names nobody in it.
- A nap counts as sleep for the 30 hours, so a night that's left out beside one isn't protected.
- `clock EST` and `clock MST` are accepted, as the tz database has them, with no summer time.
- If several people go too long without sleep, the message is about the first in the file. Of their equally long stretches, it gives the first to start from Monday on.
- If the file becomes unusable while the program runs, the last good team stays on the screen with a warning. A pipe is only read once, and gets that warning too.
- If the file stops at a lone CR, `r` adds only an LF to end that line.
- `r` never adds a line that the file already has, even if another copy of the program has only just added it. If a turn is recorded already, `r` books the call without it, and `u` leaves that turn.
- If the offer clashes for several people when it's saved, the notice names the first in the file. If several weeks clash, it's about the earliest.
- The "half written" notice is only given where `r` or `u` would have saved. Any other reason to refuse comes first, so `u` is used up by a half-written file that stops before my lines.
- After that notice, the key is refused again until the file has grown back or been read. A read counts even if the file is unusable. A colleague's `u` makes the file shorter too, so it can bring that notice.
- If a save fails after the file has been replaced, it counts as done, with a warning that a power cut could lose it.
- `u` only removes lines that this run added, and leaves all that one `r` added if one of those lines has been edited. It knows them by their text, apart from any spaces at either end. Once it has read the file without one, usable or not, it leaves them all for good, even if the line comes back.
- `r` puts no mark on its lines. So `u` can remove a colleague's identical line, if mine was deleted and theirs written between two of my reads of the file. Those are two seconds apart, unless the program is suspended.
- Bookings and calls are kept in the team file, and editors don't wait their turn. A save from one in the instant before `r` or `u` saves is lost.
- A team can be of any size. The screen waits for each search, which takes seconds with hundreds selected.
- A meeting lasts from a minute to a day, and `--at` takes the years 1 to 9990. The arrows stop at the starts of the years 1 and 9999, and `]` at the start of 9998. A booking has to end by 9999-12-31 00:00 UTC, since its local dates could otherwise be past the calendar's end.
