# Notes

## Rules that must always hold

### Days and clocks
- Each place's clocks change at that place's own moment, and move nobody else's.
- No file is used in which somebody goes more than 30 hours without protected sleep, in their usual week and by the wall clock.

### Windows and suggested calls
- A shared window lies entirely within every selected person's working hours on their own local date, and never on one of their holidays.
- The window that's shown is the next free one that's long enough. None is missed unless I step past it.
- A suggested call never touches anyone's protected sleeping hours or holiday.
- No window or suggested call overlaps a selected person's booking, whoever it's with, and no offer starts before the present minute.

### Turns
- Having taken the last early or late call that counts never makes my next one worse than if nobody had taken one, whoever shared that turn with me and whoever took the calls before it.
- The suggested call is the least awkward of those that keep the rules above. A recorded call that starts after the week being searched never changes which it is.

### Booking and undoing
- `r` books the offer that I saw, as changed by my own keys, or nothing. It only repeats a window, and only if I chose more than one week.
- `r` never books anybody twice for the same minute, or into their sleep or holiday, in any of the weeks that it books, even if a colleague has only just changed the file.
- When `r` books a later week outside somebody's working hours, it says so.
- `r` and `u` never lose or change anything else in our file, and never save over one that has got shorter since the program last read or saved it.
- `u` takes back all of the lines that one `r` added, or none of them.

## Other rules

### The team file
- A file is refused if somebody's work and sleep overlap, a name is used twice (ignoring case), or a `call` or `booking` line names somebody who isn't in it. So any booking that names a leaver, however old, makes the file unusable.
- An unindented `holiday` goes to the last person or place above it, and not to the whole team.
- A nap counts as sleep for the 30 hours, so a night that's left out beside one isn't protected. The hours count round from Sunday into Monday. The message gives the line and name of the first person in the file who goes too long, and the first of their longest stretches to start from Monday on.
- If the file becomes unusable while the program runs, the last good team stays on the screen with a warning. A pipe is only read once, and gets that warning too.
- Ticks and the cursor follow people by name. Somebody who is renamed, even in case, or is missing from one read of a usable file, loses their tick.

### Days and clocks
- Hours follow the wall clock. An hour that's skipped isn't worked or slept, and one that repeats counts twice.
- A holiday runs from local midnight to midnight, so it cuts a night shift there.
- Somebody leaves or starts "soon" within an hour. The start of a lunch break counts as leaving.
- A meeting lasts from a minute to a day, and `--at` takes the years 1 to 9990. The arrows stop at the starts of the years 1 and 9999, and `]` at the start of 9998. A booking has to end by 9999-12-31 00:00 UTC, since its local dates could otherwise be past the calendar's end.

### Windows and suggested calls
- We look a year ahead for a shared window. It lasts until somebody stops working or is booked. A booking that's back to back with a window or a call doesn't overlap it.
- A window that's already open is shown for as long as enough of it is left, counting the present minute. It's offered from the first quarter hour from that minute on if that fits, and else from the present minute.
- Somebody who is selected alone is only shown their next window, and can step through their windows with `]`.
- Weekends aren't protected, and just count as very awkward. Work that a holiday cancels still counts as near, so 22:00 on the Sunday before a holiday can beat a call on Friday.
- If no call can start on a quarter of an hour, nothing is suggested, even if one at another minute would fit. The screen says so, and names each person without whom the rest, at least two, could talk within a week. It only mentions bookings if somebody selected has one that's unfinished.

### Turns
- A call is taken by whoever it's hardest on, or by all of those who tie. It's early or late as their furthest minute from work is, and exactly halfway through a break counts as late. The weeks of a window's booking are nobody's turn.
- My turn may be still to come, or with other people. So a turn booked for Friday is the last turn for every call before it that week.
- Along with a suggested call, "Agreed call" shows the soonest recorded call of anyone selected that starts after the present minute, whether or not it counts as a turn yet. It's left out if it starts with the booking that's shown. If there's none to come, "Last turn" shows the latest.

### The keys
- `+` and `-` go to the next whole quarter hour. That length lasts until the file's own is changed.
- `]` searches again from the end of the offer, and "the next year" and the searched week count from there. Booking, or a change of selection or length, returns to the first offer, as does an edit that leaves nothing to offer where I've stepped to. A step is forgotten once the present reaches it.
- The number of weeks stays until `r` has booked anything, and then goes back to 1. It has no effect on which offer is found. `u` and a refused `r` leave it and the steps as they are.
- The offer's line says "weekly" without looking at the later weeks. They're checked when `r` is pressed.
- While the help is open, Esc or `?` closes it, `q` quits and the other keys do nothing. A notice takes the place of the line of keys for eight seconds.

### Booking
- `r` is refused if an edit or the clock has changed the offer's time, length, people or weeks before the screen has shown that. A changed offer counts as shown about 10 ms after it has been sent to the terminal, once no keys are waiting, unless the help is open or the screen is too short for it. `r` doesn't wait for me to read it, or for a slow connection.
- An `r` that's typed ahead is refused after an earlier `r` or `u` that saved along with an edit or a new minute that hadn't been shown, even if that made no difference to the offer.
- A notice about a clash, or about a later week outside working hours, names the earliest such week and its first such person in the file. If a last-moment edit has only put the first week outside somebody's hours, it's booked without a mention.
- `r` adds an ordinary `booking` line for each week, earliest first. It never adds a line that the file already has, even if another copy of the program has only just added it. If a turn is recorded already, `r` books the call without it, and `u` leaves that turn.

### Undoing
- `u` only removes lines that this run added, and knows them by their text, apart from any spaces at either end. Once it has found or read the file without one of them, usable or not, it leaves all that the same `r` added for good, even if the line comes back. It can remove a colleague's identical line if mine was deleted and theirs written between two reads.

### Saving
- The file is read every two seconds, unless the program is suspended, and whenever `r` or `u` looks at it and gives any notice but "half written". A read counts even if the file is unusable.
- If the file has fewer bytes than at the last read or save, even from a colleague's `u`, then `r` and `u` say that it may be half written. Any other reason to refuse comes first, so `u` is used up by a file that stops before my lines. The look that gives that notice isn't a read, so the key is refused until the file has grown back or been read. If its writer is still going then, or has already reached the old size, `r` or `u` can lose the rest of what it writes.
- Editors don't wait their turn. A save from one in the instant before `r` or `u` saves is lost, and an editor that saves its older text wipes a booking without a notice.
- A save replaces the file, so other hard links keep the old text. If it fails after that, it counts as done, with a warning that a power cut could lose it.
- `r` ends its lines with LF or CR LF, as the file's first line ends, and does the same for a last line that has no ending. If the file stops at a lone CR, it adds only an LF there.

### The screen
- The line of local times comes straight after the line of the call or window that it describes. "Agreed call" or "Last turn" goes above "Least awkward call".
- The summary begins with the earliest unfinished booking of anyone selected, or the first in the file on a tie. All its attendees' local times follow, in the order of its line. Somebody whose sleep and holiday it both touches is only marked "(asleep)".
- The summary has at most a third of the rows between the heading and the keys. If it doesn't fit, the booking's local times are cut first, then the booking, then "Last turn" or "Agreed call", then the other local times, and then the line about the window. The offer's line goes last, and `r` is refused unless all of it is shown.
- Each label above or below the strips is whole, and apart from the next. An hour gives way to a day's name or a later hour. A day's name that would touch the one before moves right, and is only left out at the screen's edge.
- Somebody who is booked is "in a call", unless they're asleep or on holiday. `▓` is drawn over sleep and holidays too. A booking that falls between the starts of two cells still gets the cell that it's in.
- A team can be of any size. The screen waits for each search, and Ctrl-C waits behind other keys.
