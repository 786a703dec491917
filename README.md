# Team World Clock

A full-screen terminal program that slides each colleague's day past a line marking the present. It shows who is working and who leaves soon. Select some people, and it counts down to their next shared window. If they have none, it suggests the least awkward call, going easy on whoever took the last early or late one. One key books the time, once or weekly, and keeps it free of other offers.

```
Team World Clock  4 of 6 working, 1 leaving soon          Wed 6 Jan 12:20:01 UTC
                             -6h         ▼ now        +6h         +12h
     3 selected, for 1h                  │━━━━━━
 [ ] Maya             asleep ░░··········│·····░░░░░████████████████░░░░░░░░░░░░
     San Francisco Wed 04:20     Wed   3 │    6     9     12    15    18    21
 [x] João            working ········░░░░│██████░░██████████░░░░░░░░░░░·········
     São Paulo     Wed 09:20 3     6     │9     12    15    18    21    Thu   3
 [x] Oliver          working ··░░░███████│██████████░░░░░░░░░░░░················
     London        Wed 12:20 6     9     │12    15    18    21    Thu   3     6
›[x] Amara           working ░░██████████│███████░░░░░░░░░░░░···············░░░░
     Lagos         Wed 13:20     9     12│    15    18    21    Thu   3     6
 [ ] Priya     leaves in 40m ████████████│██░░░░░░░░░░···············░░░░░░█████
     Bengaluru     Wed 17:50  12    15   │ 18    21    Thu   3     6     9
 [ ] Lachlan          asleep ░░░░░░░░░░░·│··············░░░░████████████████░░░░
     Sydney        Wed 23:20   18    21  │  Thu   3     6     9     12    15

────────────────────────────────────────────────────────────────────────────────
Shared window open now, and closes in 2:39:59
João Wed 09:20-12:00, Oliver Wed 12:20-15:00, Amara Wed 13:20-16:00
Press r to book Wed 6 Jan 12:30 UTC, for 1h
↑↓ move  Space select  a all  +- mins  ←→ look  [] offer  r book  ? help  q quit
```

`█` is work, `░` is time off, `·` is sleep, `~` is a holiday and `▓` is booked. Above the strips, `━` marks free shared time and `◆` a suggested call.

## Running it

    stet build
    cp example.txt team.txt
    tmp/main team.txt

To see another day, such as one between two places' clock changes:

    tmp/main team.txt --at 2027-03-15T15:30:00Z

`r` really saves under `--at`, so try it on a copy of the file.

| Key | What it does |
|-|-|
| ↑ ↓ or k j, Page Up, Page Down | Move between people |
| Space, a | Select one person, or everyone |
| + - | Ask for more or less time together |
| ← → or h l, Enter, n | Look earlier or later, at the window or call, or at the present |
| ] [ | Step on to the next offer, or back |
| 1 to 9 | Say how many weeks `r` books a window for |
| r, u | Book the offer in the file, along with who takes a suggested call, or undo that |
| ?, q | Help, quit |

## The team file

Edits are taken up while the program runs. `#` starts a comment, and indentation is optional.

```
meeting 45 minutes                  # how much time is enough; 60 if left out

place Berlin
  clock Europe/Berlin               # a name from the tz database, or an offset such as UTC+5:30
  change 2028-03-26 02:00 to UTC+2  # new rules, from when the old clocks reach this time
  holiday Oct 3                     # every year, for everyone here

place Sydney                        # yearly rules of your own, at the times the clocks show
  clock UTC+10 summer UTC+11 from first Sun Oct 02:00 to first Sun Apr 03:00

person Jonas
  in Berlin
  work Mon-Thu 09:00-17:30          # as many lines as you need
  work Fri 09:00-13:00
  sleep 23:00-07:00                 # every day, unless you list days as for work
  holiday 2027-02-15 to 2027-02-26  # or one date

person Mei Lin
  in Sydney
  work Sun-Tue, Thu 22:00-06:00     # runs on into the next day
  sleep 08:00-15:00

# r adds these two kinds of line, and so can you
booking 2027-01-05 19:00 UTC 45 minutes with Jonas, Mei Lin
call 2027-01-05 19:00 UTC late for Jonas
```

A place needs `clock`, and a person needs `in`, `work` and `sleep`. Zone names come from a copy of the tz database that's built in, so use `change` if a government changes its rules after that. Name a city, since `EST` and `MST` have no summer time, and `Etc/GMT+8` is eight hours behind UTC.

Only the nights that `sleep` lists are protected, by the day on which they start. A file is refused if anyone's usual week has more than 30 hours on end without sleep, by the wall clock and counting round from Sunday into Monday. So `sleep Mon-Fri 23:00-07:00` needs another line for the weekend. The message gives the person's line and name, and their longest stretch.

A booking lasts from 1 to 1440 minutes, and names one or more people, once each. If a name has a comma, write that comma twice: `with Maya,, Jr, Priya` books "Maya, Jr" and Priya. A booking that you write by hand may overlap anything. Only `booking` lines take up time, and only `call` lines count as turns.

## Booking

No window or suggested call overlaps a selected person's booking, whoever it's with. Back to back is fine.

The *offer* is the suggested call, or else the start of the window, for the chosen length. If the window is open now, it's the first quarter hour from the present minute on if that fits, and else the present minute. `]` searches again from the end of the offer, and `[` goes back a step. Changing the selection or the length, or booking, returns to the first offer.

`r` books the offer for the selected people, and for a suggested call it also records whose turn it is. `u` takes back those lines together. `r` changes nothing, and says why, if fewer than two are selected, there's no offer or the screen is too short to show it. The same goes if the offer overlaps an attendee's booking, sleep or holiday in the file as it is when saving.

`r` only books the offer that you saw, as changed by your own keys, so you can type ahead. If an edit or the clock changed its time, length, people or weeks before the screen had shown that, nothing is booked, and the notice says so.

If the file has fewer bytes than when the program last read or saved it, `r` and `u` don't save, and say "The file may be half written, so nothing was changed. Try again." Nobody can tell half a file from a shortened one, so that has a limit. Once the shorter file has been read, it counts as any edit does. It's read every two seconds, and whenever `r` or `u` looks at it and gives another notice. If its writer is still going then, or has already reached the old size, `r` or `u` can lose the rest of what it writes.

For a weekly meeting, press a digit from `2` to `9` first. A window's offer then reads "Press r to book Mon 11 Jan 12:00 UTC, for 1h, weekly 4 times". `r` adds an ordinary `booking` line for each week, earliest first, and one `u` takes them all back, or none if one has been edited. The number stays while you step or change the selection or length, and goes back to 1 once `r` has booked anything. It has no effect on which offer is found, and a suggested call is only ever booked once.

If any of the weeks overlaps an attendee's booking, sleep or holiday, none is booked, and the notice says which: "Oliver is on holiday in week 6, Mon 15 Feb 12:00 UTC." Every week is at the same time in UTC, so a clock change moves the later ones on somebody's own clock. They're booked even if that's outside their working hours, as nobody's turn. The notice then gives the earliest such week, and its first such person in the file: "Booked 4 weeks. Week 3 is the first outside Oliver's hours. Press u to undo."

Somebody who is booked is "in a call", unless they're asleep or on holiday. The summary begins with the earliest unfinished booking of anyone selected, and all its attendees' local times.

## How a call is chosen

A call is suggested to two or more people if there's no shared window in the first week in which everyone could attend one. It starts on a quarter of an hour, and never touches anyone's sleep, holiday or booking. Each minute outside somebody's working hours scores 60, plus its distance in minutes from the nearest of them in their usual week, even if those fall on a holiday.

A recorded call counts as a turn if it starts before that week ends, which is seven days after the first possible call. So a first offer that `r` has just booked counts, and one that's agreed for next month doesn't yet, even if you stepped to it with `]`. Each person's turn is their latest call that counts. "Agreed call" shows the soonest recorded call still to come of anyone selected, whether or not it counts, unless it starts with the booking that's shown. If there's none, "Last turn" shows the latest.

The *plain call* is the one with the lowest total score, and then the earliest. It's what is suggested if no recorded call counts. Otherwise a call is only considered if each person who took the group's last early or late call scores no more in it than in the plain call. Their scores then count four times, and those of whoever else took one most recently count twice. The lowest total wins, and then the earliest.

## What's proved, and what's tested

The proofs start from the hours, holidays, calls and bookings as they were read from the file, and from each zone's offset from UTC at each moment. They don't rule out a panic.

Proved, about people's days:
- No team is used in which somebody's usual week has more than 30 hours on end without sleep. The stretch that's measured is their longest.
- A place's date and time follow from its own rules that are in force then. A holiday covers just its dates, on the local calendar.

Proved, about windows and suggested calls:
- The search is for just the selected people. Its answer is never left over from an earlier minute, step, selection, length or team.
- Every minute of a window is within every selected person's working hours on their own clock and date, and isn't on one of their holidays. This doesn't extend to the later weeks of a weekly booking, which may be outside working hours.
- No earlier free window that's long enough is missed, from the present or the last step on. A window lasts until somebody stops working or is booked, up to a year ahead.
- No window or suggested call overlaps a selected person's booking.
- No minute of a suggested call is in anyone's sleeping hours or on their holiday, and no window would come as soon.
- Two or more people who could start a call on a quarter of an hour within the year always get a window or a call. They get a call just when no window starts before the end of the *searched week*, which is the seven days from the first possible call.
- If three or more people are offered nothing, somebody is named to sit out just when they'd be the only one asleep, on holiday or booked in some call in the next week.

Proved, about turns:
- Scores, weights and the plain call are as "How a call is chosen" describes, and turns don't affect anyone's score.
- Each person's turn is their latest call that starts before the searched week ends. Calls recorded for after that never change which of the week's possible calls is chosen.
- Nobody who took the group's last call that counts, alone or with others, scores more in the suggested call than in the plain call.
- Of the week's possible calls that spare them in that way, the suggested one has the lowest weighted total, and is the earliest on a tie.

Proved, about booking:
- No offer starts before the present minute. If `]` moves at all, it searches from the end of the offer, and has found another.
- For a window, `r` only ever asks to save the offer and its repeats, for the selected people. There are as many as the chosen number, exactly a week apart, in a single save.
- For a suggested call, the first line that `r` asks to save is the offer, for the selected people. That the rest are just `call` lines, so that it's booked only once, is only tested.
- Only booking and undoing change the file. Booking keeps all that's there, ends the last line if it has no ending, and adds those of its lines that the file lacks. Each ending that it adds is LF or CR LF, as the file's first line's is.
- Neither changes a file that has fewer bytes than the size that the program has noted. That it notes the size at each read and save is only tested, with a writer that pauses at generated bytes.
- Undoing removes one copy of each line that it's given and keeps every other line, or else changes nothing. That those are the lines that `r` added is only tested.

These five answers are proved right for the people, time and length that they're given. Giving them the right ones, and showing or saving the answer, are only tested:
- The offer is the one that "Booking" describes. It lies within its window or call, and overlaps no selected person's booking.
- If any minute of a later week is outside an attendee's working hours, the earliest such week is found, with its first such person in the file. Otherwise none is.
- A call is taken by just those whom it's hardest on, if it goes outside their hours. It's early or late as their furthest minute from work is.
- "Agreed call" is the soonest recorded call that's still to come.
- "Booked" is the earliest unfinished booking of any of the people, and the first in the file on a tie.

Checked on every save, against the file as it is then: the changed file has to be valid, and every week that's being booked has to be free, or nothing is written. It's proved that a week counts as free just if no minute of it is in an attendee's sleep, holiday or other booking.

Only tested:
- Reading the file, the offsets that a zone's name or yearly rules give, and the moment at which a `change` takes effect. Generated files are compared minute by minute with a separate slow model, which has its own calendar and the rules of twelve named zones. They have yearly rules, changes, each kind of holiday, bookings, split days and sleep that differs by day.
- The same files are followed through to the window, the call, who takes it and who could sit out, in a model that looks 15 days ahead. The window and the call are compared again after a step.
- That a file within the 30 hours is accepted, and what the message says of one that isn't. Generated `sleep` lines are compared with a count of their minutes.
- That `r` writes the booking and the takers' lines so that they read back, whatever commas a name has, and that `u` is given the lines that `r` added. Three copies of the program take generated turns at that, among edits to the file. That `u` leaves a line that somebody else wrote is tried with every order of three moves by two copies and an editor, and after each kind of read of a file that's unusable.
- That `r` books only what you saw. One copy is held up through generated edits, waits and keys, and has to book what an undisturbed copy does, or nothing.
- That copies which haven't seen each other's bookings never book anyone twice. Two take generated turns on generated teams, judged by the slow model, and three press `r` at once.
- That a whole series is saved if every week is free, and otherwise none of it, and that the notice tells of a week outside working hours. Two copies book generated numbers of weeks, judged by the slow model over 70 days, and two press `r` at once.
- That a save reaches the disk whole, including two copies at once, a full disk and a power cut. Each call to the disk is failed in turn, and the notice has to match the file. An editor's save in the instant before ours would be lost, since editors don't wait their turn.
- That adding calls after the searched week to a generated file leaves its whole plan as it was.
- Taking up edits to the file, reading the clock, the screen and the keys. That includes the labels under a strip, around generated clock changes, `▓`, "in a call", that `]` moves whenever there's a later offer, `[`, the digits, when the steps and the number of weeks are forgotten, refusing `r` on a short screen, the names beside "Agreed call" and "Last turn", and which of the summary's rows are kept, at every height of screen for eight widths.

The search runs when the selection, the length, the step or the file changes, and once a minute, and the screen waits for it. For an hour's call it takes about 0.1 s with 20 people selected, and 1 s with 200. With 200, a one-minute call takes about 3 s and a ten-hour one 5 s. Hundreds of holiday lines make it a few times slower. 200,000 bookings add about 0.3 s to each read of the file, and next to nothing to a search.
