# Team World Clock

Team World Clock helps colleagues in different time zones find a time to talk without waking each other. It fills the terminal with a strip for each person's day, and shows who is working and who leaves soon. Select some people, and it counts down to their next shared window of working hours. If they have none, it suggests the least awkward call, going easy on whoever took the last early or late one. One key books the time in the team's file.

## Booking your first call

Build the program, and start it on a copy of the example team:

```
stet build
cp example.txt team.txt
tmp/main team.txt --at 2027-01-11T11:20:00Z
```

`--at` starts the clock at another time, so that you see what's shown here. Leave it out for the present. `r` really saves under `--at`, which is why this uses a copy.

Press `j` and then Space, three times over, to select João, Oliver and Amara. On a terminal of 80 columns and 24 rows you'll see this, apart from the seconds that have passed:

```
Team World Clock  3 of 6 working, 0 leaving soon         Mon 11 Jan 11:20:00 UTC
                             -6h         ▼ now        +6h         +12h
     3 selected, for 1h                  │  ━━━━━━
 [ ] Maya             asleep ░░░░········│·······░░░░░████████████████░░░░░░░░░░
     San Francisco Mon 03:20 21    Mon   │3     6     9     12    15    18    21
 [x] João      starts in 40m ··········░░│░░██████░░██████████░░░░░░░░░░░·······
     São Paulo     Mon 08:20   3     6   │  9     12    15    18    21    Tue
 [x] Oliver          working ····░░░█████│████████████░░░░░░░░░░░░··············
     London        Mon 11:20   6     9   │  12    15    18    21    Tue   3
›[x] Amara           working ░░░░████████│█████████░░░░░░░░░░░░···············░░
     Lagos         Mon 12:20 6     9     │12    15    18    21    Tue   3     6
 [ ] Priya           working ████████████│████░░░░░░░░░░···············░░░░░░███
     Bengaluru     Mon 16:50    12    15 │   18    21    Tue   3     6     9
 [ ] Lachlan        off work ░░░░░░░░░░░░│░···············░░░░████████████████░░
     Sydney        Mon 22:20     18    21│    Tue   3     6     9     12    15




────────────────────────────────────────────────────────────────────────────────
Next shared window in 0:40:00 · Mon 11 Jan 12:00 UTC, for 3h
João Mon 09:00-12:00, Oliver Mon 12:00-15:00, Amara Mon 13:00-16:00
Press r to book Mon 11 Jan 12:00 UTC, for 1h
↑↓ move  Space select  a all  +- mins  ←→ look  [] offer  r book  ? help  q quit
```

`█` is work, `░` is time off, `·` is sleep, `~` is a holiday and `▓` is booked. Above the strips, `━` marks free shared time and `◆` a suggested call.

Press `r`, and this line is added to team.txt:

```
booking 2027-01-11 12:00 UTC 60 minutes with João, Oliver, Amara
```

The screen then offers the next free hour. Press `u` to take the booking back, and `q` to quit. To use it for your own team, describe them in a file like the one below, and have everyone run the program on that same file.

## The keys

| Key | What it does |
|-|-|
| ↑ ↓ or k j, Page Up, Page Down | Move between people |
| Space, a | Select one person, or everyone |
| + (or =), - | Ask for more or less time together |
| ← → or h l, Enter, n | Look earlier or later, at the window or call, or at the present |
| ] [ | Step on to the next offer, or back |
| 1 to 9 | Say how many weeks `r` books a window for |
| r, u | Book the offer in the file, along with who takes a suggested call, or undo that |
| ?, q | Help, quit |

The *offer* is the suggested call, or else the start of the window, for the chosen length. `r` books it for the selected people, who must be two or more. It changes nothing, and says why, if the offer has changed before you could see it, or if somebody is no longer free.

For a weekly meeting, press a digit before `r`. Every week is booked at the same time in UTC, or none is. A clock change can move the later weeks outside somebody's working hours, and the notice then says so.

## The team file

Edits are taken up while the program runs. `#` starts a comment, and indentation is optional.

```
meeting 45 minutes                  # how much time is enough; 60 if left out

place Berlin
  clock Europe/Berlin               # a name from the tz database, or an offset such as UTC+5:30
  change 2028-03-26 02:00 to UTC+2  # new rules, from when the old clocks reach this time
  holiday Oct 3                     # every year, for everyone here

place Sydney                        # yearly rules of your own, at the times the clocks show
  clock UTC+10 summer UTC+11 from first Sun Oct 02:00 to first Sun Apr 03:00

person Jonas
  in Berlin
  work Mon-Thu 09:00-17:30          # as many lines as you need
  work Fri 09:00-13:00
  sleep 23:00-07:00                 # every day, unless you list days as for work
  holiday 2027-02-15 to 2027-02-26  # or one date

person Mei Lin
  in Sydney
  work Sun-Tue, Thu 22:00-06:00     # runs on into the next day
  sleep 08:00-15:00

# r adds these two kinds of line, and so can you
booking 2027-01-05 19:00 UTC 45 minutes with Jonas, Mei Lin
call 2027-01-05 19:00 UTC late for Jonas
```

A place needs `clock`, and a person needs `in`, `work` and `sleep`. Zone names come from a copy of the tz database that's built in, so use `change` if a government changes its rules after that. Name a city, since `EST` and `MST` have no summer time, and `Etc/GMT+8` is eight hours behind UTC.

Only the nights that `sleep` lists are protected, by the day on which they start. A file is refused if anyone's usual week has more than 30 hours on end without sleep, so `sleep Mon-Fri 23:00-07:00` needs another line for the weekend.

A booking lasts from 1 to 1440 minutes, and names one or more people, once each. If a name has a comma, write that comma twice: `with Maya,, Jr, Priya` books "Maya, Jr" and Priya. A booking that you write by hand may overlap anything. Only `booking` lines take up time, and only `call` lines count as turns.

## How a call is chosen

The program searches the seven days from the first time at which everyone could attend a call, and suggests one if no shared window starts before they end. A call starts on a quarter of an hour, and never touches anyone's sleep, holiday or booking. Each minute outside somebody's working hours scores 60, plus its distance in minutes from the nearest of those hours in their usual week.

Each person's *turn* is their latest `call` line that starts before the searched week ends. If nobody has a turn, the call with the lowest total score is suggested. Otherwise whoever took the group's last turn never scores more than they would in that call. Their scores count four times, and those of whoever else took one most recently count twice. The lowest total wins, and then the earliest.

## What's proved, and what's only tested

`stet prove` checks the proofs, and `stet test --scripts` runs the tests. The proofs start from the team as it was read from the file, and from each zone's offset from UTC. They don't rule out a panic.

These things are proved:
- Every minute of a window is within each selected person's working hours, on their own clock and date, and isn't on their holiday. That doesn't extend to the later weeks of a weekly booking.
- No earlier free window that's long enough is missed, in the year from the present or from where you've stepped to.
- A suggested call never touches anyone's sleep or holiday, and is chosen as the section above describes.
- No window or suggested call overlaps a selected person's booking, and no offer starts before the present minute.
- No team is used in which somebody's usual week has more than 30 hours on end without sleep.
- For a window, `r` only asks to save the offer and its weekly repeats, for the selected people and in a single save.
- Booking only adds lines to the file, and undoing only removes the lines that it's given. Neither changes a file that's shorter than the size that the program last noted.

Every save is checked against the file as it is then. Nothing is written unless the result is valid, and each week that's being booked is free of its people's sleep, holidays and other bookings. The test of being free is proved right.

Some of their pieces have proofs too, but these jobs are only tested as a whole:
- Reading the file, and working out a zone's offsets from its name or rules. Generated teams are compared minute by minute with a separate slow model.
- Drawing the screen, handling the keys, taking up edits and noting the file's size.
- Making the offer from the window or call, and booking only the one that you saw.
- Recording who takes a suggested call, saying when a later week is outside somebody's hours, and undoing just the lines that `r` added.
- Saving safely when several copies run at once, the disk fails or the power is cut. An editor doesn't wait its turn, so its save can still be lost, or can wipe a booking.

The screen waits for each search. For an hour's call that takes about 0.1 s with 20 people selected and 1 s with 200, and other lengths can take a few times as long. NOTES.md has the finer rules and the other limits.
