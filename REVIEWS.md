# Reviews

## 2027-01-07, at 9b591ed

One small bug, in `u`. I found no wrong window or call, no double booking and no panic. The examples use example.txt, and times are in UTC.

### Bug: `u` removes a colleague's booking if mine was deleted while the file had a mistake in it
1. Start with `--at 2027-01-11T00:00:00Z`, select João, Oliver and Amara, and press `r`.
2. In an editor, replace the new line with the typo `holday 2027-03-01`, and save. Wait six seconds. The screen warns of "holday", so it has read the file without the booking.
3. As a colleague, replace the typo with `booking 2027-01-11 12:00 UTC 60 minutes with João, Oliver, Amara`, and save. Wait three seconds.
4. Press `u`.

**The right answer:** the line stays, and the notice says that the call has been edited. NOTES.md says of `u`, "Once it has read the file without one, it leaves them all for good, even if the line comes back". It only allows a colleague's line to go if the swap falls between two reads. Without the typo in step 2, the line does stay.

**What it did:** it removed the colleague's line, and said "The call is no longer recorded." Weekly lines that come back in that way are removed too. It's rare, since the line has to be back by the first read at which the file is valid again.

### For the owner to decide
Each of these was seen, and none breaks a written rule.
1. **Should `r` warn when a weekly meeting leaves somebody's working hours?** (Question 2 in NOTES.md.) From 2027-03-22, select Maya and Oliver, and press `9` and `r`. Eight of the nine weeks are at 17:00-18:00 for Oliver, who stops at 17:00. Nothing says so, and none counts as his turn.
2. **Should one clashing week stop the whole series?** (Question 1.) From 2027-01-11, `9` for João, Oliver and Amara is offered as "weekly 9 times", and `r` then refuses it for Oliver's holiday in week 6. No other time that week or the next can get round it.
3. **Should one call on Friday excuse somebody from every call before it?** From 2027-01-11, select Maya and Priya, press `]` three times, and then `r` five times. Maya takes Friday's call, and Priya gets 22:30 on Monday, Tuesday, Wednesday and Thursday, since Maya's is still the last turn.
4. **Should somebody stay selected through an edit?** With João, Oliver and Amara selected, change `person Amara` to `person AMARA`, which the file treats as the same name. Her tick goes with no notice, and `r` books only the other two. She's also dropped if one read finds the file cut short just above her.
5. **Should I be told when my booking vanishes?** Open the file in an editor, book with `r`, and then save the editor's older text. The booking is gone, and the time is offered again with no warning. README.md only mentions the opposite loss, of the editor's save.
6. **Should `u` keep its chance while the file is unusable?** Book, empty the file, press `u`, and put the file back. That `u` says that the call has been edited, and the next has "nothing to undo". If the file is missing instead, `u` works once it's back.
7. **Do hard links matter?** `r` replaces the file, so another hard link to it keeps the old text, and whoever uses that one can book the same time. A symbolic link works, and the file's owner and permissions are kept.

### What I tried
All of it was in the built program, on a terminal.
- 300 generated teams against a model of my own, each with four rounds of a digit, steps and `r`, and then `u` back to the start. They had night shifts, holidays, bookings, turns, odd lengths, yearly rules and dates near clock changes. 298 matched byte for byte. The other two have somebody in Havana, for which see the next line.
- Local times in 597 named zones at four moments, against Python's. 15 names differ, in Canada, Cuba, Moldova and Morocco. The program's tz database is 2026f and Python's was 2025b, which is the likely reason, but I had no newer copy to check with.
- Four copies booking and undoing three weeks at once. A file that was emptied, cut short, removed, replaced, doubled, linked or piped in.
- Names with commas, unusual spaces and control characters. CRLF, a byte order mark, no last line ending, a booking in a comment, mistyped dates and hours, and the years 0 and 9999.
- Keys with the help open, pasted text, and 77 screen sizes down to 1 by 1. `r` booked just when the whole offer was shown.
- 500 people, and twelve nine-week series in a file of 200,000 bookings. The times were about as README.md gives them.

### What's called proved
In a scratch copy, the claims of `App.offer`, `App.step_forward` and `Workspace.book_offer` were all still proved with these slips, so README.md said too much of the offer and of what `r` saves:
- The offer takes the file's length, and not the chosen one.
- Who takes a call is worked out for an hour, whatever its length.
- For a suggested call, `r` writes further `booking` lines, which are never checked, in place of the `call` lines.

The claims would also allow a `]` that never steps, and an `r` that never saves. The program as it's committed has none of these faults.

## 2027-01-07, at d129585

The code is as it was for the review above, whose bug and questions still stand, so I looked elsewhere. I found two small bugs, and no wrong window, call, status or strip. The examples use example.txt, with `--at 2027-01-11T00:00:00Z` unless they say otherwise.

### Bug: `r` books a time that I haven't seen, if it's pressed while the screen is waiting
1. Select João, Oliver and Amara. The screen says "Press r to book Mon 11 Jan 12:00 UTC, for 1h".
2. Hold the program up with `kill -STOP`, which stands in for a slow search.
3. As a colleague, add `booking 2027-01-11 12:00 UTC 180 minutes with Amara`. Wait three seconds.
4. Press `r`, with Monday's offer still on the screen, and then send `kill -CONT`.

**The right answer:** nothing is booked, and the notice is "Couldn't book the call: Amara is already booked then." That's what happens if `r` comes straight after the edit, with no stop. README.md says that `r` changes nothing if the offer overlaps a booking in the file as it is when saving, and NOTES.md that it's refused unless the offer is shown.

**What it did:** it booked Tuesday 12 January at 12:00. From 2027-02-11, the same steps with the number at 2 turned "12:00 UTC, for 1h, weekly 2 times" into one early call at 11:00, as João's turn. The notice does give the time that was booked, and `u` is there to take it back.

It needs no signal. With 20 or 200 copies of Maya and Priya selected, I pressed `r` during the search that follows a colleague's booking. In six tries of six, the screen showed Tuesday's call and Wednesday's was booked. That search takes about 0.1 s for 20 people and 0.7 s for 200, so it's rare in a small team.

### Bug: the hours under a strip run together when the clocks go forward
Start with `--at 2027-03-27T22:00:00Z`, on a screen 100 columns wide. Oliver's hours should read `Sun` and then `2`, but read `Sun2`. With his place on `clock Pacific/Chatham`, at 2027-09-25T11:00:00Z and 120 columns, `3` and `4` make an hour `34`. Yearly rules that change near midnight gave `Sa3` and `We1`. The strips themselves are right.

### For the owner to decide
Each of these was seen.
1. **Should `r` refuse a file that has shrunk since it was read?** It can lose more than the editor's save that README.md and NOTES.md warn of. I rewrote the file in place, as a slow copy does, and paused just above `person Priya`. Then I pressed `r` for João, Oliver and Amara, and wrote the rest. Priya, Lachlan and an existing booking were gone from the file for good, though the writer hadn't changed them. The notice only said "Booked", and `u` didn't bring them back.
2. **Should old bookings stop somebody from leaving the team?** Book João, Oliver and Amara, and then delete Amara's section. The file is refused, with "there's no person called", and nobody can book. A finished booking from 2020 does the same, so every line that names a leaver has to be edited by hand.
3. **Should an unindented `holiday` be accepted?** Add `holiday 2027-01-11` at the end of the file, after a blank line and at the margin, as `meeting` and `booking` are written. It looks like a day off for the team, but goes to Lachlan alone, with no warning.
4. **Should `r` save under `--at`?** README.md offers that as a way "to see another day". With `--at 2026-06-01T00:00:00Z`, `r` for Maya and Priya wrote a booking in the real past, and a turn for Priya. The heading shows the date, but doesn't say that it's not the present.
5. **Should Ctrl-C wait behind other keys?** Each `+` is a search of its own. Thirty, as from holding it for a second, froze the screen for 4 s with 20 people selected and 35 s with 200. With 200, Ctrl-C after twenty took 18 s to quit.

### What I tried
All of it was in the built program, on a terminal.
- 600 generated teams, with every status, local time, strip cell and hour label compared with a model of my own, at six widths and after `←` and `→`. They were near clock changes in years up to 2400. They had changes at midnight and New Year, of half an hour and two hours, and backwards in summer. All matched, though 37 had labels that ran together.
- Leaving it running while a window became too short, a call or a booking began, the clocks changed and the year ended.
- A call a week for six weeks, for each pair and trio that has no window. In three trios one person alone took at least the last four, as Oliver did with Maya and Lachlan. "How a call is chosen" allows that.
- Thirty kills at random moments around a save, which left the file whole each time, and a second copy while the first was stopped in its save. A link pointed elsewhere, the folder replaced, and a file with an ACL.
- Signals, Ctrl-Z with a resize, closing the terminal, and function, Alt and mouse sequences. Chinese characters, Arabic, Hindi and emoji in names. Other values of `TZ`, `LANG` and `TERM`, and options in other orders.
- UTF-16, Latin-1, CR line endings, no-break spaces, en dashes and a merge conflict, each of which was refused.
- 200,000 `call` lines, 1,000 `change` lines, and three years' leave in a team of 50, each under half a second a key. Memory stayed under 5 MB through 120 bookings and undos.

I ran as root, so I couldn't try a file that the user may not write.
