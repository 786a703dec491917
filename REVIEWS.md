# Reviews

## 2027-01-07, at 9b591ed

One small bug, in `u`. I found no wrong window or call, no double booking and no panic. The examples use example.txt, and times are in UTC.

### Bug: `u` removes a colleague's booking if mine was deleted while the file had a mistake in it
1. Start with `--at 2027-01-11T00:00:00Z`, select João, Oliver and Amara, and press `r`.
2. In an editor, replace the new line with the typo `holday 2027-03-01`, and save. Wait six seconds. The screen warns of "holday", so it has read the file without the booking.
3. As a colleague, replace the typo with `booking 2027-01-11 12:00 UTC 60 minutes with João, Oliver, Amara`, and save. Wait three seconds.
4. Press `u`.

**The right answer:** the line stays, and the notice says that the call has been edited. NOTES.md says of `u`, "Once it has read the file without one, it leaves them all for good, even if the line comes back". It only allows a colleague's line to go if the swap falls between two reads. Without the typo in step 2, the line does stay.

**What it did:** it removed the colleague's line, and said "The call is no longer recorded." Weekly lines that come back in that way are removed too. It's rare, since the line has to be back by the first read at which the file is valid again.

### For the owner to decide
Each of these was seen, and none breaks a written rule.
1. **Should `r` warn when a weekly meeting leaves somebody's working hours?** (Question 2 in NOTES.md.) From 2027-03-22, select Maya and Oliver, and press `9` and `r`. Eight of the nine weeks are at 17:00-18:00 for Oliver, who stops at 17:00. Nothing says so, and none counts as his turn.
2. **Should one clashing week stop the whole series?** (Question 1.) From 2027-01-11, `9` for João, Oliver and Amara is offered as "weekly 9 times", and `r` then refuses it for Oliver's holiday in week 6. No other time that week or the next can get round it.
3. **Should one call on Friday excuse somebody from every call before it?** From 2027-01-11, select Maya and Priya, press `]` three times, and then `r` five times. Maya takes Friday's call, and Priya gets 22:30 on Monday, Tuesday, Wednesday and Thursday, since Maya's is still the last turn.
4. **Should somebody stay selected through an edit?** With João, Oliver and Amara selected, change `person Amara` to `person AMARA`, which the file treats as the same name. Her tick goes with no notice, and `r` books only the other two. She's also dropped if one read finds the file cut short just above her.
5. **Should I be told when my booking vanishes?** Open the file in an editor, book with `r`, and then save the editor's older text. The booking is gone, and the time is offered again with no warning. README.md only mentions the opposite loss, of the editor's save.
6. **Should `u` keep its chance while the file is unusable?** Book, empty the file, press `u`, and put the file back. That `u` says that the call has been edited, and the next has "nothing to undo". If the file is missing instead, `u` works once it's back.
7. **Do hard links matter?** `r` replaces the file, so another hard link to it keeps the old text, and whoever uses that one can book the same time. A symbolic link works, and the file's owner and permissions are kept.

### What I tried
All of it was in the built program, on a terminal.
- 300 generated teams against a model of my own, each with four rounds of a digit, steps and `r`, and then `u` back to the start. They had night shifts, holidays, bookings, turns, odd lengths, yearly rules and dates near clock changes. 298 matched byte for byte. The other two have somebody in Havana, for which see the next line.
- Local times in 597 named zones at four moments, against Python's. 15 names differ, in Canada, Cuba, Moldova and Morocco. The program's tz database is 2026f and Python's was 2025b, which is the likely reason, but I had no newer copy to check with.
- Four copies booking and undoing three weeks at once. A file that was emptied, cut short, removed, replaced, doubled, linked or piped in.
- Names with commas, unusual spaces and control characters. CRLF, a byte order mark, no last line ending, a booking in a comment, mistyped dates and hours, and the years 0 and 9999.
- Keys with the help open, pasted text, and 77 screen sizes down to 1 by 1. `r` booked just when the whole offer was shown.
- 500 people, and twelve nine-week series in a file of 200,000 bookings. The times were about as README.md gives them.

### What's called proved
In a scratch copy, the claims of `App.offer`, `App.step_forward` and `Workspace.book_offer` were all still proved with these slips, so README.md said too much of the offer and of what `r` saves:
- The offer takes the file's length, and not the chosen one.
- Who takes a call is worked out for an hour, whatever its length.
- For a suggested call, `r` writes further `booking` lines, which are never checked, in place of the `call` lines.

The claims would also allow a `]` that never steps, and an `r` that never saves. The program as it's committed has none of these faults.
