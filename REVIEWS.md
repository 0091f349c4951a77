# Reviews

## 2027-01-08, after "Delay the rest of the day"

One small bug, in what a phone shows. I found none in the timetable's rules or in what's saved.

### What I tried

- **The page, in scenes and in Chromium:** the delay form with odd numbers, offline, open across midnight, on the last day of 9999, and with 40 trips on a phone. A delay while a leader has the timetable or the change form open. Long names, renaming a caver who's inside, inviting an existing account, and a clock that's put back.
- **The built server, with 3,600 trips over 180 days:** a stranger, a forged list, delays out of range, 12 confirmations of one list at once (one was saved), and six kills around a delay (all 20 trips moved each time, or none). The slowest call that I timed took 0.2 s.
- **Not tried:** an earlier release's data, real mail, backups and a damaged data folder.

### Bug

**1. The running order cuts off how many are crossing, and whom an extra way out is for.**

- *Input:* Reserve "Dinaledi Chamber sediment sampling team" in at 12:00 and out at 15:00, with Nompumelelo Hlophe, Maropeng Ramalepa, Dirk van Rooyen and Keneiloe Molopyane. Mark it inside, and give all but Dirk an extra way out at 14:00. Open the timetable at a width of 390 pixels.
- *Right answer:* The rows can be read to their ends: "4 going in", "extra way out for" the three names, and "4 coming out". NOTES.md says that the running order counts those who are coming out, and a name may have 60 characters.
- *What it did:* The 14:00 and 15:00 rows both read "Dinaledi Chamber sediment sampling tea…", and the 12:00 row is shorter still. None has a count or a caver, and nothing says which way out is the extra one. At 1,280 pixels the extra's row stops at "for Nompumelelo…". On the trip's screen at 390, "Extra ways out" stops at "Keneiloe Molo…", and loses the day.

### For the owner to decide

Each of these follows README.md or NOTES.md, or is left open by them. I saw each happen, and the worst come first. Survey is Ann, Bo and Gus, booked in at 12:00–12:19 and out at 15:00–15:19.

1. **A delay gives away the way out of a crew that went in unmarked, and puts off its warning.** Nobody marks Survey, and at 14:00 an officer delays by 120 minutes. Scan can then reserve a way in at 15:05, when Survey would be coming out. Survey's warning appears at 17:19, and not at 15:19. Only a line in the delay's form guards against this.
2. **A mistaken mark out can become impossible to undo.** Gus is marked out at 13:00 and booked on a trip at 13:30, so the undo is refused. It's also refused once all of Survey is marked out and a delay moves another way in to 15:05. The roll call then says "Nobody", and even an officer can't correct it without first moving or cancelling the other trip.
3. **A leader's mark in the last minutes of a way in isn't checked for oncoming crews.** Survey, which needs 19 minutes, is accepted at 12:18, though Scan comes out at 12:19. It's also accepted at 14:59, a minute before its own way out.
4. **A late mark doesn't hold the squeeze.** Survey is marked inside at 12:30, and may be crossing until 12:49. The timetable says "Free", and another leader is given an extra way out at 12:35.
5. **The question before a mark isn't brought up to date.** An officer opens it at 12:10 and accepts at 12:22. It never names Scan, which comes out at 12:25, though a question opened at 12:22 is meant to.
6. **A crew that's marked early can't be delayed.** Survey is marked at 11:45 and is still waiting at 11:50. A delay then leaves its way in at 12:00, and one of 90 minutes is refused because Scan would meet Survey's way out.
7. **An undo gets round the checks on sending a crew in.** A leader marks Survey inside and out at 11:45, and undoes that at 12:45, while Scan is overdue. It's accepted.
8. **After a delay, the first mark on an open screen is refused.** The officer delays at 11:00, and at 12:30 the leader presses "Mark inside" and "They're inside". A notice says that it wasn't saved, and a leader who misses that leaves the crew unmarked. "Confirm on the surface" does the same.
9. **The roll call can have one name twice.** While Ann is inside, rename her "Ann Smith", add a new "Ann" and send her in. The roll call has "Ann" twice, and no "Ann Smith". "Bo" with a Cyrillic о is also accepted beside "Bo".
10. **A clock that's put back can log a negative stay,** as in "Marked Survey out, after -2 h".
