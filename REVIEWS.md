# Reviews

## 2027-01-08, after "Delay the rest of the day"

One small bug, in what a phone shows. I found none in the timetable's rules or in what's saved.

### What I tried

- **The page, in scenes and in Chromium:** the delay form with odd numbers, offline, open across midnight, on the last day of 9999, and with 40 trips on a phone. A delay while a leader has the timetable or the change form open. Long names, renaming a caver who's inside, inviting an existing account, and a clock that's put back.
- **The built server, with 3,600 trips over 180 days:** a stranger, a forged list, delays out of range, 12 confirmations of one list at once (one was saved), and six kills around a delay (all 20 trips moved each time, or none). The slowest call that I timed took 0.2 s.
- **Not tried:** an earlier release's data, real mail, backups and a damaged data folder.

### Bug

**1. The running order cuts off how many are crossing, and whom an extra way out is for.**

- *Input:* Reserve "Dinaledi Chamber sediment sampling team" in at 12:00 and out at 15:00, with Nompumelelo Hlophe, Maropeng Ramalepa, Dirk van Rooyen and Keneiloe Molopyane. Mark it inside, and give all but Dirk an extra way out at 14:00. Open the timetable at a width of 390 pixels.
- *Right answer:* The rows can be read to their ends: "4 going in", "extra way out for" the three names, and "4 coming out". NOTES.md says that the running order counts those who are coming out, and a name may have 60 characters.
- *What it did:* The 14:00 and 15:00 rows both read "Dinaledi Chamber sediment sampling tea…", and the 12:00 row is shorter still. None has a count or a caver, and nothing says which way out is the extra one. At 1,280 pixels the extra's row stops at "for Nompumelelo…". On the trip's screen at 390, "Extra ways out" stops at "Keneiloe Molo…", and loses the day.

### For the owner to decide

Each of these follows README.md or NOTES.md, or is left open by them. I saw each happen, and the worst come first. Survey is Ann, Bo and Gus, booked in at 12:00–12:19 and out at 15:00–15:19.

1. **A delay gives away the way out of a crew that went in unmarked, and puts off its warning.** Nobody marks Survey, and at 14:00 an officer delays by 120 minutes. Scan can then reserve a way in at 15:05, when Survey would be coming out. Survey's warning appears at 17:19, and not at 15:19. Only a line in the delay's form guards against this.
2. **A mistaken mark out can become impossible to undo.** Gus is marked out at 13:00 and booked on a trip at 13:30, so the undo is refused. It's also refused once all of Survey is marked out and a delay moves another way in to 15:05. The roll call then says "Nobody", and even an officer can't correct it without first moving or cancelling the other trip.
3. **A leader's mark in the last minutes of a way in isn't checked for oncoming crews.** Survey, which needs 19 minutes, is accepted at 12:18, though Scan comes out at 12:19. It's also accepted at 14:59, a minute before its own way out.
4. **A late mark doesn't hold the squeeze.** Survey is marked inside at 12:30, and may be crossing until 12:49. The timetable says "Free", and another leader is given an extra way out at 12:35.
5. **The question before a mark isn't brought up to date.** An officer opens it at 12:10 and accepts at 12:22. It never names Scan, which comes out at 12:25, though a question opened at 12:22 is meant to.
6. **A crew that's marked early can't be delayed.** Survey is marked at 11:45 and is still waiting at 11:50. A delay then leaves its way in at 12:00, and one of 90 minutes is refused because Scan would meet Survey's way out.
7. **An undo gets round the checks on sending a crew in.** A leader marks Survey inside and out at 11:45, and undoes that at 12:45, while Scan is overdue. It's accepted.
8. **After a delay, the first mark on an open screen is refused.** The officer delays at 11:00, and at 12:30 the leader presses "Mark inside" and "They're inside". A notice says that it wasn't saved, and a leader who misses that leaves the crew unmarked. "Confirm on the surface" does the same.
9. **The roll call can have one name twice.** While Ann is inside, rename her "Ann Smith", add a new "Ann" and send her in. The roll call has "Ann" twice, and no "Ann Smith". "Bo" with a Cyrillic о is also accepted beside "Bo".
10. **A clock that's put back can log a negative stay,** as in "Marked Survey out, after -2 h".

## 2027-01-08, a second look

This looked where the review above didn't. Two small bugs, both in what the page shows. I found none in the timetable's rules or in what's saved. The program hasn't changed, so all that's above still stands.

### What I tried

- **Upgrades:** data from three earlier commits (257b077, 1d26c29 and f7958e8), each killed with a crew inside, and the first with namesakes and trips that pass each other. Each opened with its crew inside and its logbook as it was. The older server then refused the newer data, as README.md says.
- **Mail and accounts, with a relay on this machine:** a refused address among good ones, an outage and a kill before sending, and links that were used, withdrawn, replaced or disabled. Two officers demoted each other at once 60 times, and one was always left. I also restarted with an old and a new ADMIN_EMAIL.
- **A damaged data folder:** each file cut short, altered, emptied and removed, and two servers on one folder. It either kept the roster and the crew inside or refused to start, apart from a journal that was cut short after a kill. It then starts without the lost changes, and only its log says so.
- **Size:** 300 cavers, 7,300 trips and 117,000 logbook entries. New limits took up to 0.6 s, a search 0.3 s and a restart 0.7 s.
- **The page:** the roster, People and the logbook, with odd numbers, odd addresses and a dark phone. A crew of 24, typed dates on a slow line, nine tabs, midnight, double presses with a lost reply, and a form that's left and opened again.
- **Not tried:** out/backup and the Dockerfile, since `stet deploy docker` needs a tool that isn't installed here, and a relay with TLS or a login.

### Bugs

**1. Sorting the roster by "Time through" gives the wrong order.**

- *Input:* The usual time is 5 minutes, Gus has 9 and Hal has 3. On Safety, press "Time through", and then press it again.
- *Right answer:* 3, then the 5s, then 9, and the reverse on the second press. Those are the times that the column shows, and an officer would look at its end for the slowest or the quickest.
- *What it did:* "Hal 3 min, Gus 9 min, Ann usual 5 min, …", and then "Gus 9 min, Hal 3 min, Ann usual 5 min, …". Everyone on the usual time comes last both ways.

**2. A character that can't be seen in a crew's name turns its overdue alert backwards.** It's unlikely to get there by accident, but any leader can paste it.

- *Input:* Reserve "Survey" followed by U+202E (right-to-left override), with Ann and Bo, in at 11:10 and out at 11:45. Mark it inside, and look at 12:00.
- *Right answer:* The name is refused, or the alert reads "Survey is 5 min overdue. Ann, Bo should have been out by 11:55." Everyone relies on that alert, whoever named the crew.
- *What it did:* Chromium shows "Survey.55:11 yb tuo neeb evah dluohs oB ,nnA .eudrevo nim 5 si". The running order and the drawing are reversed after the name too. A name that shows as nothing is also accepted: U+2800 for a crew or a caver, and U+3164 for a caver.

### For the owner to decide

As above, each follows README.md or NOTES.md or is left open by them, I saw each happen, and the worst come first. Survey is the same crew.

1. **A caver who is hurt underground can't be given a longer crossing.** Survey is inside, and an officer raises Gus from 9 minutes to 45. The officer's extra way out for him at 14:00 still ends at 14:09. A leader can then reserve a way in at 14:09 and mark that crew inside.
2. **A missed extra way out stops nobody, and raises no alert.** In that case Gus hasn't been marked out at 14:09, and the timetable says "Going in" and not "Keep clear". A line under the roll call says that he missed it, but Survey's own screen doesn't.
3. **A crew that's unaccounted for can't be treated as underground.** Nobody marked Survey, and at 15:19 even an officer can't mark it inside or give it an extra way out. The roll call says "Nobody". Another leader marks a crew inside at that minute, with Ann in it, and the question doesn't mention Survey. Cancelling Survey ends the warning without asking whether its cavers are on the surface.
4. **A screen that's open during an upgrade can go on giving wrong answers.** A timetable that was opened on f7958e8 kept following changes after this release started, with no notice. It said "Free" and "Nobody has reserved it" during an extra way out, and kept a caver on the roll call who had been marked out by name. A reload showed the extra way out. README.md doesn't say to reload every screen.
5. **The screen at the entrance stops showing alerts 30 days after its sign-in.** With a crew overdue, the alert gave way to "Your session has ended", with no warning beforehand.
6. **Quicker limits give away part of an unmarked crew's way out.** Survey goes in unmarked, and at 13:00 the usual time is cut to 2 minutes. Its way out becomes 15:00–15:13, and another crew can reserve a way in at 15:13.
7. **A caver can be booked to go in before their own late way out.** An officer gives Gus an extra way out at 18:00. Another leader's form says "This fits" for Gus going in at 16:00, and saves it.
8. **A disabled officer's invitations still work.** An officer invites a second address as an officer, and is then disabled. The link is accepted, and that account can disable the first safety officer. It's listed under People as "Invited" until then.
9. **At midnight an overdue crew leaves the list of trips and the drawing.** Night is due out at 23:55. At 00:02 the timetable says "0 trips" and has no "Mark out", and a question about who is out that was opened at 23:58 has gone with no notice. The alert and the roll call stay, and the alert links to the trip.
10. **Offline, the form still says "This fits" for times that don't.** Change a way in from 13:00 to 15:05, during Survey's way out. The old verdict and its old times stay until the network is back, and only the general notice says that the page is behind.
