# Turns Through the Squeeze

The timetable for a cave passage that can be used in only one direction at a time. The safety officer keeps a roster of cavers, and sets the minutes that each needs and the longest stay. Team leaders reserve a way in and a way out together, and are offered the nearest times if theirs don't fit. They mark their crews inside, and their cavers out, together or by name. For cavers who have to come out early, they reserve an extra way out, and a safety officer can reserve a late one. When the dig is held up, an officer delays the rest of the day in one step, which moves the trips that are yet to go in. Everyone sees the day's traffic drawn as a section through the cave, who is underground, who is overdue or unaccounted for, and a logbook.

    ADMIN_EMAIL=you@example.com ADMIN_PASSWORD=a-long-password stet run --watch

Open http://127.0.0.1:8081 and sign in with those, as the first safety officer. Check the limits and add cavers under Safety, and then invite the team leaders under People. Until mail is set up, the server prints each invitation's link. It needs Node 22.15 or later, and `.ci/run` runs the proofs and the tests.

An overdue crew is shown at the top of each signed-in screen. Below that is an alert for each caver who has missed an extra way out, and then a warning for each crew that's unaccounted for: its way out has ended, and nobody marked it inside. The warning stays until the trip's leader or a safety officer cancels the trip, gives it new times, or confirms that its cavers are on the surface. Nobody is phoned or mailed, so someone has to keep watch. Any safety officer can demote or disable another. NOTES.md has the rules.

A crew's or a caver's name may have 60 characters, an account's 100, and a task 200. A new or changed one is refused if it has any of U+202A–U+202E or U+2066–U+2069, which turn the text after them around. A name is also refused if it has only spaces, U+2800 and characters that can't be seen, meaning control characters and those that Unicode calls default-ignorable. That's the limit of the check: any other character counts as seen, even if some font draws it blank. Names that were saved before stay as they are. The alerts, the timetable, the questions before a mark and the logbook leave those nine characters out, but elsewhere, as in a refusal that quotes such a name, they may still turn text around.

The roster refuses a name that differs from another only in case, spacing or characters that can't be seen. Look-alike letters from other alphabets stay different, so "Bo" with a Cyrillic о is accepted beside "Bo".

If a caver is marked out by mistake, that can't be undone while another trip has that caver, or has taken their crew's booked way out. So once that other crew has gone in, they can't be put back on the first crew's roll call.

## What's proved

These hold for every change that the server saves, including any kind that's added later. They go by the timetable and the marks, and not by where people really are.

**The squeeze**

- No two reserved crossings overlap in opposite directions, extra ways out included. Each lasts for the minutes of everyone in it, as they're saved with the trip.
- No caver is timetabled to pass one from another crew.
- No caver is timetabled on two trips at once. They count as free once their booked way out ends, even if they have a later extra way out, or once they're marked out if that's sooner.

**Before a crew is marked inside**

- When a trip, the limits or the roster change, each trip concerned that can still go in has the officer's current minutes and longest stay.
- No trip is given a way in that starts in the past.
- From the minute after a trip's way in starts, its crossings only move if it's given a new way in. New limits may still change their lengths.
- A trip that's unaccounted for can only be cancelled, given a new way in, or accounted for.
- A trip can only be accounted for if it's still booked and its way out has ended. It keeps its cavers and its times, and never changes again.

**Marking a crew inside.** These five don't apply to undoing a mark out.

- A crew is marked inside with the cavers and times that were booked. By the officer's figures at that moment, each crossing has its full time, and the way out ends within the longest stay.
- It's marked at most 15 minutes early, never so early that it would outlast the stay, and before its way out begins.
- While a crew is overdue, only a safety officer marks another inside. A crew that's only unaccounted for stops nobody.
- Only a safety officer marks a crew inside while a caver has missed an extra way out. That means that it has ended, they're still inside, and they've been given no other since it began.
- Only a safety officer marks a crew that has missed its way in, if going in at that minute would meet another trip's way out, booked or extra. That isn't checked until the way in has ended.

**Once a crew has been marked inside**

- Its cavers and its times never change, even if it's marked out and that's undone. It can't be cancelled.
- It only counts as inside while one of its cavers does.
- No caver is marked inside with two crews at once.
- Each mark has the time at which it was made, and a mark out can't be undone after a day.
- No caver is taken off the roster while they're inside, or while their mark out can be undone.

**Extra ways out**

- One is only reserved for cavers who are inside, in the crew's order and with the minutes that they went in with.
- It starts within the next 24 hours, and not before the way in has ended. Only a safety officer reserves one that ends after the booked way out starts.
- It's only reserved, or restored by an undo, if it overlaps no other way out of its crew, and meets or passes no other crew.
- It's never moved, shortened or removed, and is only freed if all of its cavers were marked out before it began.

**The record**

- No trip is deleted. Each begins as booked, is only out after it has been inside, and stays cancelled once it's cancelled.
- Only a trip's leader or a safety officer changes it, and only an officer changes the limits or the roster.
- The logbook is only added to, and each entry has the person who made the change, and its time.

The rest is proved of single steps in the server. Passing a form's entries to those steps, and showing their answers, is only tested.

- An accepted delay moves just the trips on the list that was confirmed, from the old times on it to the new. They keep their cavers, their lengths and their leaders.
- From the minute after a trip's way in starts, a delay changes nothing about it, marked or not. So it keeps its way out, and the time of its warning.
- Of the other booked trips, what moves is the crossings that start from the given time until midnight, and the way out of each trip whose way in moves. All move by the given minutes.
- A mark inside is only saved if the crew has the cavers and the crossings that were sent with its question.
- The test of a trip's length refuses it only if the crew can't get in and then out within the stay.
- The test for clashes refuses a trip only if it does clash, so a crew may follow right behind another's last caver.
- The test for a late mark refuses it only if the way in has ended and the crew would meet another coming out.
- The roll call is made from every crew that's marked inside, and has just those of its cavers who haven't been marked out.
- The server sends every trip that's inside or unaccounted for to the alerts, however old it is.
- Marking out by name marks those cavers and no others, and an undo leaves everyone else's mark as it was.

### Where the proofs stop

- A crew that goes in unmarked still counts as booked. Its trip can be cancelled, changed by hand or shortened by new limits, and its way out then given to another crew. Nobody is warned about it until its way out, as it's now timetabled, has ended.
- A crew that's early or late crosses outside its slot. A late mark reserves no way in, so an extra way out can be reserved while that crew is still crossing.
- They don't say that a valid request is saved, or, apart from a delay, that it's saved as it was asked for.
- They take on trust Stet's sign-in and its store, including that a refused change saves nothing.
- They trust the server's clock too. While it's fast, a trip can seem to be over and miss new limits. It then shows its old minutes, but can't go in on them.
- They cover a new dig and each change to it, but not what an earlier release saved. That may have trips whose cavers would pass each other, and those can't go in.

## What's checked as it runs, and tested

- Every saved plan has a way out that follows its way in, within the longest stay that's saved with it.
- Every change to a trip adds an entry about that trip to the logbook.
- Only an officer sets someone else's name.
- No caver is added with another's name, or renamed to it. Which names count as the same is only tested.
- No new or changed name or task is one of those that are refused above. Which those are is only tested.
- A server won't start on another release's rows if two trips meet head on or need the same caver, or a caver is inside twice. Those checks are tested on changes, and not at a start.

## What's only tested

- That the server accepts, saves and logs just what it should. src/model.tests compares it with a plain model over generated mornings, and scenes try races, crashes and a clock that's put back.
- That a crew waits for one that comes out first.
- That an undo takes back each freed extra way out that still fits, and which cavers and times are named when one is missed.
- That a delay is only refused when it has to be, that the refusal names the trips, and that the logbook has each trip's old and new times.
- Who may read what, and who may delay the day, invite people and give roles. Tests that find each route by themselves look for a reply that tells a visitor about the dig, or tells an email address to anyone but an officer.
- That an earlier release's data with such names opens, reads forwards and can be marked. src/earlier_data/ is a small sample of it.
- The offer of nearest times (against trying every minute), the offer of a later extra way out, and the wording of the logbook's entries.
- That a mark is saved first time while its question is true, and that an open question stays true. Each kind of change is tried before it's asked, while it's open, and while the page is offline.
- All that the page shows, including the question before a late mark. Its tests look for the alerts at a list of addresses that has every screen, as each role and as a visitor. They also read back the figures, measure the drawing and the lists, and set the server's clock apart from the device's.

## The code

Start with share/passage.stet, share/trips.stet and share/clashes.stet, which are the rules of the squeeze. src/state.stet has what's saved and what every change has to keep, the files in src/rules/ spell those rules out, and src/access.stet says who may manage a trip. The screens are in site/src/. No table is private, since everyone who has an account may read them all. Email addresses stay with the accounts, and only officers see them.

The drawing is plain markup, since Stet has no part for charts. It doesn't use extra/zoomable, which would scale its labels too: the whole day fits a phone, and the running order has the exact times. A very short crossing is drawn wider than its time, so on a narrow screen the two directions are set a little apart. Cavers are chosen for a mark or an extra way out by checkboxes, and not by the combobox, so that everyone in the crew is in view. A mark's question is drawn in a dialog, and doesn't use `dialog.confirm`, whose words can't change while it's open. Trips, crossings, accounts and a delay's moves are short lists with nothing to sort, so they use the look's list and not extra/data_table.

## Putting it online
Stet's pages are experimental, and `stet doc KNOWN.pages` lists their known bugs.

Reload every open screen after an upgrade. One from an earlier release has no alert for a missed extra way out, and its marks are refused.

On data from a release that had no warnings, every past trip that was never marked or cancelled gets one, until someone settles it. Such a release can't open the data again once a trip has been accounted for, so back it up first. Nor can a release from before extra ways out open the data once this one has saved a trip.

For a hosting service, run `stet release --verify --target x86_64-linux-gnu` and then `stet deploy docker`, which adds a Dockerfile and out/backup. Ship everything in out/, and give it these settings. `stet doc DEPLOY BACKUPS` has the rest.
- HOST=0.0.0.0 serves other machines, and PORT is 8080 by default. HOSTS lists the names that people call it by, separated by commas, such as notes.example.com or a router's nas.lan or nas.fritz.box. The server refuses any other, apart from an address or a local name such as localhost.
- STET_BEHIND_PROXY=https says that a proxy in front of it handles TLS. With no proxy, as on a local network, set it to `none`. Passwords and cookies then travel unencrypted.
- DATA is the folder that it saves in, which has to be on a disk that lasts. After the first start, set DATA_THERE=1, so that it won't start empty if that disk is missing. Back it up with `out/backup --from FOLDER --to NEW_FOLDER`, and never with cp.
- ADMIN_EMAIL and ADMIN_PASSWORD add a safety officer. Use an address that's yours, since its mail can reset the password. If no officer can sign in, a new address adds another.
- SMTP is the mail relay's HOST:PORT, and SMTP_LOGIN is user:password@HOST if it needs a login. MAIL_FROM is the sender's address, and SITE_URL is where a mail's links lead.
