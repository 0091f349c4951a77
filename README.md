# Turns Through the Squeeze

The timetable for a cave passage that can be used in only one direction at a time. The safety officer keeps a roster of cavers, and sets the minutes that each needs and the longest stay. Team leaders reserve a way in and a way out together, and are offered the nearest times if theirs don't fit. They mark their crews inside, and their cavers out, together or by name. For cavers who have to come out early, they reserve an extra way out, and a safety officer can reserve a late one. When the dig is held up, an officer delays the rest of the day in one step, which moves every trip that hasn't gone in. Everyone sees the day's traffic drawn as a section through the cave, who is underground, who is overdue or unaccounted for, and a logbook.

    ADMIN_EMAIL=you@example.com ADMIN_PASSWORD=a-long-password stet run --watch

Open http://127.0.0.1:8081 and sign in with those, as the first safety officer. Check the limits and add cavers under Safety, and then invite the team leaders under People. Until mail is set up, the server prints each invitation's link. It needs Node 22.15 or later, and `.ci/run` runs the proofs and the tests.

An overdue crew is shown at the top of each signed-in screen. Below that is a warning for each crew that's unaccounted for: its way out has ended, and nobody marked it inside. The warning stays until the trip's leader or a safety officer cancels the trip, gives it new times, or confirms that its cavers are on the surface. Nobody is phoned or mailed, so someone has to keep watch. Any safety officer can demote or disable another. NOTES.md has the rules.

The roster refuses a name that differs from another only in case, spacing or characters that can't be seen. Look-alike letters from other alphabets stay different, so "Bo" with a Cyrillic о is accepted beside "Bo".

If a caver is marked out by mistake, that can't be undone while another trip has that caver, or has taken their crew's booked way out. So once that other crew has gone in, they can't be put back on the first crew's roll call.

## What's proved

For every mutation, including any that's added later:

- No two reserved crossings overlap in opposite directions, extra ways out included. Each lasts for the minutes of everyone in it, as they're saved with the trip.
- No caver is timetabled to pass one from another crew, or to be on two trips at once. A caver's time on a trip ends with its booked way out, or with their own mark out if that's sooner.
- Whenever a trip, the limits or the roster change, the trips concerned that can still go in have the officer's current minutes for each caver, and the current longest stay.
- A crew goes in with the cavers and times that were booked. By the officer's figures at that moment, each crossing has its full time, and the way out ends within the longest stay.
- Once a crew has gone in, its cavers and its times never change, even if it's marked out and that's undone. It can't be cancelled.
- An extra way out is only reserved for cavers who are inside, in the crew's order and with the minutes that they went in with. It starts within the next 24 hours, and not before the way in has ended. Only a safety officer reserves one that ends after the booked way out starts.
- An extra way out is only reserved or taken back if it overlaps no other way out of its crew, and meets or passes no other crew. It's never moved, shortened or removed, and is only freed if all of its cavers were marked out before it began.
- No trip is deleted. Each begins as booked, is only out after it has been inside, and stays cancelled once it's cancelled.
- A trip is only inside while one of its cavers is.
- No caver is marked inside with two crews at once, or taken off the roster while they're inside or their mark out can be undone.
- From the minute that a crew's booked way out ends until all of it is marked out, only a safety officer sends another crew in.
- Once a crew's way in has ended, only a safety officer first marks it inside if a crossing from that minute would overlap a way out, booked or extra, that another trip holds.
- A trip that's unaccounted for changes only by being cancelled, given a way in that hasn't passed, or accounted for.
- A trip is only accounted for if it's still booked and its way out has ended. It keeps its cavers and its times, and never changes again.
- A crew is first marked inside at most 15 minutes early, never so early that it would outlast the stay, and before its way out begins. A caver's mark out can't be undone after a day. A mark has the time at which it was made.
- No trip is given a way in that has passed. Once its way in has passed, its times only change with a new way in, or by an officer putting off a way out that hasn't passed, for the same cavers.
- Only a trip's leader or a safety officer changes it, and only an officer changes the limits or the roster.
- The logbook is only added to, and each entry has the person who made the change, and its time.

And of the functions that the mutations use:

- A crew from the roster is refused a plan only if it can't get in and then out within the stay. The test for clashes refuses a trip only if it does clash, so a crew may follow right behind another's last caver.
- The server's list of the crews inside has every crew that's marked inside, and no other. A crew's part of the roll call is just its cavers who haven't been marked out.
- What the server sends for the alerts has every trip whose way out has ended and that's still booked or inside, however long ago that was. Showing them on each screen is only tested.
- Marking out by name marks those cavers and no others, and an undo leaves everyone else's mark as it was. Passing on the names that were ticked is only tested.
- A delay that's accepted moves each booked trip's crossings from its time until midnight by its minutes, and the way out of each whose way in moves. Those trips keep their cavers, their lengths and their leaders, and no other trip changes. Each goes from the old times to the new on the list that was confirmed, and none moves that wasn't on it. That a refused one saves nothing is left to Stet's store, and showing the list is only tested.
- The test for a late mark refuses it only if the way in has ended and the crew would meet another coming out.

### Where the proofs stop

- They take on trust Stet's store, its sign-in and the server's clock. New limits skip a trip whose way out has begun, so one can miss them while the clock is fast. It then shows its old minutes, but can't go in on them.
- They're about the timetable and the marks, and not about where people are. A crew that's early or late crosses outside its slot, and one that nobody marks inside is only missed once its way out has ended. A late mark reserves no way in, so an extra way out can be reserved while that crew is still crossing.
- They're about changes. The ones on clashes and on being inside twice say that a new dig has neither, and that no change brings one in. An earlier release's trips may have cavers who pass each other, and those trips can't go in.
- They don't say that a valid request is saved, or, apart from a delay, that it's saved as it was asked for.

## What's checked as it runs, and tested

- Every saved plan has a way out that follows its way in, within the longest stay that's saved with it.
- Every change to a trip adds an entry about that trip to the logbook.
- Only an officer sets someone else's name.
- No caver is added with another's name, or renamed to it. Which names count as the same is only tested.
- A server won't start on another release's rows if two trips meet head on or need the same caver, or a caver is inside twice. Those checks are tested on changes, and not at a start.

## What's only tested

- That the server accepts, saves and logs just what it should. src/model.tests compares it with a plain model over generated mornings, and scenes try races, crashes and a clock that's put back.
- That a crew waits for one that comes out first.
- That an undo takes back each freed extra way out that still fits, and who has missed one.
- That a delay is only refused when it has to be, that the refusal names the trips, and that the logbook has each trip's old and new times.
- Who may read what, and who may delay the day, invite people and give roles. Tests that find each route by themselves look for a reply that tells a visitor about the dig, or tells an email address to anyone but an officer.
- The offer of nearest times (against trying every minute), the offer of a later extra way out, and the wording of the logbook's entries.
- All that the page shows, including the question before a late mark. Its tests look for the alerts at a list of addresses that has every screen, as each role and as a visitor. They also read back the figures, measure the drawing, and set the server's clock apart from the device's.

## The code

Start with share/passage.stet, share/trips.stet and share/clashes.stet, which are the rules of the squeeze. src/state.stet has what's saved and what every change has to keep, src/rules.stet and src/extra_rules.stet spell those rules out, and src/access.stet says who may manage a trip. The screens are in site/src/. No table is private, since everyone who has an account may read them all. Email addresses stay with the accounts, and only officers see them.

The drawing is plain markup, since Stet has no part for charts. It doesn't use extra/zoomable, which would scale its labels too: the whole day fits a phone, and the running order has the exact times. A very short crossing is drawn wider than its time, so on a narrow screen the two directions are set a little apart. Cavers are chosen for a mark or an extra way out by checkboxes, and not by the combobox, so that everyone in the crew is in view. Trips, crossings, accounts and a delay's moves are short lists with nothing to sort, so they use the look's list and not extra/data_table.

## Putting it online
Stet's pages are experimental, and `stet doc KNOWN.pages` lists their known bugs.

On data from a release that had no warnings, every past trip that was never marked or cancelled gets one, until someone settles it. Such a release can't open the data again once a trip has been accounted for, so back it up first. Nor can a release from before extra ways out open the data once this one has saved a trip.

For a hosting service, run `stet release --verify --target x86_64-linux-gnu` and then `stet deploy docker`, which adds a Dockerfile and out/backup. Ship everything in out/, and give it these settings. `stet doc DEPLOY BACKUPS` has the rest.
- HOST=0.0.0.0 serves other machines, and PORT is 8080 by default. HOSTS lists the names that people call it by, separated by commas, such as notes.example.com or a router's nas.lan or nas.fritz.box. The server refuses any other, apart from an address or a local name such as localhost.
- STET_BEHIND_PROXY=https says that a proxy in front of it handles TLS. With no proxy, as on a local network, set it to `none`. Passwords and cookies then travel unencrypted.
- DATA is the folder that it saves in, which has to be on a disk that lasts. After the first start, set DATA_THERE=1, so that it won't start empty if that disk is missing. Back it up with `out/backup --from FOLDER --to NEW_FOLDER`, and never with cp.
- ADMIN_EMAIL and ADMIN_PASSWORD add a safety officer. Use an address that's yours, since its mail can reset the password. If no officer can sign in, a new address adds another.
- SMTP is the mail relay's HOST:PORT, and SMTP_LOGIN is user:password@HOST if it needs a login. MAIL_FROM is the sender's address, and SITE_URL is where a mail's links lead.
