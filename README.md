# Turns Through the Squeeze

The timetable for a cave passage that can be used in only one direction at a time. The safety officer keeps a roster of cavers, and sets the minutes that each needs and the longest stay. Team leaders reserve a way in and a way out together, and are offered the nearest times if theirs don't fit. They mark their crews inside and out. Everyone sees the day's traffic drawn as a section through the cave, who is underground, who is overdue, and a logbook.

    ADMIN_EMAIL=you@example.com ADMIN_PASSWORD=a-long-password stet run --watch

Open http://127.0.0.1:8081 and sign in with those, as the first safety officer. Check the limits and add cavers under Safety, and then invite the team leaders under People. Until mail is set up, the server prints each invitation's link. It needs Node 22.15 or later, and `.ci/run` runs the proofs and the tests.

An overdue crew is shown on every open screen, but nobody is phoned or mailed, so someone has to keep watch. Any safety officer can demote or disable another. NOTES.md has the rules, and the open questions about them.

## What's proved

For every mutation, including any that's added later, and taking Stet's store on trust:

- No two reserved crossings overlap in opposite directions. Each lasts for the minutes of everyone in its crew, as they're saved with the trip.
- No crew is timetabled to pass another, and no caver is timetabled on two trips at once.
- A crew that's marked inside keeps its cavers and its times, and can't be cancelled or deleted. It can only be marked out.
- No trip is given a way in that has passed. Turning the clock into the dig's time is only tested.

It's also proved that the test for clashes refuses a trip only if it does clash, so a crew may follow another. That the trip is then saved is only tested.

## What's checked on every change, and tested

- Every way in has a way out within the longest stay.
- A trip that can still go in has the current minutes for each caver, and the current longest stay.
- Only a trip's leader or a safety officer changes it, and only an officer changes the limits or the roster.
- The logbook is only added to.

## What's only tested

Who may read what, when a crew may be marked inside, the offer of nearest times (against trying every minute), the logbook's entries, and all that the page shows. Its tests read back the figures and measure the drawing.

## The code

Start with share/passage.stet, share/trips.stet and share/clashes.stet, which are the rules of the squeeze. src/state.stet has what's saved and what every change has to keep, and src/access.stet says who may manage a trip. The screens are in site/src/. No table is private, since everyone who has an account may read them all. Email addresses stay with the accounts, and only officers see them.

The drawing is plain markup, since Stet has no part for charts. It doesn't use extra/zoomable, which would scale its labels too: the whole day fits a phone, and the running order has the exact times. Trips, crossings and accounts are short lists with nothing to sort, so they use the look's list and not extra/data_table.

## Putting it online
Stet's pages are experimental, and `stet doc KNOWN.pages` lists their known bugs.

For a hosting service, run `stet release --verify --target x86_64-linux-gnu` and then `stet deploy docker`, which adds a Dockerfile and out/backup. Ship everything in out/, and give it these settings. `stet doc DEPLOY BACKUPS` has the rest.
- HOST=0.0.0.0 serves other machines, and PORT is 8080 by default. HOSTS lists the names that people call it by, separated by commas, such as notes.example.com or a router's nas.lan or nas.fritz.box. The server refuses any other, apart from an address or a local name such as localhost.
- STET_BEHIND_PROXY=https says that a proxy in front of it handles TLS. With no proxy, as on a local network, set it to `none`. Passwords and cookies then travel unencrypted.
- DATA is the folder that it saves in, which has to be on a disk that lasts. After the first start, set DATA_THERE=1, so that it won't start empty if that disk is missing. Back it up with `out/backup --from FOLDER --to NEW_FOLDER`, and never with cp.
- ADMIN_EMAIL and ADMIN_PASSWORD add a safety officer. Use an address that's yours, since its mail can reset the password. If no officer can sign in, a new address adds another.
- SMTP is the mail relay's HOST:PORT, and SMTP_LOGIN is user:password@HOST if it needs a login. MAIL_FROM is the sender's address, and SITE_URL is where a mail's links lead.
