# Turns Through the Squeeze

This web app is the timetable for a cave dig that lies beyond a squeeze, a passage so tight that people can't pass each other. A safety officer says how many minutes each caver needs to get through, and how long anyone may stay underground. Team leaders then reserve a way in and a way out for their crews, and the app refuses times at which two crews would meet.

Everyone who signs in sees the day's traffic, who is underground and who is overdue. The app phones and mails nobody about that, so someone has to keep watch.

## Try it

You need Stet, and Node 22.15 or later. Start the app from this folder:

    ADMIN_EMAIL=you@example.com ADMIN_PASSWORD=a-long-password stet run --watch

The steps below are for when the clock at the top of the screen says 11:00. It shows South African time, so move all of the times by however much it differs.

1. Open http://127.0.0.1:8081, and sign in with that email address and password. You're the first safety officer, who can also do all that a team leader does.
2. Go to **Safety**. Type Ann as the name and press **Add caver**, and do the same for Bo and Cy. Each needs the usual 5 minutes.
3. Go to **Timetable**, and press **Reserve a trip**. Name the crew Survey and choose Ann and Bo. Start the way in at 11:10 and the way out at 12:10, and press **Reserve both ways**. The timetable now has Survey going in at 11:10–11:20 and coming out at 12:10–12:20.
4. Try to reserve a second trip, named Scan, for Cy. Start its way in at 12:15 and its way out at 13:00. The form refuses it with "The way in, 12:15–12:20, would meet Survey coming out at 12:10–12:20." Press **Use those times** to take the nearest that fit, and then **Reserve both ways**.
5. Beside Survey, press **Mark inside** and then **They're inside**. The button is there from 15 minutes before the way in. The timetable now counts Ann and Bo as inside, and nobody can take their way out.
6. Press **Mark out** and then **Everyone is out**. Nobody is inside now, and the **Logbook** has each of these changes.

To let others in, invite them under **People**. Until mail is set up, the server prints each invitation's link. Any safety officer can demote or disable another.

On a real day, a leader can also mark cavers out one at a time, and reserve an *extra way out* for some who have to leave early. An officer can *delay* the rest of the day in one step. A crew that was never marked inside is *unaccounted for* once its way out has ended, and every screen warns of it until someone settles it. NOTES.md has the rules for all of these.

## What's proved

Stet proves the following of every change that the server saves, including any kind that's added later. The first four are SPEC.md's promises.

1. **Opposite crossings never overlap.** That includes extra ways out.
2. **A larger crew always blocks the passage for its full time.** A crossing lasts for the minutes of everyone in it, as the officer had set them when the crew went in. A trip that can still go in is timed again whenever they change.
3. **Every entry has an exit within the allowed stay.** No trip is reserved or marked inside unless its way out ends within the officer's longest stay. Only an officer's extra way out may be later.
4. **Nobody can take or delete the exit of a crew marked inside.** Its cavers and its times never change again, and it can't be cancelled. An extra way out is only freed if all of its cavers were marked out before it began.

These are proved in the same way:

- No caver is timetabled to pass one from another crew, is booked on two trips at once, or is marked inside with two crews at once. They count as free once they're marked out or their booked way out ends, even if they have a later extra one.
- Nobody reserves a time that has passed. Once a way in has started, the trip's crossings only move if it's given a new way in.
- A crew goes in as it was booked, at most 15 minutes early and before its way out begins. It only counts as inside while one of its cavers does.
- Only an officer sends a crew in while another is overdue, while a caver has missed an extra way out, or if it has missed its way in and would meet a crew coming out. Undoing a mark out doesn't count as sending a crew in, here or in the line above.
- Each mark has its true time, and a mark out can't be undone after a day. A caver stays on the roster until then.
- An extra way out is for cavers who are inside, starts within 24 hours, and is never moved or shortened.
- A trip that's unaccounted for can only be cancelled, given a new way in, or confirmed to be on the surface.
- Only a trip's leader or an officer changes it, and only an officer changes the limits or the roster.
- No trip is deleted, and a cancelled one stays cancelled. The logbook is only added to, and each entry says who made the change and when.

The next few are proved of single steps in the server. Passing a form's entries to those steps, and showing their answers, is only tested.

- The checks for a clash, for a trip's length and for a late mark refuse only what they have to, so one crew may follow right behind another.
- A delay moves just the trips on the list that was confirmed, to the times on it, and never one whose way in has started.
- A crew is only marked inside with the cavers and times that were sent with the confirmation. Marking out by name, or undoing it, changes no other caver's mark.
- The server sends the alerts every trip that's inside or unaccounted for, however old it is, and a crew's roll call has just those who haven't been marked out.

The proofs go by the timetable and the marks, and not by where people really are. They don't say that a valid request is saved. They trust the server's clock and Stet's sign-in and store, and they don't cover what an earlier release saved.

## What's only tested

Run `.ci/run` for the proofs and the tests, which take ten minutes or more.

Some rules aren't proved, but are checked on every change. A trip's way out has to follow its way in, within the longest stay that's saved with it, and the third promise rests on that. Each change to a trip has to be in the logbook, and only an officer may set someone else's name. A new name has to be readable, and a caver's has to differ from the others. A server also won't start on another release's data if two trips meet head on or need the same caver, though that check is only tested on changes.

The tests alone cover the rest:

- They compare what the server accepts, saves and logs with a plain model, over generated mornings. They also try races, crashes, a clock that's put back, and an earlier release's data.
- They check who may read what, and who may delay the day, invite people and give roles.
- They check the times that a form offers, that a crew waits for one that comes out first, and which extra ways out an undo takes back.
- They read back what each screen shows, including the alerts, the drawing, the logbook's wording and the steps under "Try it".

## Known problems

- **A caver who is hurt underground can't be given more minutes.** An extra way out uses the minutes that they went in with, so another crew can be booked in while they're still crossing.
- **A crew that's unaccounted for stops nobody.** It raises a warning, but isn't on the roll call and can't be given an extra way out. Another crew can go in, even with one of its cavers.
- **A crew that goes in unmarked isn't protected.** Its trip can be cancelled, changed or shortened by new limits, and its way out then given to another crew.
- **A late crew crosses outside its slot.** Its mark reserves no new way in, so the timetable may call the squeeze free. A leader's mark is only checked for oncoming crews once the way in has ended, and an undo isn't checked for them at all.
- **A mistaken mark out can't always be undone.** Even an officer is refused while another trip has that caver, or has taken their crew's way out.
- **An overdue crew leaves the day's list and drawing at midnight.** Its alert and the roll call stay, so follow the alert's link to mark it out.
- **A sign-in ends after 30 days, with no warning.** The screen at the entrance then shows no alerts until someone signs in again.
- **A disabled officer's invitations still work,** even one for another officer. Look under People for anyone who is still "Invited", and withdraw those that you don't want.
- **Offline, the form for a trip keeps its old verdict.** It may say "This fits" of times that don't, though the server still refuses them.
- **Sorting the roster by "Time through" gives the wrong order.** Everyone on the usual time comes last, both ways.

## The code

Start with share/passage.stet, share/trips.stet and share/clashes.stet, which are the rules of the squeeze. src/state.stet has what's saved, and src/rules/ has what every change has to keep. The screens are in site/src/, and AGENTS.md says how to work on all of it.

The page leaves out a few of Stet's parts. The drawing is plain markup, since there's no part for charts and extra/zoomable would scale its labels too. Cavers are ticked for a mark with checkboxes instead of the combobox, so that the whole crew is in view. A mark's question doesn't use `dialog.confirm`, whose words can't change while it's open. Short lists with nothing to sort use the look's list instead of extra/data_table.

## Putting it online

Stet's pages are experimental. Reload every open screen after an upgrade. One from an earlier release has no alert for a missed extra way out, and its marks are refused.

On data from a release that had no warnings, every past trip that was never marked or cancelled gets one, until someone settles it. Such a release can't open the data again once a trip has been accounted for, so back it up first. Nor can a release from before extra ways out open the data once this one has saved a trip.

For a hosting service, run `stet release --verify --target x86_64-linux-gnu` and then `stet deploy docker`, which adds a Dockerfile and out/backup. Ship everything in out/, and give it these settings. `stet doc DEPLOY BACKUPS` has the rest.
- HOST=0.0.0.0 serves other machines, and PORT is 8080 by default. HOSTS lists the names that people call it by, separated by commas, such as notes.example.com or a router's nas.lan or nas.fritz.box. The server refuses any other, apart from an address or a local name such as localhost.
- STET_BEHIND_PROXY=https says that a proxy in front of it handles TLS. With no proxy, as on a local network, set it to `none`. Passwords and cookies then travel unencrypted.
- DATA is the folder that it saves in, which has to be on a disk that lasts. After the first start, set DATA_THERE=1, so that it won't start empty if that disk is missing. Back it up with `out/backup --from FOLDER --to NEW_FOLDER`, and never with cp.
- ADMIN_EMAIL and ADMIN_PASSWORD add a safety officer. Use an address that's yours, since its mail can reset the password. If no officer can sign in, a new address adds another.
- SMTP is the mail relay's HOST:PORT, and SMTP_LOGIN is user:password@HOST if it needs a login. MAIL_FROM is the sender's address, and SITE_URL is where a mail's links lead.
