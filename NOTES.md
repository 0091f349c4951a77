# Notes

## Rules that must always hold

### Who may see and do what

- A visitor learns nothing about the dig, at any address. People join only by a safety officer's invitation.
- A **crew member** sees the timetable, the roster, the limits and the logbook, and changes none of them.
- A **team leader** also reserves trips, and changes, cancels, marks, accounts for and reserves extra ways out for their own.
- A **safety officer** may do that for any trip. Only they reserve an extra way out that ends after the booked one starts, delay the day, set the limits, keep the roster, invite people, give roles and see email addresses.

### The passage

- A crew going in and a crew coming out never have the squeeze at the same time. That includes extra ways out.
- A crew may follow right behind another's last caver, so both may be in the squeeze together. None of its cavers ever passes one of that crew, so its first has to start after that last one, and be through after them.
- A crossing blocks the squeeze for the minutes of everyone in the crew, added up.
- Every way in has a way out. From the first person going in to the last person coming out is never longer than the allowed stay. Only a safety officer's extra way out may run past it.
- While a caver is marked inside, nobody can take, move, shorten or delete any way out that's held for them, booked or extra. That includes their own leader and the safety officer.
- An extra way out is only freed if all of its cavers are marked out before it begins. It never overlaps another way out of its own crew.
- Nobody is booked on two trips at once, or marked inside with two crews at once.
- Nobody reserves a time that has passed.
- A trip that can still go in is timed by today's limits and roster, and its crew goes in as it was booked.

### Marks

- The roll call has each caver from their mark inside until their own mark out, once. A trip is out just when its last caver is.
- Once a crew has gone in, its cavers, its times, its minutes and its longest stay never change, even after it's marked out.
- Nobody marks a crew on a question that showed another name, other cavers or other times. An open question follows the clock and the timetable, and closes if its mark can no longer be made. If one of those three changes while it's open, the first answer is stopped, and the person can accept the new question.
- Once a trip's way in has ended, no team leader marks it inside if a crossing of the whole crew, starting now, would meet another trip's way out, booked or extra. A safety officer may, since the crew may have gone in on time. The question names each crew that would be met.
- A crew is *overdue* from the minute that its booked way out ends, so from 15:19 for 15:00–15:19, whatever extra ways out it has. Until it's marked out, the timetable says to keep the squeeze clear, and no team leader marks a crew inside.
- A caver has *missed* an extra way out from the minute that it ends, until they're marked out or are given another once the missed one has begun. For that long, the roll call and an alert say so, the timetable says to keep the squeeze clear, and no team leader marks a crew inside.
- Once a trip's way out has ended, every signed-in screen shows it until someone has marked it out, cancelled it, moved it or accounted for it. If it was never marked inside, it's *unaccounted for*.
- Only a trip that's unaccounted for can be *accounted for*, by confirming that all of its cavers are on the surface. It stays on its day with both crossings, and can't be changed, cancelled or marked again.

### Delays and the record

- A delay leaves alone a crew that's inside, and any trip from the minute after its way in starts, so from 12:01 for 12:00. Such a trip keeps its way out and the time of its warning, and the form says so.
- A delay moves every trip just as its form listed it, or moves none and shows the new list. Each trip that it moves is in the logbook, with its old and new times.
- No trip is ever deleted, and a cancelled trip stays cancelled.
- Every change to a trip is in the logbook, with the cavers' names for a reservation, a mark or an undo, and nothing in the logbook is ever changed or removed.

## Other rules that a user would notice

### Times and limits

- An open screen keeps South African time (UTC+2), whatever the device's zone, and sets its clock by the server's every half minute.
- A way out that's earlier on the clock than its way in is on the next day.
- A new dig starts with a usual pace of 5 minutes and a longest stay of 6 hours, and any caver may be given their own pace. A pace is 1 to 120 minutes, and the longest stay is 10 minutes to 24 hours.
- New limits, or a caver's new minutes, lengthen or shorten the crossings of trips that can still go in, and move none of their starts. If any of those would no longer fit, the change is refused until that trip has been changed or cancelled.
- If the server's clock is put back, a trip that seemed to be over may have missed new limits. It can't go in until it has been timed again, which saving it does, and so does any change to the limits or the roster.

### Names and the roster

- A crew's or a caver's name may have 60 characters, an account's 100, and a task 200. A new or changed one is refused if it has any of U+202A–U+202E or U+2066–U+2069, which turn the text after them around.
- A name is also refused if it has only spaces, U+2800, control characters and those that Unicode calls default-ignorable. Any other character counts as seen, even if some font draws it blank.
- A caver can't be added with another's name, or renamed to it. Case doesn't count, and nor do characters that can't be seen, extra spaces or the kind of space. Look-alike letters from other alphabets are different, so "Bo" with a Cyrillic о is accepted beside "Bo".
- A name or a task that only an earlier release would accept, a namesake included, can be kept while something else is changed, and such a caver can still be put in a crew. The alerts, the timetable, the questions before a mark and the logbook leave out the nine characters that turn text. Elsewhere, as in a refusal, they may still do so.
- Someone who is taken off the roster and added again counts as a different caver. Nobody is taken off while they're on a trip that can still go in.

### Trips

- When times don't fit, the form offers the nearest that do, up to 12 hours away and at least 5 minutes from now. It prefers moving the whole trip to changing its length.
- A trip can be changed or cancelled until it's marked inside. A change by hand needs a way in that hasn't passed. A cancelled trip leaves the timetable.
- A trip's form says if a chosen caver is overdue, and still accepts them.
- Someone who is no longer a team leader can't manage the trips that they reserved. The safety officer can.
- An earlier release may have reserved two trips whose cavers would pass each other. Neither can be marked inside until one has been changed or cancelled.

### Marking

- A crew can't be marked inside early if that would outlast the longest stay, or if another crew comes out first.
- Cavers are marked out by name, and each is free for another trip from that minute. The booked way out keeps its full length until the last is out, which frees any crossing that hadn't begun.
- Each caver's day for an undo runs from their own mark out. Once a trip is out, one button undoes its last mark, for all the cavers in it.
- On a screen that has been left open, an undo is stopped once if a mark that it would undo has changed, and cancelling a trip is stopped once by any change to it.

### Extra ways out

- An extra way out starts from this minute up to 23 h 59 min later, and not before the crew's way in has ended. Its cavers go in the crew's order. A caver may have several, and their later trips stand in its way only by their crossings.
- An extra way out keeps its full length and its names while any of its cavers is inside. It puts its trip on the day that it happens.
- When an extra way out doesn't fit, the form offers the first later start that this person could reserve, at least 5 minutes from now.
- An undo takes back each of that caver's freed extra ways out that clashes with nothing, even one whose time has passed. Otherwise it goes ahead without it, and the logbook says so. That one may come back with a later undo, but never by itself.

### Delays

- A *delay* is of 1 to 240 minutes, from a time that hasn't passed, this minute included. Of the trips that are yet to go in, it moves the crossings that start from then until midnight, and the way out of each trip whose way in moves. With nothing to move, it saves nothing.
- A delay is refused if a trip would clash with another, outlast the longest stay, go in after the year 9999, or be moved without today's limits and roster. The form names each such trip, and each that's in its way. The form starts at the day's next crossing.
- The logbook words an officer's change by hand as a delay too, if it does just what a delay could have done to that trip.

### What the screens show

- The alerts come in this order: overdue crews, missed extra ways out, and then crews that are unaccounted for, with the latest first. An overdue alert gives the times of each later extra way out that's for someone still inside.
- The list of trips shows who is already out of a crew that's inside. The running order counts, for a booked way out, those who weren't marked out before it began. The drawing names an extra way out's crew.
- In the drawing, a crossing is never narrower than about 10 pixels, so short ones may seem to overlap. The running order has the exact times.
- A row in a list wraps, so the running order and a trip's extra ways out can be read to their ends at any width. Only the drawing shortens a long name.
