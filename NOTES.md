# Notes

## Rules that must always hold
1. A teacher is never required at two mats at once, and is there for each session's opening, its
   close and every assessed portion.
2. A teacher never has more students at once than their limit, including the one they're observing.
3. No mat, student or client is booked twice at once.
4. A covered student never gets a session that an uncovered one could take. Otherwise, the eligible
   student with the greatest remaining need per day before graduation gets it.
5. Only minutes that the session's teacher has signed off count, and each counts toward one
   requirement. A student who leaves keeps them all.
6. A confirmed booking keeps its id, time, mat, client and portions. Its teacher or student changes
   only by that person's absence, and only before it starts.
7. Nobody sees a session but its client, its student, its teacher and the admin.
8. A student's *pending* minutes are those of their sessions that are neither canceled nor signed off.
   They never make the school refuse a client, and never lower anyone's remaining hours or need.
9. A suspended member can't act as a member, and is the client of no booked session that hasn't
   started.
10. Nobody is the teacher or student of a booked session that overlaps their absence, unless it had
    started when the absence was recorded.
11. An absence cancels a session only with `or_cancel`, and only if nobody could stand in when its
    turn came.
12. Someone's progress is given only to them and the admin, and while they're a student, to whoever is
    a teacher at that moment. All of these are shown the same signed-off and remaining minutes.
13. No admin can suspend an admin whom they don't outrank, including themselves, or lift their
    suspension, or set their password. Each outranks those who were added earlier, except that the
    admins from before there were ranks are equals.
14. A client is refused for too many bookings just when 100 of theirs that haven't started are booked,
    or were canceled by them, or were canceled before the service recorded who cancels. What an absence
    or a suspension cancels isn't canceled by the client, even if they're the admin who recorded it.

## Other rules
These are the ones that neither SPEC.md nor README.md gives.

### Booking
- A student is eligible if they're available and free for the whole session, absent for none of it,
  it ends by their graduation, and they have minutes remaining in one of its techniques.
- A student's need is what remains in the techniques of the treatment that's being booked, and not in
  the whole course. Their days run from the moment of booking to their graduation, in days of 24
  hours, rounded up.
- A needier student wins even if another could start sooner. Between equal needs, the earlier start
  wins, then the student with fewer pending minutes in the treatment's techniques, and then the one who
  joined first. The teacher is the first free one to have joined, and the mat is the first free one by
  name.
- Any teacher can supervise any technique, but has to be available for the whole session.
- Sessions and observations may be back to back. No time is left for walking or changing a mat.
- A session may start on any whole minute that's still ahead, however far. The school opens dates by
  giving availability.
- `latest_start` is at most 12 hours after `earliest_start`, and 30 minutes after it if it's left out.
- Any member may book as a client, but is never that session's student or teacher.
- A booking may hint at other people's sessions, but never names another client. It tells a client
  that a time is taken, and one who books and cancels can work out which students, teachers and mats
  are busy, and which student ranks first.

### Canceling and signing off
- A session's client, student or teacher may cancel it until it starts, and the admin until it's signed
  off. It stays in their lists as canceled.
- Nobody is sent a message when a session is canceled or handed over.
- A teacher may sign off fewer minutes than a portion had, or 0 for a client who didn't come.

### Progress
- Every student has the same requirements, and a change to one applies to all of them at once. Minutes
  past a requirement count toward no other. Hours are shown to two places.
- A member who isn't a student, but has at least one signed-off minute, is a *former student*, even if
  they're now a teacher. Their progress goes by today's requirements.
- A teacher who keeps asking for a student's progress can tell from its minutes when practice is booked,
  canceled, handed over, ended or signed off, and how much in each technique. They never name a client.

### Changes to the school
- A change to a treatment only affects later bookings.
- A change to the school has to leave room for the whole of a session that's under way, including the
  minutes that have passed.
- Accounts and techniques are never removed. To retire a technique, require 0 minutes of it.
- A treatment has at most 20 portions and 8 hours, and a person at most 500 periods of availability.
- A technique's, a treatment's or a mat's name has 1 to 60 lower-case letters, digits or hyphens.

### Absences
- An absence lasts at most 31 days, and may have begun but not ended when it's recorded. A person has
  at most 100 that haven't ended.
- Absences may overlap, and one that only touches a session doesn't count against it. Absences and
  availability never change each other.
- An absence affects each booked session that overlaps it, hasn't started, and has that person as its
  teacher or student. They're settled earliest first, each seeing what became of those before it.
- A stand-in is chosen by the rules for booking, with the session's start, mat and other people fixed,
  and the portions and observations that it was booked with. A teacher is found even if the session's
  student no longer needs it.
- The message of a 409 `no_stand_in` gives the first start that has none, in UTC. With `or_cancel`,
  such a session is canceled with its people as they were.
- A session that's handed over is the stand-in's in every way, and the person replaced is an outsider
  to it.
- An absence that has ended can be deleted until that person records another, which discards it.
  Absences with the same start are listed in the order that they were recorded.

### Accounts
- A member's name isn't empty, and has no slash, no invisible character and no space at either end.
  It's taken if it differs from another only in case. One of over 254 bytes of UTF-8, which is 84 Thai
  characters, gets 400 `bad_name` with that limit in the message.
- A suspended member's logins get 403. Lifting the suspension restores no token or booking. Suspending
  and lifting may each be repeated.
- Suspending a current student or teacher gets 409, even if they're an admin whom the caller outranks.
- A new password doesn't lift a suspension.
- Suspending, lifting or setting the password of an unknown member gets 404.
- "The admin" means any admin. The `role` in the reply to a login is an admin's rank, and 0 for anyone
  else.
