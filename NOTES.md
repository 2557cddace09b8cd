# Notes

## Open questions about the spec
None.

## Rules that must always hold
1. A teacher is never required at two mats at once, and is there for each session's opening, its
   close and every assessed portion.
2. A teacher never has more students at once than their limit.
3. No mat, student or client is booked twice at once.
4. A covered student never gets a session that an uncovered one could take. Otherwise, the eligible
   student with the greatest remaining need per day before graduation gets it.
5. Only minutes that the session's teacher has signed off count, and each counts toward one
   requirement.
6. A confirmed booking keeps its id, time, mat, client and portions. Its teacher or student changes
   only by that person's absence, and only before it starts.
7. Nobody sees a session but its client, its student, its teacher and the admin.
8. Pending minutes never make the school refuse a client, and never lower anyone's remaining hours or
   need.
9. A suspended member can't act as a member, and is the client of no booked session that hasn't
   started.
10. Nobody is the teacher or student of a booked session that overlaps their absence, unless it had
    started when the absence was recorded.
11. An absence cancels a session only with `or_cancel`, and only if nobody could stand in when its
    turn came.
12. Only that student, a current teacher and the admin get a current student's progress.
13. A teacher is shown the same signed-off and remaining minutes as the student is.
14. No admin can suspend an admin whom they don't outrank, or lift their suspension, or set their
    password.
15. A client is refused for too many bookings only when 100 of theirs that haven't started are booked,
    or were canceled by them, or were canceled before the service recorded who cancels.
16. Only that person and the admin get a former student's progress, and leaving changes none of their
    signed-off minutes.

## Other rules
- A student's *pending* minutes are those of their sessions that are neither canceled nor signed off,
  whether ahead, under way or ended.
- A student is eligible if they're available and free for the whole session, absent for none of it,
  it ends by their graduation, and they have minutes remaining in one of its techniques.
- Such a student is *covered* if their pending minutes reach what remains in each of the treatment's
  techniques. They're then eligible only when no uncovered student can take the session anywhere in
  the client's window. Covered students are ranked among themselves in the usual way.
- A student's need is what remains in the techniques of the treatment that's being booked, and not in
  the whole course. Their days run from the moment of booking to their graduation, in days of 24
  hours, rounded up.
- The neediest eligible student who can start anywhere in the client's window gets the session, even
  if another could start sooner.
- Between equal needs, the earlier start wins, then the student with fewer pending minutes in the
  treatment's techniques, and then the one who joined first. The teacher is the first free one to have
  joined, and the mat is the first free one by name.
- A teacher has to be available for the whole session and absent for none of it, and their limit
  includes the student whom they're observing. Any teacher can supervise any technique.
- Sessions and observations may be back to back. No time is left for walking or changing a mat.
- There's no booking horizon. The school opens dates by giving availability.
- A session may start on any whole minute that's still ahead. `latest_start` is at most 12 hours after
  `earliest_start`, and 30 minutes after it if it's left out.
- Any member may book as a client, but is never that session's student or teacher, and can't be in two
  sessions at once. Nobody is both a student and a teacher.
- A booking may hint at other people's sessions, but never names another client. It tells a client
  that a time is taken, and one who books and cancels can work out which students, teachers and mats
  are busy, and which student ranks first.
- A session's client, student or teacher may cancel it until it starts, and the admin until it's signed
  off. It stays in their lists as canceled, and nobody is sent a message.
- A session is upcoming until it ends, and then awaits sign-off. A student's progress gives each
  requirement's pending minutes in those two parts, as `upcoming_minutes` and `awaiting_minutes`.
- Whoever is a teacher at the time of the request may look up any current student's progress, whatever
  their availability and absences, and whether or not they've taught that student.
- A member who isn't a student, but has at least one signed-off minute, is a *former student*, even if
  they're now a teacher. Their progress goes by today's requirements, and has no `graduates_at`.
  Everyone but them and the admin gets 404 for it, as for an unknown id. They're given no practice.
- A teacher's `upcoming_sessions` has only those that they teach or are the client of. The upcoming and
  awaiting minutes count all of the student's sessions, so they may be more than the list adds up to.
  A teacher who keeps asking can tell from them when practice is booked, canceled, handed over, ended
  or signed off, and how much in each technique. They never name a client.
- Only a session's own teacher signs it off. Once it has started, nobody can stand in for them, not
  even the admin.
- A teacher may sign off fewer minutes than a portion had, or 0 for a client who didn't come. Signing
  off again replaces the minutes, for as long as they're a teacher.
- Every student has the same requirements, and a change to one applies to all of them at once. Minutes
  past a requirement count toward no other. Remaining hours are rounded up to two places.
- A change to a treatment only affects later bookings.
- A change to a mat, a graduation, a teacher's limit or someone's availability gets 409 if it would
  undercut an upcoming session. So does removing its student, or a teacher who has sessions unsigned.
  A session that's under way counts in full, including the minutes that have passed.
- Someone who stops being a student or a teacher keeps their minutes. Someone who gets a role that
  they don't hold at that moment starts with no availability and no absences, even if they've held it
  before. A change of graduation or limit keeps both.
- An absence lasts at most 31 days, and may have begun but not ended when it's recorded. Absences may
  overlap, and one that only touches a session doesn't count against it. Absences and availability
  never change each other.
- An absence affects each booked session that overlaps it, hasn't started, and has that person as its
  teacher or student. They're settled earliest first, each seeing what became of those before it, all
  as one change. Only the absent person is replaced.
- A stand-in teacher is the first to have joined who could take the session by the rules for booking.
  A stand-in student is whoever would now win a booking with just that start, teacher and mat. Both go
  by the portions and observations that the session was booked with. A teacher is found even if the
  session's student no longer needs it.
- If a session has no stand-in, the absence gets 409 `no_stand_in`, whose message gives the first such
  start in UTC. With `or_cancel`, that session is canceled with its people as they were.
- A session that's handed over is the stand-in's in every way, and the person replaced is an outsider
  to it. Nobody is sent a message. Deleting the absence brings no session back.
- An absence that has ended isn't listed. It can be deleted until that person records another, which
  discards it. Absences with the same start are listed in the order that they were recorded.
- Suspending a member ends their tokens, refuses their logins with 403, and cancels every session that
  hasn't started in which they're the client, all as one change. Lifting it lets them log in again,
  and restores no token or booking. Either may be repeated.
- A current student or teacher can't be suspended, and a suspended member can't be given either role.
  Both get 409.
- A password that the admin sets has the same rules as one for joining. It ends that member's tokens,
  and doesn't lift a suspension.
- An admin outranks every admin who was added before them, except that those from before there were
  ranks are equals. The `role` in the reply to a login is 0 for anyone else, and an admin's rank.
- An admin may suspend, lift or set the password of an admin whom they outrank, under the rules for any
  member. Those get 409 `is_admin` for their own account or any other admin's, and 404 for an unknown
  member. In all else, admins are alike, so "the admin" means any of them.
- Accounts, techniques and sessions are never removed. To retire a technique, require 0 minutes of it.
- A treatment has at most 20 portions and 8 hours, and a person at most 500 periods of availability
  and 100 absences that haven't ended.
- A client has at most 100 bookings that haven't started, including those that they canceled. One that
  anyone else, an absence or a suspension canceled doesn't count, even if the client is the admin who
  recorded that absence. A session is shown in the same way whoever canceled it.
- A member's name has 1 to 254 bytes of UTF-8, which is 84 Thai characters. A longer one gets 400
  `bad_name`, with that limit in the message. It has no slash, no invisible character and no space at
  either end, and it's taken if it differs from another only in case.
- A technique's, a treatment's or a mat's name has 1 to 60 lower-case letters, digits or hyphens.
