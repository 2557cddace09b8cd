# Reviews

## 2027-01-07, at 9830b01

One small bug, at a size that few schools would reach. I found no wrong booking, miscounted minute,
leaked session or panic.

### What I tried
All of it was on the built server.
- 3,000 random steps in 25 small schools, against a model that I wrote from NOTES.md: bookings, ties,
  absences, cancellations, new availability and requirements, lists, progress and restarts. They agreed.
- Two-minute sessions on the real clock: canceling, suspending and falling ill once one has begun;
  signing off early, twice, with bad numbers, for a suspended client and for a student who has left.
- Odd times, the year 9999, huge numbers, Thai names and passwords, 500 periods, and others' cursors.
- Sixteen clients after one place, one idempotency key sent sixteen times at once and again after a
  kill, and a teacher's look-up straight after each of 300 removals.
- 300 students, 20 teachers, 40 mats and 12,400 sessions of 20 portions. No booking took over 0.13 s,
  and a 31-day absence took 0.8 s.
- A data file cut short. The server starts without what was cut off, and logs that.

I didn't set the clock back, so that limit in README.md is untried.

### Bug: a very busy teacher of hour-long sessions can't change their availability or limit
- **Input:** 30 mats, 40 students and one teacher with `max_students` 30, all available for 400 days.
  The treatment is 60 minutes, with 1 to open and 1 to close. Book a start every 2 minutes for 14 days,
  which is 10,080 sessions. The teacher then sends `PUT /members/:id/availability` with their one
  period made longer, or the admin sends `PUT /teachers/:id` with `max_students` 31.
- **Right answer:** 200, since neither undercuts a session. README.md's "Known limits" allows a teacher
  30 hour-long sessions at once, says that this recheck is "quick for hour-long ones", and gives the
  422 only for quarter-hour ones.
- **What it did:** both got 422 `over_cpu` after a second. The availability went through with 5,760
  sessions, and failed from 7,200. With six at once, it still went through with 21,600, in 0.5 s.

### For the owner to decide
Each of these is as README.md or NOTES.md says, and I saw each happen.
1. **One stranger can book out the school.** A new member took all 88 hours in 11 of a one-mat
   school's days, and a real client got 409. Once suspended, they joined under another name and booked
   again.
2. **Bookings far ahead take practice from the neediest student.** Sam has 600 minutes left and 30
   days, and Sue has 500 days. One client booked ten hours in Sam's last ten days, which covered him,
   so a session on the school's first day went to Sue. If that client cancels or doesn't come,
   Sam has lost those weeks.
3. **A teacher's view of progress can say that nothing is coming up.** Sam's one session is with Tia.
   Tom gets 60 `upcoming_minutes` and an empty `upcoming_sessions`, though the ticket gives him what
   the student gets. This is NOTES.md's open question. Yet by asking again, such a teacher can learn
   the minute at which the hidden session ends.
4. **A teacher who has left or been dismissed holds up their students' minutes.** While they have a
   session unsigned, the admin can't sign it off, remove them or suspend them, and they can still look
   up every student. The admin can only cancel it, which loses the minutes, or set the teacher's
   password and sign off under their name, which works. Once a teacher is removed, nobody can correct
   a sign-off of theirs.
5. **An absence can cancel a session that could have been saved.** Tia has 10:00 and 10:30. Tom is free
   all day and Ted from 10:00 to 11:00, each for one student, and Tom joined first. Tia's absence gives
   Tom the 10:00, and then finds nobody for the 10:30: it gets 409, or with `or_cancel` cancels that
   session, and no message goes to its client. Ted at 10:00 and Tom at 10:30 would have kept both.

One more isn't in either file: a name has at most 64 bytes, which is 21 Thai characters. So
`ประภัสสรา ศรีสวัสดิ์วงศ์ไพศาล` can't join, and is told only "that isn't a valid name".

## 2027-01-07, at db497da

A second review of the same code, which looked where the first didn't. I found no new bug. The one
above isn't mended, and I didn't try it again.

### What I tried
It was on the built server, except for the two that move the clock, which were scenario tests.
- The clock set back two hours, and set a year ahead and then put right. Booking went on, and
  README.md's limit is as it says: a client could cancel a session that had been given.
- A sign-off 800 days late, for a student who had become a teacher and then enrolled again.
- Data from two older releases (d9bc7ef and 70d41e4). Lists, minutes, tokens and idempotency keys
  survived the upgrade. Going back was refused, and lost nothing.
- A second server on the same data, the data through a link, and a flipped byte, which stops it from
  starting. With the folder replaced while in use, writes got 503 and nothing confirmed was lost,
  though `/healthz` still said `ok`.
- Sixteen kills and SIGTERMs around large absences and bookings. Each absence was saved whole or not
  at all, and a retry recorded it once. None of the 6,943 sessions clashed afterward.
- One idempotency key for another member, body, route or password, and after a suspension. Misspelled
  and repeated fields, other spellings of an id, and the admin as a teacher and as a client.
- Paging across restarts, and while the cursor's session was canceled or handed over.
- 1,000 students and 41 techniques, on days when the teachers were full and the mats weren't. No search
  took over 0.05 s, and neither did a booking while a stranger sent 64 refused searches at once.

### For the owner to decide
I saw each of these happen. None breaks a rule in README.md or NOTES.md.
1. **An admin's password can never be changed, and an admin can't be shut out.** Setting it gets 409,
   from that admin or from a second one, and so does suspending them. After a restart with a new
   `ADMIN_PASSWORD`, the old password and token still work, and the new password gets 401. So whoever
   learns it, or a head who has left, can see every session and set any teacher's password for good.
2. **Sessions that the school cancels use up the client's 100 bookings.** Ann books weekly for a year,
   and the student cancels all 52. She can rebook only 48, and then gets 409 `too_many_bookings` even
   for a free hour before them all. She still does when all 100 are canceled. The admin can't clear
   that, so she has to wait for their dates to pass.
3. **A teacher can take back a student's minutes at any time.** Some 800 days after signing off 60
   minutes, and after Sam had left, Tia changed them to 0. The session and his progress show no sign
   of the earlier number, and the admin can't put it back as themselves.
4. **Nobody can look up a former student's hours.** Once Sam is removed as a student, even the admin
   gets 404 for his progress. The totals only come back if he's enrolled again.
5. **A student's cancellation looks for no stand-in.** Sam canceled Bob's session while Sue
   was free for it, and no message goes to Bob. An absence would have kept the session.
6. **A stranger can find out when a student is away.** A new member booked and canceled an hour on each
   of six days. The replies named Sam, except on the two days of his absence.
7. **Two names can look the same.** `hеad`, with a Cyrillic `е`, joined beside `head`. The list of
   members has nothing else but ids and roles, so an admin could give a role to the wrong person.
8. **A student's absence is slower the more sessions they have, including outside it.** With 20 portions
   in each, 31 days of 744 sessions took 0.8 s. When that student had 7,200 ahead, one week took 7.6 s,
   and the 31 days got 422 after 23 s. README.md's times don't suggest that, but no real
   student has so many. With eight a day for 300 days, it took 1.5 s.
