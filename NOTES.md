# Notes

## Open questions about the spec
- **Do booked sessions count at all?** Remaining hours and the ranking use only signed-off minutes.
  Taken alone, that gives the neediest student every booking until a teacher signs one off, far past
  what they need, while their classmates get none. So a student isn't *eligible* while their upcoming
  sessions already cover all that they need of the treatment's techniques.
- **Need for what?** A student's need is what remains in the techniques of the treatment that's being
  booked, and not in the whole course.
- **Days counted from when?** From the moment of booking to the student's graduation, in days of 24
  hours, rounded up.
- **The neediest student, or the earliest start?** The neediest student who can start anywhere in the
  client's window gets the session, even if another could start sooner.

## Rules that must always hold
1. A teacher is never required at two mats at once, and is there for each session's opening, its
   close and every assessed portion.
2. A teacher never has more students at once than their limit.
3. No mat, student or client is booked twice at once.
4. Among eligible students, the one with the greatest remaining need per day before graduation gets
   the session.
5. Only minutes that the session's teacher has signed off count, and each counts toward one
   requirement.
6. A booking that was confirmed keeps its time, mat, student and teacher unless someone cancels it.
7. Nobody sees a session but its client, its student, its teacher and the admin.
