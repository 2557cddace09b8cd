# Supervised Massage Practice

This is an HTTP service for a massage school whose students practice on members of the public, under a
teacher's supervision. A client asks for a treatment, and says when they could start. The service gives
the session to the student who most needs the practice, and finds a mat and a teacher. It staggers the
starts, so that no teacher has to watch two mats at once.

Teachers sign off finished work, and each student can see how many hours they have left. When a teacher
or a student is absent, their sessions go to stand-ins. SPEC.md is the school's brief, NOTES.md has the
finer rules, and AGENTS.md is a guide to the code.

## Running it

Build the server and start it. The first start adds an admin with this name and password.

```sh
stet build
ADMIN_NAME=head ADMIN_PASSWORD='a long password' tmp/main
```

It listens on 127.0.0.1:8080, and keeps its data in data/. Set `HOST`, `PORT` or `DATA` to change those.

### Booking a first session

Run this in a second terminal, with bash, curl and jq. It sets up a school in which Tia teaches and Sam
needs ten hours of foot massage. Ann then books an hour, and Sam looks at his progress.

```sh
url=http://127.0.0.1:8080 day=2040-03-01
enter() { curl -s $url/$1 --json "{\"name\": \"$2\", \"password\": \"a long password\"}"; }
id() { printf %s "$1" | jq -r .id; }
call() { curl -s -X $2 $url$3 --oauth2-bearer "$(printf %s "$1" | jq -r .token)" ${4:+--json "$4"}; echo; }
admin=$(enter login head) tia=$(enter join tia) sam=$(enter join sam) ann=$(enter join ann)

call "$admin" PUT /techniques/foot '{"required_minutes": 600}'
call "$admin" PUT /treatments/feet '{"opening_minutes": 5, "closing_minutes": 5, "portions": [
  {"technique": "foot", "minutes": 40}, {"technique": "foot", "minutes": 20, "assessed": true}]}'
call "$admin" PUT /mats/window
call "$admin" PUT /teachers/$(id "$tia") '{"max_students": 3}'
call "$admin" PUT /students/$(id "$sam") '{"graduates_at": "2040-06-01T00:00:00+07:00"}'
for who in "$tia" "$sam"; do
  call "$who" PUT /members/$(id "$who")/availability \
    "{\"periods\": [{\"start\": \"${day}T09:00:00Z\", \"end\": \"${day}T17:00:00Z\"}]}"
done

call "$ann" POST /sessions "{\"treatment\": \"feet\", \"earliest_start\": \"${day}T10:00:00Z\"}" |
  jq -c '{status, start, "end"}, {student: .student.name, teacher: .teacher.name, mat}, .observations[]'
call "$sam" GET /students/$(id "$sam")/progress |
  jq -c '.requirements[] | {technique, remaining_minutes, upcoming_minutes}'
```

Each `PUT` prints what it saved, and the last two calls print this:

```json
{"status":"booked","start":"2040-03-01T10:00:00.000Z","end":"2040-03-01T11:00:00.000Z"}
{"student":"sam","teacher":"tia","mat":"window"}
{"start":"2040-03-01T10:00:00.000Z","end":"2040-03-01T10:05:00.000Z"}
{"start":"2040-03-01T10:40:00.000Z","end":"2040-03-01T11:00:00.000Z"}
{"technique":"foot","remaining_minutes":600,"upcoming_minutes":60}
```

So Sam gives Ann's session at 10:00. Tia has to be at the mat for its opening, and again for the
assessed portion and the close. Sam still has 600 minutes left, since the hour counts only once Tia has
signed it off.

### If an admin's password is lost or leaked

A restart with an existing admin's name changes nothing, whatever `ADMIN_PASSWORD` is. A restart with a
new name adds an admin who outranks all of the earlier ones. So:

1. Restart with an `ADMIN_NAME` that no member has, and a new `ADMIN_PASSWORD`. If the name is taken,
   nobody is added.
2. Log in as the new admin, and find the old one's id in `GET /members`.
3. Give the old account a new password, with `PUT /members/:id/password`. That ends its tokens, and
   it's still an admin's.
4. To shut it out altogether, also send `PUT /members/:id/suspension`. That cancels its bookings as a
   client. If it's a student or a teacher, remove that role first.

Whoever had a leaked password could also have set other members' passwords, including those of the
admins whom that account outranks. Set those again if you're in doubt.

## Routes

Times are RFC 3339 in whole minutes, with any offset, and come back in UTC. An error is
`{"error": code, "message": text}`. A write that repeats an `idempotency-key` header within a day
isn't done twice. The two lists marked *paged* take `limit` and `cursor`, and return the next cursor
as `next`.

| Route | Who | Body or result |
|-|-|-|
| `POST /join`, `POST /login` | anyone | `name` (at most 254 bytes), `password`; returns `id` and a bearer `token` |
| `GET /techniques`, `GET /treatments`, `GET /healthz` | anyone | |
| `GET /me`, `POST /logout` | a member | |
| `POST /sessions` | a member | `treatment`, `earliest_start`, and optionally `latest_start`; 409 `no_opening` if nothing fits, or `too_many_bookings` |
| `GET /sessions`, `GET /sessions/:id` | its three people, the admin | paged, by start, optionally `from` a time |
| `POST /sessions/:id/cancel` | its three people, the admin | |
| `PUT /sessions/:id/sign-off` | its teacher | `minutes`, a list with one number for each portion |
| `GET /students/:id/progress` | that student, any current teacher, the admin | remaining hours by technique, and upcoming sessions; a teacher gets all of the minutes, but only the sessions that they teach or are the client of. A former student's is only for them and the admin, and has no `graduates_at` |
| `GET`, `PUT /members/:id/availability` | that student or teacher, the admin | `periods`, each with `start` and `end`; replaces the list |
| `POST /members/:id/absences` | that student or teacher, the admin | `start`, `end`, and optionally `or_cancel`; returns `id`, `start`, `end`, and the affected `sessions`, each with `id`, `start` and an `outcome` of `handed_over` or `canceled`; 409 `no_stand_in` or `too_many_absences` |
| `GET /members/:id/absences` | that student or teacher, the admin | `absences` that haven't ended, by start |
| `DELETE /members/:id/absences/:absence` | that student or teacher, the admin | they can be booked again, and no session comes back |
| `GET /members` | the admin | paged; like `GET /me`, it says who is `suspended` |
| `PUT`, `DELETE /members/:id/suspension` | the admin | shuts a member out and cancels their bookings ahead, or lets them back in; 409 `is_admin` for an admin whom the caller doesn't outrank |
| `PUT /members/:id/password` | the admin | `password`; ends that member's tokens; 409 `is_admin` as for a suspension |
| `PUT /techniques/:name` | the admin | `required_minutes` |
| `PUT`, `DELETE /treatments/:name` | the admin | `opening_minutes`, `closing_minutes`, and `portions`, each with `technique`, `minutes` and optionally `assessed` |
| `GET /mats`; `PUT`, `DELETE /mats/:name` | the admin | |
| `PUT`, `DELETE /students/:id` | the admin | `graduates_at` |
| `PUT`, `DELETE /teachers/:id` | the admin | `max_students` |

## What's proved

`stet prove --thorough` proves these rules for every input. The proofs suppose that the store saves and
finds records correctly, and that sign-in knows who is calling. They also rest on the four points that
begin [What's only tested](#whats-only-tested). The rules marked (\*) rely on the last of those, which
is the store's running total of minutes.

**The timetable**
- No two sessions need the same teacher, student, client or mat in the same minute, unless one was
  canceled.
- Two sessions clash only for that reason, or because one's teacher would be giving or getting the
  other while they overlap.
- No session is booked or handed over if it's over its teacher's limit, outside its student's or
  teacher's availability, past its student's graduation, or on a mat that the school doesn't have.
- A session keeps its time, client, mat and portions. It's never removed, and a canceled one stays
  canceled. Its teacher or student is replaced only before it starts, and only if that person has an
  absence that overlaps it.

**Booking**
- A session is saved with the treatment that was asked for, and a start that's in the client's window
  and still ahead. Its teacher is booked for exactly its opening, its close and its assessed portions.
- It goes to a student who is free for it, and has minutes remaining in one of its techniques. (\*)
- A student is *covered* if their sessions that are booked but not yet signed off would finish all of
  those techniques. A covered student gets it only if no uncovered one could take it anywhere in the
  window. (\*)
- Apart from that, nobody who could take it needs more minutes a day before graduation. Only signed-off
  minutes lower that need. (\*)
- If some student with minutes remaining, covered or not, could give it in the window with some teacher
  and mat, the search finds a session. That's for a client who isn't at their limit. (\*)
- A booking with a valid window gets `too_many_bookings` just when its client has 100 sessions ahead
  that are booked, or are canceled and count against them. A new cancellation counts against them only
  if they made it, and never if it came from an absence or a suspension.

**Absences**
- Nobody is given a session to teach or practice that overlaps their absence. Recording an absence
  leaves them no such session, unless it has started.
- Settling an absence replaces just that person in each session that it affects. It may cancel the
  session instead, but only with `or_cancel`. It changes no other session.
- The search for one session's stand-in finds one if anyone could take it as things then stand, and
  only someone who could. A stand-in student is ranked as for a booking. (\*)

**Minutes**
- Only a session's teacher can sign it off, while they're still a teacher. The session must have ended
  and not been canceled, and each portion needs a number no greater than its length. A sign-off that
  meets all of that stores each portion's number, in place of any earlier one.
- Minutes are recorded in no other way. Each signed-off portion is recorded once, for the session's
  student and the portion's own technique, and the store is given just those minutes to add to their
  total. Enrolling or removing a student changes none of them.
- A student's progress gives what remains in each technique: its requirement less their signed-off
  minutes, and never below 0. It gives the total too, and rounds hours up. The remaining and signed-off
  minutes are the same whoever asks, so a teacher is shown what the student is. (\*)
- Progress lists all of the student's upcoming sessions, and no others. A teacher gets only those that
  they teach or are the client of.
- Progress shows each booked minute that isn't signed off just once: in `upcoming_minutes` until its
  session ends, and then in `awaiting_minutes`. That includes the sessions that a teacher isn't
  shown. (\*)

**Members**
- Someone who becomes a student or a teacher starts with no availability and no absences, even if
  they've been one before.
- Canceling a suspended member's bookings cancels each session in which they're the client and that
  hasn't started, and changes no other.
- The check for suspending, lifting and setting a password passes just for an admin whose rank is above
  that member's. The rank that's worked out for a new admin is above everyone's.

**Privacy**
- A session's details are shown only to its client, its student, its teacher and the admin, whether
  alone, in a list, in a student's progress or in the reply to a write. The reply to an absence does
  give the id, start and outcome of each session that was that person's until then.
- A current student's progress is given to that student, any current teacher and the admin, and to
  nobody else.
- Anyone else's progress is given only to them and the admin. They get it just if that person has a
  signed-off minute. (\*)
- Looking up a session or progress that the caller may not see is refused in just the same way as one
  that doesn't exist.

## What's checked on every change

The server checks these rules as it runs. A request that would break one of the first four gets 409,
and no change that breaks any of them is saved.

- No change to a mat, a student, a teacher or someone's availability undercuts an upcoming session.
  It's proved that this check misses no such session and refuses nothing else, as long as the clock
  doesn't go back.
- A teacher who is removed has no sessions unsigned. The search for those is proved to find them all.
- Nobody is both a student and a teacher.
- A suspended member isn't given either role, or a new session as its client.
- Only the admin sets up the school, and only they can set someone else's availability or absences.

## What's only tested

`stet test --thorough --scripts` tests these, and nothing proves them.

**What the proofs rest on**
- The school's setup, and people's availability and absences, are stored as they were sent.
- Each route works on the person who was meant, and goes by the current time.
- A valid booking, hand-over or sign-off also passes the checks on every change, and ends within the
  server's time limit. That's one second, or 20 for an absence.
- The store's running total of a student's minutes in a technique is the sum of what was signed off.

**The whole server**
- It agrees with a minute-by-minute model on each session's exact start, student, teacher and mat, so
  on ties and stand-ins too. They also agree on everyone's lists, and on what each member gets of
  anyone's progress. Meanwhile the school changes in every way that it can, members are suspended or
  absent, days run out, and the server crashes.
- Simultaneous requests don't collide, even when one changes the school.
- A confirmed booking outlasts a crash or a failing disk.
- In data from before admins had ranks, the admins are equals, and canceled sessions still count against
  their clients.

**Booking and replies**
- A valid window is accepted.
- A client's own cancellation counts toward their 100 bookings.
- What a reply shows of a session is what was stored.
- `GET /sessions` leaves none of the caller's sessions out.
- Progress lists upcoming sessions in order of their starts, and a former student's has no
  `graduates_at`.

**Absences**
- A session is canceled only after the search for a stand-in fails, and the `or_cancel` that's obeyed is
  the one that was sent.
- The stand-in teacher is the first free one to have joined.
- The reply says what was done, and a refusal changes nothing.
- An absence is saved with all of its sessions or not at all, whatever fails. No booking that races it
  stays with the absent person.
- Only that person and the admin can use someone's absences, which keep to their limits.

**Members**
- A change of graduation or limit keeps that person's availability and absences.
- A suspension shuts the member out and cancels their bookings in one change. Their tokens and logins
  are refused, also after a restart, and no booking, login or role that races it outlasts it.
- A student or a teacher can't be suspended.
- Only the admin suspends a member or sets a password. A new one has the rules for joining, and ends
  the member's tokens.
- Those routes make the check of rank, and a restart gives a new admin the rank that was worked out. So
  through any run of restarts, suspensions and new passwords, an admin can manage just the admins who
  were added before them. A restart with a name that's in use changes nothing.

**Privacy**
- An outsider gets the same replies, cursors and refusals whether or not someone else's session was
  booked, whoever booked it, and however it ended. There are two exceptions, which are a request to book
  and the minutes that a teacher sees in a student's progress. NOTES.md says what each can give away.
- A request to book doesn't tell two other clients or treatments apart. Nor do those minutes, if the
  treatments have the same minutes in each technique.
- Someone who was replaced can't tell what becomes of the session, except that a teacher still sees its
  student's minutes.

**Speed**
- A school with 40 mats, 20 teachers and 300 students fills a day. The widest search ends in time
  however busy those mats are, with up to 1,000 students and sessions as short as 15 minutes.
- A week's absence goes through when that school's mats are all booked day and night with hour-long
  sessions.
- With 10,080 sessions ahead for one teacher, a change to a limit, a graduation or someone's
  availability ends in time, with up to 240 sessions at once, 20 portions and 500 periods.

## Known limits

**Sessions and minutes**
- A teacher who has gone with sessions unsigned holds up those minutes. The admin can't sign them off,
  or remove or suspend that teacher. They can only cancel the sessions, which loses the minutes, or set
  the teacher's password and sign off under that name.
- A teacher can change an old sign-off at any time, and it leaves no trace of the earlier minutes.
- An absence settles its sessions one at a time, so it may cancel a session that another choice of
  stand-ins would have saved. Without `or_cancel`, it's refused instead.
- Sessions that anyone but their client cancels are stored for good and count toward no limit, so a
  client and a student who keeps canceling for them can add any number.
- The service believes the machine's clock. If that's set back, a session that had ended is upcoming
  again, perhaps without what it needs, and its client can cancel it before it's signed off. If its mat
  has gone, its student and teacher can't change their availability until it's over or canceled.

**Accounts and privacy**
- Anyone can join, so a suspended person can join again under another name.
- The admin chooses a member's new password, and the member can't change it. So the admin could log in
  as anyone whose password they set, and sign off sessions as that teacher.
- Two names can look alike, such as `head` with a Latin and with a Cyrillic `e`. The list of members
  has little else to tell them apart, so check the id with the person before giving a role.
- Nothing checks whether the time that a reply takes hints at someone else's session.

**Speed**
- Other writes wait while an absence is settled, and while a change to a teacher's availability or limit
  rechecks all of their upcoming sessions.
- A student's absence is slower the more sessions they have, including those outside it.
- A booking is slower the more sessions in the school are neither canceled nor signed off.
- A student's progress isn't paged. With 7,200 upcoming sessions of 20 portions each, it was 11 MB.

**Sizes at which requests fail**

A request gets 413 `over_memory` if it needs too much memory, and 422 `over_cpu` if it takes too long,
which happens sooner on a slower machine. An absence that gets 422 has to be sent as shorter ones.

| Request | It gets | At this size |
|-|-|-|
| A change to a teacher's limit | 413 | The teacher has 450,000 hour-long sessions ahead, 30 at once. It worked with 400,000. |
| A change to a teacher's availability | 413 | The teacher has 500,000 such sessions. It worked with 400,000. |
| Either of those, with 20 portions in each session and 500 periods for each person | 413 | The teacher has 150,000 such sessions. Both worked with 125,000. |
| A booking | 422 | An estimated 250,000 to 500,000 sessions are neither canceled nor signed off, by how many portions they have. |
| The absence of a teacher with 30 hour-long sessions at once, which is the most possible | 422 | It affects an estimated 12,000 to 25,000 sessions, by how many portions they have. |
| An absence, when 40 mats are booked day and night with quarter-hour sessions | 422 | An absence of 31 days is estimated to be about at the limit. |
| A student's absence of 31 days | 422 | The student has 7,200 sessions ahead, of 20 portions each. A week's absence still worked. |
