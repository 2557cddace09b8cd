# Supervised Massage Practice

An HTTP service that books public sessions at a massage school. A client asks for a treatment and a
window of starts. The service gives the session to the student who most needs the practice, finds a
mat and a teacher, and staggers the start so that the teacher's observations don't collide. Teachers
sign off finished work, and a student's remaining hours are shown to them and to every teacher. When a
teacher or a student is absent, their sessions go to stand-ins. NOTES.md has the finer rules.

## Running it

    stet build
    ADMIN_NAME=head ADMIN_PASSWORD='a long password' tmp/main

It listens on `HOST` and `PORT` (127.0.0.1:8080), and keeps its data in `DATA` (data/). The first
start adds the admin. This sets up a small school and books a session, with curl and jq:

```sh
url=http://127.0.0.1:8080 day=$(date -u -d tomorrow +%F)
enter() { curl -s $url/$1 --json "{\"name\": \"$2\", \"password\": \"a long password\"}"; }
id() { printf %s "$1" | jq -r .id; }
call() { curl -s -X $2 $url$3 --oauth2-bearer "$(printf %s "$1" | jq -r .token)" ${4:+--json "$4"}; echo; }
admin=$(enter login head) tia=$(enter join tia) sam=$(enter join sam) ann=$(enter join ann)

call "$admin" PUT /techniques/foot '{"required_minutes": 600}'
call "$admin" PUT /treatments/feet '{"opening_minutes": 5, "closing_minutes": 5, "portions": [
  {"technique": "foot", "minutes": 40}, {"technique": "foot", "minutes": 20, "assessed": true}]}'
call "$admin" PUT /mats/window
call "$admin" PUT /teachers/$(id "$tia") '{"max_students": 3}'
call "$admin" PUT /students/$(id "$sam") '{"graduates_at": "2040-06-01T00:00:00+07:00"}'
for who in "$tia" "$sam"; do
  call "$who" PUT /members/$(id "$who")/availability \
    "{\"periods\": [{\"start\": \"${day}T09:00:00Z\", \"end\": \"${day}T17:00:00Z\"}]}"
done

call "$ann" POST /sessions "{\"treatment\": \"feet\", \"earliest_start\": \"${day}T10:00:00Z\"}"
call "$sam" GET /students/$(id "$sam")/progress
```

## Routes

Times are RFC 3339 in whole minutes, with any offset, and come back in UTC. An error is
`{"error": code, "message": text}`. A write that repeats an `idempotency-key` header within a day
isn't done twice. The two lists marked *paged* take `limit` and `cursor`, and return the next cursor
as `next`.

| Route | Who | Body or result |
|-|-|-|
| `POST /join`, `POST /login` | anyone | `name`, `password`; returns `id` and a bearer `token` |
| `GET /techniques`, `GET /treatments`, `GET /healthz` | anyone | |
| `GET /me`, `POST /logout` | a member | |
| `POST /sessions` | a member | `treatment`, `earliest_start`, and optionally `latest_start`; 409 `no_opening` if nothing fits |
| `GET /sessions`, `GET /sessions/:id` | its three people, the admin | paged, by start, optionally `from` a time |
| `POST /sessions/:id/cancel` | its three people, the admin | |
| `PUT /sessions/:id/sign-off` | its teacher | `minutes`, a list with one number for each portion |
| `GET /students/:id/progress` | that student, any current teacher, the admin | remaining hours by technique, and upcoming sessions; a teacher gets all of the minutes, but only the sessions that they teach or are the client of |
| `GET`, `PUT /members/:id/availability` | that student or teacher, the admin | `periods`, each with `start` and `end`; replaces the list |
| `POST /members/:id/absences` | that student or teacher, the admin | `start`, `end`, and optionally `or_cancel`; returns `id`, `start`, `end`, and the affected `sessions`, each with `id`, `start` and an `outcome` of `handed_over` or `canceled`; 409 `no_stand_in` or `too_many_absences` |
| `GET /members/:id/absences` | that student or teacher, the admin | `absences` that haven't ended, by start |
| `DELETE /members/:id/absences/:absence` | that student or teacher, the admin | they can be booked again, and no session comes back |
| `GET /members` | the admin | paged; like `GET /me`, it says who is `suspended` |
| `PUT`, `DELETE /members/:id/suspension` | the admin | shuts a member out and cancels their bookings ahead, or lets them back in |
| `PUT /members/:id/password` | the admin | `password`; ends that member's tokens |
| `PUT /techniques/:name` | the admin | `required_minutes` |
| `PUT`, `DELETE /treatments/:name` | the admin | `opening_minutes`, `closing_minutes`, and `portions`, each with `technique`, `minutes` and optionally `assessed` |
| `GET /mats`; `PUT`, `DELETE /mats/:name` | the admin | |
| `PUT`, `DELETE /students/:id` | the admin | `graduates_at` |
| `PUT`, `DELETE /teachers/:id` | the admin | `max_students` |

## What's proved, and what's tested

### Proved

The proofs take the store's word for what it saves and finds, and sign-in's for who is calling. It's
only tested that the school's setup and people's availability and absences are stored as they were
sent, that a route goes by the current time, and that a request ends before the server's limit on a
change, which is one second, or 20 for recording an absence.

**The timetable**
- No route can make two sessions need the same teacher, student, client or mat in the same minute.
  Two sessions count as clashing only for that reason, or if one's teacher is giving or getting the
  other while they overlap.
- No route can add or hand over a session that's over its teacher's limit, outside its student's or
  teacher's availability, past its student's graduation, or on a mat that the school doesn't have.
- No route can move a session, change its client, its mat or its portions, remove it, or undo its
  cancellation. Its teacher or student is replaced only before it starts, and only if that person has
  an absence that overlaps it.

**Booking**
- A session is saved with the treatment that was asked for, and a start that's in the client's window
  and still ahead. Its teacher is booked for exactly its opening, its close and its assessed portions.
- It goes to a student who has minutes remaining in its techniques. It goes to a covered one, whose
  pending minutes already reach those, only if no uncovered one could take it anywhere in the window.
  Otherwise, nobody who could take it needs more minutes a day. Pending minutes don't lower that
  need. (\*)
- If any stored student with minutes remaining, covered or not, could give it in that window with some
  teacher and mat, and the client has fewer than 100 bookings ahead, counting canceled ones, the
  scheduler books it. (\*) That the route accepts a valid window, and that the store's own checks for
  a clash and a suspended client then let the session through, is only tested.

**Absences**
- No route can give someone a session to teach or practice that overlaps their absence, or record an
  absence and leave them such a session that's booked and hasn't started.
- The step that settles an absence replaces just that person in each session that it affects, or
  cancels the session, and that only with `or_cancel`. It changes no other session.
- The search for one session's stand-in finds one if anyone could take it as things then stand, and
  only someone who could. No student who could take it outranks the one that it finds, by the rules for
  booking and the session's own portions. (\*)
- It's only tested that each session gets that search in its turn before it's canceled, that the
  teacher is the first to have joined, that the route passes on `or_cancel`, that a refusal changes
  nothing, and that the reply says what was done.

**Minutes**
- A sign-off is accepted just when it's from the session's teacher, who is still a teacher, the session
  has ended and wasn't canceled, and each portion has a number no greater than its length. It stores
  that number for every portion, in place of any earlier one.
- No route can record minutes in any other way. Each portion of a signed-off session has one record,
  for its student and its own technique, and there are no others.
- A student's progress gives each technique's requirement less their recorded minutes in it, or 0, and
  the total of those, with hours rounded up. Those and the signed-off minutes are the same whoever
  asks, so a teacher is shown what the student is. (\*)
- It lists just their upcoming sessions. For a teacher, it lists just those of them that they teach or
  are the client of.
- It shows each of their pending minutes once, as upcoming until its session ends, and then as
  awaiting sign-off, even if that session isn't listed. (\*)

(\*) These suppose that the running total which the store keeps for a student and a technique is the
sum of those records. It's proved that each record is handed to the store once, in full, under its own
student and technique. That the store adds them up is only tested here.

**Members**
- No route can make someone a student or a teacher and leave them any availability or absences from
  before. That a change of graduation or limit keeps those is only tested.
- The step that cancels a suspended member's bookings cancels each booked session that hasn't started
  in which they're the client, and changes no other. That the route runs it for the right member, and
  shuts them out in the same change, is only tested.

**Privacy**
- A session is only ever rendered for its three people or the admin, whether alone, in a list, in a
  student's progress or in the reply to a write.
- A current student's progress is given to that student, any current teacher and the admin, and to
  nobody else.
- Looking up a session or progress that the caller may not see is refused in just the same way as one
  that doesn't exist.
- These cover the one function that renders a session. They don't cover a cursor, a count, a student's
  minutes, the words of another refusal or the time that a reply takes, or say that a list leaves
  nothing out. Nor do they cover the reply to an absence, which has the id, start and outcome of each
  session that was that person's until then.

### Checked on every change, which is refused if it fails

- No change to a mat, a graduation, a limit or someone's availability undercuts an upcoming session.
  It's proved that this check misses no such session and refuses nothing else, as long as the clock
  doesn't go back. If it does, a session that had ended may be upcoming again without what it needs.
- A teacher who leaves has no sessions unsigned. The search for those is proved to find them all.
- Nobody is both a student and a teacher.
- A suspended member isn't given either role, or a new session as its client.
- Only the admin sets up the school, and only they can set someone else's availability or absences.

### Only tested

- The whole server agrees with a minute-by-minute model on each session's exact start, student,
  teacher and mat, so on ties and stand-ins too, on everyone's lists, and on what each member gets of
  anyone's progress. Meanwhile the model's school changes in every way that it can, members are
  suspended or absent, days run out, and the server crashes.
- An outsider gets the same replies, cursors and refusals whether or not someone else's session was
  booked, whoever booked it, and however it ended. There are two exceptions. A request to book doesn't
  tell two other clients or treatments apart. Nor do the minutes that a teacher sees in a student's
  progress, if the treatments have the same minutes in each technique. NOTES.md says what each can
  still give away.
- A client is held to 100 bookings ahead, and what a reply shows of a session is what was stored.
- A suspended member's tokens and logins are refused, also after a restart, and no booking, login or
  role that races the suspension outlasts it. A student, a teacher or an admin can't be suspended.
- Only the admin suspends a member or sets a password. A new one has the rules for joining, and ends
  the member's tokens.
- Only that person and the admin can use someone's absences, which keep to their limits. Someone who
  was replaced can't tell what becomes of the session, except that a teacher still sees its student's
  minutes. An absence is saved with all of its sessions or not at all, whatever fails, and no booking
  that races it stays with the absent person.
- Simultaneous requests don't collide, even when one changes the school, and a confirmed booking
  outlasts a crash or a failing disk.
- A school with 40 mats, 20 teachers and 300 students fills a day. The widest search ends in time
  however busy those mats are, with up to 1,000 students and sessions as short as 15 minutes. On a
  nearly full day with 450 students, it took 60 ms when it was last measured.
- A week's absence goes through when that school's mats are all booked day and night with hour-long
  sessions. In slow/absent_week.stet, a student's 168 sessions took 0.15 s, and the 1,008 of a teacher
  with six students at once took 0.6 s.

## Known limits

- A change to a teacher's availability or limit rechecks all of their upcoming sessions. That's quick
  for hour-long ones, but with about 10,000 quarter-hour sessions ahead for one teacher, it gets 422.
- Other writes wait while an absence is settled, and after 20 seconds it gets 422 and has to be sent as
  shorter ones. These times are for 40 mats that are booked day and night:
  - With hour-long sessions, 31 days took 0.9 s for a student, and 1.4 s for a teacher with three
    students at once.
  - A teacher can have at most 30 hour-long sessions at once. A week of that took 4 s, or 8 s with 20
    portions in each. At those rates, the limit is at somewhere from 12,000 to 25,000 sessions.
  - With quarter-hour sessions, three days took 0.8 s for a student and 1.6 s for a teacher, so 31 days
    would be about at the limit.
- A booking reads every session that's neither canceled nor signed off. With 20,000 of those, that took
  about 30 ms. It would get 422 at somewhere from 250,000 to 500,000, by how many portions they have.
- A student's progress isn't paged. With 7,200 upcoming sessions of 20 portions each, it was 11 MB and
  took 90 ms, for the student or their teacher.
- The service believes the machine's clock. If that's set back, a session that had ended is upcoming
  again, so its client can cancel it before it's signed off. If its mat has gone, its student and
  teacher can't change their availability until it's over or canceled.
- Anyone can join, so a suspended person can join again under another name.
- The admin chooses a member's new password, and the member can't change it. So the admin could log in
  as anyone whose password they set, and sign off sessions as that teacher.
