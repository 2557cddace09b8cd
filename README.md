# Supervised Massage Practice

An HTTP service that books public sessions at a massage school. A client asks for a treatment and a
window of starts. The service gives the session to the student who most needs the practice, finds a
mat and a teacher, and staggers the start so that the teacher's observations don't collide. Teachers
sign off finished work, and students see their remaining hours. NOTES.md has the finer rules.

## Running it

    stet build
    ADMIN_NAME=head ADMIN_PASSWORD='a long password' tmp/main

It listens on `HOST` and `PORT` (127.0.0.1:8080), and keeps its data in `DATA` (data/). The first
start adds the admin. This sets up a small school and books a session, with curl and jq:

```sh
url=http://127.0.0.1:8080 day=$(date -u -d tomorrow +%F)
enter() { curl -s $url/$1 --json "{\"name\": \"$2\", \"password\": \"a long password\"}"; }
id() { printf %s "$1" | jq -r .id; }
call() { curl -s -X $2 $url$3 --oauth2-bearer "$(printf %s "$1" | jq -r .token)" ${4:+--json "$4"}; echo; }
admin=$(enter login head) tia=$(enter join tia) sam=$(enter join sam) ann=$(enter join ann)

call "$admin" PUT /techniques/foot '{"required_minutes": 600}'
call "$admin" PUT /treatments/feet '{"opening_minutes": 5, "closing_minutes": 5, "portions": [
  {"technique": "foot", "minutes": 40}, {"technique": "foot", "minutes": 20, "assessed": true}]}'
call "$admin" PUT /mats/window
call "$admin" PUT /teachers/$(id "$tia") '{"max_students": 3}'
call "$admin" PUT /students/$(id "$sam") '{"graduates_at": "2040-06-01T00:00:00+07:00"}'
for who in "$tia" "$sam"; do
  call "$who" PUT /members/$(id "$who")/availability \
    "{\"periods\": [{\"start\": \"${day}T09:00:00Z\", \"end\": \"${day}T17:00:00Z\"}]}"
done

call "$ann" POST /sessions "{\"treatment\": \"feet\", \"earliest_start\": \"${day}T10:00:00Z\"}"
call "$sam" GET /students/$(id "$sam")/progress
```

## Routes

Times are RFC 3339 in whole minutes, with any offset, and come back in UTC. An error is
`{"error": code, "message": text}`. A write that repeats an `idempotency-key` header isn't done twice.
The two lists marked *paged* take `limit` and `cursor`, and return the next cursor as `next`.

| Route | Who | Body or result |
|-|-|-|
| `POST /join`, `POST /login` | anyone | `name`, `password`; returns `id` and a bearer `token` |
| `GET /techniques`, `GET /treatments`, `GET /healthz` | anyone | |
| `GET /me`, `POST /logout` | a member | |
| `POST /sessions` | a member | `treatment`, `earliest_start`, and optionally `latest_start`; 409 `no_opening` if nothing fits |
| `GET /sessions`, `GET /sessions/:id` | its three people, the admin | paged, by start, optionally `from` a time |
| `POST /sessions/:id/cancel` | its three people, the admin | |
| `PUT /sessions/:id/sign-off` | its teacher | `minutes`, a list with one number for each portion |
| `GET /students/:id/progress` | that student, the admin | remaining hours by technique, and upcoming sessions |
| `GET`, `PUT /members/:id/availability` | that student or teacher, the admin | `periods`, each with `start` and `end`; replaces the list |
| `GET /members` | the admin | paged |
| `PUT /techniques/:name` | the admin | `required_minutes` |
| `PUT`, `DELETE /treatments/:name` | the admin | `opening_minutes`, `closing_minutes`, and `portions`, each with `technique`, `minutes` and optionally `assessed` |
| `GET /mats`; `PUT`, `DELETE /mats/:name` | the admin | |
| `PUT`, `DELETE /students/:id` | the admin | `graduates_at` |
| `PUT`, `DELETE /teachers/:id` | the admin | `max_students` |

## What's proved, and what's tested

Proved, taking the store's word for what it saves and finds:
- No route can make two sessions need the same teacher, student, client or mat in the same minute.
- A session is saved with the treatment that was asked for and a start in the window that's given to
  the scheduler. Its teacher is booked for exactly its opening, its close and its assessed portions.
- Of the students, teachers and mats that the planner is given, it finds a way to hold the session
  whenever there is one, keeps the teacher within their limit, and picks a student with the greatest
  need per day. Booked minutes don't lower that need. It's only tested that those inputs are gathered
  correctly, and that the test for a clash rules out nothing workable.
- Minutes are recorded only by a session's own teacher, after it ends, for its student, toward the
  portion's own technique and for no more than the portion's length. Adding them up is only tested.
- No route can move a session, change its people or its mat, remove it, or undo its cancellation.

Checked on every change, which is refused if it fails:
- A new session is within its teacher's limit, its people's availability and its student's time at the
  school, and no later change to those, or to the mats, undercuts an upcoming session.
- Only the admin sets up the school, and only they can set someone else's availability.

Only tested:
- The whole server agrees with a minute-by-minute model on starts, students and remaining minutes.
- Nobody sees another's sessions or progress, and ties are settled as NOTES.md says.
- Simultaneous requests don't collide, and a confirmed booking outlasts a crash or a failing disk.
- A school with 40 mats, 20 teachers and 300 students fills a day. There, the widest search took
  about 20 ms when it was last measured.
