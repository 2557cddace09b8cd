// The routes for sessions.
import error
import json { Json }
import server/http { Request, Response, SignedIn }
import server/verbs { Verbs }
import ./name { Name }
import ./scheduling { Wish }
import ./session_view
import ./spans { Minute, Span }
import ./state { database }

pub fn add_routes(edit router: http.Router<Text>) { router.write("POST /sessions", book) }

data NewSession is Json { treatment: Name, earliest_start: Moment, latest_start: Moment? }

// How many minutes `latest_start` may be after `earliest_start`, and how many if it's left out.
const max_wait = 12 * 60
const usual_wait = 30

// The starts that the client would take, without those that have passed.
fn NewSession.starts(self, now: Minute) -> Span {
  earliest = spans.minute_in("earliest_start", @earliest_start)
  latest = if @latest_start is some(given) {
    spans.minute_in("latest_start", given)
  } else {
    earliest + usual_wait
  }

  error.check(
    earliest <= latest <= earliest + max_wait,
    "latest_start must be from 0 to 12 hours after earliest_start",
    code: "bad_window",
  )

  error.check(now < latest, "those times have passed", code: "in_the_past")
  Span { start: max(earliest, now + 1), end: latest + 1 }
}

fn book(caller: SignedIn<Text>, request: Request, new: NewSession) -> Response {
  database.write(request, caller, (state, tx) => {
    (id, now) = (tx.new_id(), spans.minute_of(tx.now))
    wish = Wish { client: tx.user_id, treatment: new.treatment, starts: new.starts(now) }
    booked = scheduling.book(edit state, id, wish, now)
    http.json_of(201, session_view.of(tx.members, id, booked))
  })
}
