// The routes for sessions.
import error
import json { Json }
import server/http { Request, Response, SignedIn }
import server/verbs { Verbs }
import ./access
import ./name { Name }
import ./paging { PageSize }
import ./scheduling { Wish }
import ./session_view { SessionView }
import ./spans { Minute, Span }
import ./state { database }

pub fn add_routes(edit router: http.Router<Text>) {
  router.write("POST /sessions", book)
  router.read("GET /sessions", list)
  router.read("GET /sessions/:id", show)
  router.write("POST /sessions/:id/cancel", cancel)
}

data NewSession is Json { treatment: Name, earliest_start: Moment, latest_start: Moment? }

// How many minutes `latest_start` may be after `earliest_start`, and how many if it's left out.
const max_wait = 12 * 60
const usual_wait = 30

// The starts that the client would take, without those that have passed.
fn NewSession.starts(self, now: Minute) -> Span {
  claim if succeeds {
    first = @earliest_start.ms().floor_div(60_000)
    last = if @latest_start is some(given) { given.ms().floor_div(60_000) } else { first + 30 }
    every minute: Minute {
      result.has(minute) == (first <= minute <= last and minute > now)
    }
  }

  earliest = spans.minute_in("earliest_start", @earliest_start)
  latest = if @latest_start is some(given) {
    spans.minute_in("latest_start", given)
  } else {
    earliest + usual_wait
  }

  error.check(
    earliest <= latest <= earliest + max_wait,
    "latest_start must be from 0 to 12 hours after earliest_start",
    code: "bad_window",
  )

  error.check(now < latest, "those times have passed", code: "in_the_past")
  Span { start: max(earliest, now + 1), end: latest + 1 }
}

fn book(caller: SignedIn<Text>, request: Request, new: NewSession) -> Response {
  claim before scheduling.book(_, _, wish, now) {
    wish.treatment == new.treatment and new.starts(now) returns starts and wish.starts == starts
  }

  database.write(request, caller, (state, tx) => {
    (id, now) = (tx.new_id(), spans.minute_of(tx.now))
    wish = Wish { client: tx.user_id, treatment: new.treatment, starts: new.starts(now) }
    viewer = access.writer_for(tx)
    booked = scheduling.book(edit state, id, wish, now)
    http.json_of(201, session_view.of(state, tx.members, viewer, id, booked))
  })
}

data Wanted is http.Query { from: Moment?, cursor: Text = "", limit: PageSize = paging.usual_size }
data SessionPage { sessions: List<SessionView>, next: Text? }
SessionPage is Json { writes_null = true }

fn list(caller: SignedIn<Text>, wanted: Wanted) -> SessionPage {
  from = if wanted.from is some(given) { spans.minute_in("from", given) } else { 0 }
  (state, viewer) = (database.state(), access.viewer_for(caller))
  page = access.session_page(state, viewer, from, wanted.cursor, wanted.limit)
  accounts = database.members()
  SessionPage {
    sessions: page.items.map(((id, found)) => session_view.of(state, accounts, viewer, id, found)),
    next: page.next,
  }
}

fn show(caller: SignedIn<Text>, id: Str) -> SessionView {
  (state, viewer) = (database.state(), access.viewer_for(caller))
  found = access.session_for(state, viewer, id)
  session_view.of(state, database.members(), viewer, id, found)
}

fn cancel(caller: SignedIn<Text>, request: Request, id: Str) -> Response {
  database.write(request, caller, (state, tx) => {
    viewer = access.writer_for(tx)
    var found = access.session_for(state, viewer, id)
    if found.status is not :booked {
      fail error.conflict("the session is {found.status}", code: "not_booked")
    }

    if not access.may_cancel(found, tx.user_id, tx.role, spans.minute_of(tx.now)) {
      fail error.forbidden("only the admin can cancel a session that has begun", code: "has_begun")
    }

    if viewer.is_client_of(found) {
      found.status = :canceled
    } else {
      found = found.canceled_by_school()
    }

    state.sessions.put(id, found)
    http.json_of(200, session_view.of(state, tx.members, viewer, id, found))
  })
}
