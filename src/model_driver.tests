// Takes the same steps on the whole server and on the model in model.tests, and compares them.
// The tests that choose the steps are in scheduling.tests.
import json
import server/scenarios { Reply, TestClient, kill, start }
import ./model { Change, Held, Mat, Model, Offer, Place, Recipe, Technique, Who }
import ./scenes {
  Person, at, cancel_as, log_in, log_in_as_admin, on_day, record_as, require_minutes, sign_off_as,
  sign_up, wait_until,
}

const day = 24 * 60

fn clock(minute: Int) -> Text { "{10 + minute / 60}:{(minute % 60).zero_pad(2)}" }

fn moment(minute: Int) -> Moment { on_day(1, "10:00") + 1m * minute }

table body_of(recipe: Recipe) -> Str {
  :feet  => `{"opening_minutes":5,"closing_minutes":5,"portions":[{"technique":"foot","minutes":30}]}`
  :mixed => `{"opening_minutes":3,"closing_minutes":2,"portions":[{"technique":"back","minutes":15},{"technique":"foot","minutes":10,"assessed":true},{"technique":"foot","minutes":20}]}`
  :spine => `{"opening_minutes":1,"closing_minutes":4,"portions":[{"technique":"back","minutes":20}]}`
}

// People get their roles in the opposite order to the one they joined in. Students graduate at
// midnight, so nobody's days left go down until a step moves a graduation.
const opening: List<Change> = [
  :require_minutes(:back, 40),
  :require_minutes(:foot, 150),
  :offer(:short, :feet),
  :offer(:long, :mixed),
  :add_mat(:window),
  :add_mat(:door),
  :add_mat(:yard),
  :add_mat(:hall),
  :enroll(:sue, 2 * day - 600),
  :enroll(:sid, 4 * day - 600),
  :enroll(:sam, 3 * day - 600),
  :enroll(:sol, 4 * day - 600),
  :hire(:ty, 2),
  :hire(:tia, 3),
  :hire(:tom, 1),
  :set_available(:tom, [(30, 200)]),
  :set_available(:tia, [(0, 600)]),
  :set_available(:ty, [(10, 100)]),
  :set_available(:sol, [(20, 600)]),
  :set_available(:sam, [(0, 600)]),
  :set_available(:sid, [(0, 600)]),
  :set_available(:sue, [(45, 300)]),
]

// The last three fields let a test check that its steps reached the cases that it's about.
pub data Run {
  admin: TestClient,
  people: List<Person>,
  model: Model = Model {},
  booked: List<Reply> = [],  // the reply for each of the model's sessions
  change_statuses: List<Int> = [],
  absence_outcomes: List<Text> = [],  // what became of each session that an absence reached
  bookings_over_limit: Int = 0,
}

fn Run.person(self, who: Who) -> Person { @people[Int(who)] }

// The admin's, if there's no member.
fn Run.api_of(self, member: Who?) -> TestClient { member.map(who => @person(who).api) else @admin }

fn Run.send(self, change: Change) -> Reply {
  match change {
    :require_minutes(technique, minutes) =>
      @admin.put("/techniques/{technique}", json.object().put("required_minutes", minutes).finish())
    :offer(offer, recipe) => @admin.put("/treatments/{offer}", body_of(recipe))
    :withdraw(offer) => @admin.delete("/treatments/{offer}")
    :add_mat(mat) => @admin.put("/mats/{mat}", "")
    :remove_mat(mat) => @admin.delete("/mats/{mat}")
    :enroll(who, graduation) => {
      body = json.object().put("graduates_at", moment(graduation)).finish()
      @admin.put("/students/{@person(who).id}", body)
    }
    :remove_student(who) => @admin.delete("/students/{@person(who).id}")
    :hire(who, limit) =>
      @admin.put("/teachers/{@person(who).id}", json.object().put("max_students", limit).finish())
    :remove_teacher(who) => @admin.delete("/teachers/{@person(who).id}")
    :set_available(who, periods) => {
      @person(who).set_available(periods.map(((from, until)) => (moment(from), moment(until))))
    }
    :suspend(who) => @admin.put("/members/{@person(who).id}/suspension", "")
    :lift(who) => @admin.delete("/members/{@person(who).id}/suspension")
  }
}

// Whether they're suspended, in which case they have to have been turned away.
fn Run.shuts_out(self, who: Who, reply: Reply) -> Bool {
  expect (reply.status() == 401) == @model.suspended.has(who)
  reply.status() == 401
}

fn Run.change(edit self, change: Change) {
  status = @send(change).status()
  expected = @model.change(change)
  expect status == expected
  @change_statuses.push(status)
  if change is :lift(who) { @people[Int(who)] = log_in(who.name) }
}

fn Run.book(edit self, client: Who, offer: Offer, earliest: Int, patience: Int) {
  reply = @person(client).book(clock(earliest), clock(earliest + patience), offer.name)
  if @shuts_out(client, reply) { return }
  is_over_limit = reply.contains("too_many_bookings")
  expect is_over_limit == @model.has_too_many_bookings(client)
  if is_over_limit {
    @bookings_over_limit += 1
    return
  }

  recipe = @model.menu.get(offer) else {
    expect reply.text_at("error") == "unknown_treatment"
    return
  }

  best = @model.best_place(client, recipe, List.filled_by(patience + 1, late => earliest + late))
  expect reply.status() == if best is none { 409 } else { 201 }
  new = Held { client, recipe, place: best else return }
  expect_shown(reply, "", new)
  @model.held.push(new)
  @booked.push(reply)
}

fn expect_shown(reply: Reply, path: Str, one: Held) {
  expect reply.text_at("{path}start") == at(clock(one.place.start))
  expect reply.text_at("{path}end") == at(clock(one.end()))
  expect reply.text_at("{path}client.name") == one.client.name
  expect reply.text_at("{path}student.name") == one.place.student.name
  expect reply.text_at("{path}teacher.name") == one.place.teacher.name
  expect reply.text_at("{path}mat") == one.place.mat.name
  expect reply.text_at("{path}status")
    == if one.is_canceled {
      "canceled"
    } else if one.signed is none {
      "booked"
    } else {
      "signed_off"
    }

  for index, minutes in one.signed else [] {
    expect reply.int_at("{path}portions.{index}.signed_off_minutes") == minutes
  }
}

pub type Party = client | student | teacher | admin

fn Run.cancel(edit self, index: Int, by: Party) {
  one = @model.held.get(index) else return
  member: Who? = match by {
    :client => one.client
    :student => one.place.student
    :teacher => one.place.teacher
    :admin => none
  }

  reply = cancel_as(@api_of(member), @booked[index])
  if member is some(who) and @shuts_out(who, reply) { return }
  status = reply.status()
  is_over = one.is_canceled or one.signed is not none
  is_late = by is not :admin and one.place.start <= @model.now
  expect status == if is_over { 409 } else if is_late { 403 } else { 200 }
  if status == 200 {
    @model.held[index].is_canceled = true
    @model.held[index].is_canceled_by_client = by is :client
  }
}

// Each portion gets a different share, so that minutes under the wrong one would show.
fn Run.sign_off(edit self, index: Int, share: Small) {
  one = @model.held.get(index) else return
  lengths = one.recipe.portions
  minutes = List.filled_by(lengths.size, i => lengths[i] * ((share + 7 * i) % 21) / 20)
  reply = sign_off_as(@person(one.place.teacher).api, @booked[index], minutes)
  if @shuts_out(one.place.teacher, reply) { return }
  status = reply.status()
  is_early = one.is_canceled or @model.now < one.end()
  expect status
    == if not @model.limits.has(one.place.teacher) { 403 } else if is_early { 409 } else { 200 }
  if status == 200 { @model.held[index].signed = minutes }
}

fn Run.record_absence(edit self, who: Who, from: Int, until: Int, or_cancel: Bool) {
  person = @person(who)
  reply = record_as(person.api, person, moment(from), moment(until), or_cancel)
  if @shuts_out(who, reply) { return }
  match @model.record_absence(who, from, until, or_cancel) {
    :no_role => { expect reply.status() == 404 }
    :no_stand_in(index) => {
      expect reply.status() == 409
      expect reply.text_at("message").contains(@booked[index].text_at("start"))
      @absence_outcomes.push(reply.text_at("error"))
    }
    :settled(indexes) => {
      expect reply.int_at("sessions.size") == indexes.size
      for turn, index in indexes {
        (id, one) = (@booked[index].text_at("id"), @model.held[index])
        outcome = if one.is_canceled { "canceled" } else { "handed_over" }
        expect reply.text_at("sessions.{turn}.id") == id
        expect reply.text_at("sessions.{turn}.outcome") == outcome
        expect_shown(@admin.get("/sessions/{id}"), "", one)
        @absence_outcomes.push(
          "{outcome} by a {if @model.limits.has(who) { "teacher" } else { "student" }}"
        )
      }
    }
  }
}

// Compares their list of absences, and deletes the last of them.
fn Run.delete_absence(edit self, who: Who) {
  (path, expected) = (@person(who).absences_path(), @model.listed_absences(who))
  listed = @admin.get(path)
  if not @model.graduations.has(who) and not @model.limits.has(who) {
    expect listed.status() == 404
    return
  }

  expect listed.int_at("absences.size") == expected.size
  for index, (from, until) in expected {
    expect listed.text_at("absences.{index}.start") == "{moment(from)}"
    expect listed.text_at("absences.{index}.end") == "{moment(until)}"
  }

  @model.delete_absence(who, expected.last() else return)
  expect @admin.delete("{path}/{listed.text_at("absences.{expected.size - 1}.id")}").status() == 204
}

fn expect_listed(reply: Reply, list: Str, held: [Held]) {
  expect reply.int_at("{list}.size") == held.size
  for index, one in held.sorted_by(each_one => each_one.place.start) {
    expect_shown(reply, "{list}.{index}.", one)
  }
}

fn Run.expect_same_records(self, who: Who) {
  listed = @person(who).api.get("/sessions?limit=200")
  if @shuts_out(who, listed) { return }
  expect_listed(listed, "sessions", @model.sessions_of(who))
  for student in Who.all { @expect_same_progress(who, student) }
}

// The reader is none for the admin.
fn Run.expect_same_progress(self, reader: Who?, who: Who) {
  progress = @api_of(reader).get("/students/{@person(who).id}/progress")
  (is_student, is_own_or_admin) = (@model.graduations.has(who), reader is none or reader == who)
  may_read = if is_student {
    is_own_or_admin or (reader is some(member) and @model.limits.has(member))
  } else {
    is_own_or_admin and @model.is_former_student(who)
  }

  expect progress.status() == if may_read { 200 } else { 404 }
  if not may_read { return }
  expect progress.contains("graduates_at") == is_student
  visible = @model.sessions_of(reader else who)
  ahead = visible.filter(one => one.place.student == who and @model.is_upcoming(one))
  expect_listed(progress, "upcoming_sessions", ahead)
  for index, technique in Technique.all {
    path = "requirements.{index}"
    expect progress.int_at("{path}.signed_off_minutes") == @model.signed_off(who, technique)
    expect progress.int_at("{path}.remaining_minutes") == @model.remaining(who, technique)
    expect progress.int_at("{path}.upcoming_minutes") == @model.upcoming(who, technique)
    expect progress.int_at("{path}.awaiting_minutes") == @model.awaiting(who, technique)
  }
}

pub type Small = Int where 0 <= it <= 20
pub type Few = Int where 0 <= it <= 4

// Times count from now, and sessions count back from the latest that was booked.
pub type Step =
  | book(Who, Offer, ahead: Small, patience: Small)
  | cancel(back: Small, by: Party)
  | sign_off(back: Small, share: Small)
  | pass(minutes: Small)
  | crash
  | require_minutes(Technique, Small)
  | offer(Offer, Recipe?)
  | set_mat(Mat, is_there: Bool)
  | graduate(Who, days: Few, ahead: Small)
  | remove_student(Who)
  | set_limit(Who, Few)
  | take_break(Who, ahead: Small, length: Small)
  | set_suspended(Who, Bool)
  | be_absent(Who, ahead: Small, length: Small, or_cancel: Bool)
  | come_back(Who)

fn Run.take_step(edit self, step: Step) {
  (now, latest) = (@model.now, @model.held.size - 1)
  match step {
    :book(client, offer, ahead, patience) => @book(client, offer, now + 1 + 2 * ahead, patience)
    :cancel(back, by) => @cancel(latest - back, by)
    :sign_off(back, share) => @sign_off(latest - back, share)
    :pass(minutes) => if minutes > 0 {
      @model.now += minutes
      wait_until(clock(@model.now))
    }
    :crash => {
      kill()
      start([])
    }
    :require_minutes(technique, amount) => @change(:require_minutes(technique, 15 * amount))
    :offer(offer, some(recipe)) => @change(:offer(offer, recipe))
    :offer(offer, none) => @change(:withdraw(offer))
    :set_mat(mat, is_there) => @change(if is_there { :add_mat(mat) } else { :remove_mat(mat) })

    // The student's days left go down within the next 100 minutes.
    :graduate(who, days, ahead) => @change(:enroll(who, now + days * day + 5 * ahead))
    :remove_student(who) => @change(:remove_student(who))
    :set_limit(who, limit) =>
      @change(if limit == 0 { :remove_teacher(who) } else { :hire(who, limit) })

    // A break of no length leaves two periods that touch.
    :take_break(who, ahead, length) => {
      from = now + 1 + 4 * ahead
      @change(:set_available(who, [(from + length, 700 + from), (0, from)]))
    }
    :set_suspended(who, is_out) => @change(if is_out { :suspend(who) } else { :lift(who) })

    // It may have begun up to ten minutes ago.
    :be_absent(who, ahead, length, or_cancel) => {
      from = now - 10 + 3 * ahead
      @record_absence(who, from, max(from, now) + 1 + 4 * length, or_cancel)
    }
    :come_back(who) => @delete_absence(who)
  }
}

pub fn compare(steps: [Step]) -> Run {
  var run = Run { admin: log_in_as_admin(), people: Who.all.map(who => sign_up(who.name)) }
  for change in opening { run.change(change) }
  expect run.change_statuses.all(status => status == 200)
  run.change_statuses.clear()

  wait_until("10:00")
  for step in steps { run.take_step(step) }
  for who in Who.all {
    run.expect_same_records(who)
    run.expect_same_progress(none, who)
  }

  expect_listed(run.admin.get("/sessions?limit=200"), "sessions", run.model.held)
  run
}
