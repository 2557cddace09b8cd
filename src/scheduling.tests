// Compares the whole server with a slow model that's written from SPEC.md and NOTES.md, and calls
// none of the server's code. The model's times are minutes after 10:00 on the scene's second day.
import random
import server/scenarios { Reply, kill, start }
import ./scenes {
  Person, add_mat, at, cancel_as, log_in_as_admin, require_minutes, sign_off_as, sign_up,
  wait_until, with_server,
}

with scenarios

// Each treatment is spelled out a minute at a time: its technique's first letter, which is a
// capital while the teacher has to watch.
table Offer | minutes: Str                                    | portions: [Int] {
  feet      | "FFFFFffffffffffffffffffffFFFFF"                | [30]
  mixed     | "BBBbbbbbbbbbbbbFFFFFFFFFFffffffffffffffffffFF" | [15, 10, 20]
}

const offer_bodies = [
  `{"opening_minutes":5,"closing_minutes":5,"portions":[{"technique":"foot","minutes":30}]}`,
  `{"opening_minutes":3,"closing_minutes":2,"portions":[{"technique":"back","minutes":15},{"technique":"foot","minutes":10,"assessed":true},{"technique":"foot","minutes":20}]}`,
]

const requirements: List<(u8, Int)> = [('b', 40), ('f', 150)]

// The admin adds them in this order, which mustn't be the one that settles a tie.
const mat_names = ["window", "door", "yard", "hall"]

// `limit` is a teacher's, and `days` is a student's days to graduation. Clients have neither. They
// join in this order, which isn't that of their names, and get their roles in the opposite one.
table Who | limit: Int | days: Int | from: Int | until: Int {
  tom     | 1          | 0         | 30        | 200
  tia     | 3          | 0         | 0         | 600
  ty      | 2          | 0         | 10        | 100
  sol     | 0          | 4         | 20        | 600
  sam     | 0          | 3         | 0         | 600
  sid     | 0          | 4         | 0         | 600
  sue     | 0          | 2         | 45        | 300
  ann     | 0          | 0         | 0         | 0
  bo      | 0          | 0         | 0         | 0
  cy      | 0          | 0         | 0         | 0
}

data Place { start: Int, student: Who, teacher: Who, mat: Text }

data Held {
  client: Who,
  offer: Offer,
  place: Place,
  is_canceled: Bool = false,
  signed: List<Int>? = none,
}

fn Held.letter(self, minute: Int) -> u8? {
  if @is_canceled { none } else { @offer.minutes.get(minute - @place.start) }
}

fn Held.end(self) -> Int { @place.start + @offer.minutes.size }

// Whether one more session leaves every minute workable.
fn has_room(held: [Held], new: Held) -> Bool {
  for minute in new.place.start..new.end() {
    running = (held + [new]).filter(one => one.letter(minute) is not none)
    if running.count(one => one.place.mat == new.place.mat) > 1 { return false }
    for who in Who.all {
      on_mats =
        running.count(one => one.client == who) + running.count(one => one.place.student == who)
      taught = running.filter(one => one.place.teacher == who)
      if on_mats + min(taught.size, 1) > 1 or taught.size > who.limit { return false }
      if taught.count(one => one.letter(minute) is some('A'..='Z')) > 1 { return false }
    }
  }

  true
}

fn remaining(held: [Held], student: Who, technique: u8, required: Int) -> Int {
  var left = required
  for one in held.filter(each_one => each_one.place.student == student) {
    var offset = 0
    for index, minutes in one.signed else [] {
      if one.offer.minutes[offset].lower_ascii() == technique { left -= minutes }
      offset += one.offer.portions[index]
    }
  }

  max(left, 0)
}

// The student's need over twelve days, which all of their days divide, and their upcoming minutes
// in the same techniques. It's none if they aren't eligible.
fn urgency(held: [Held], student: Who, offer: Offer, now: Int) -> (Int, Int)? {
  ahead =
    held.filter(one => one.place.student == student and not one.is_canceled and one.end() > now)
  var total = 0, total_booked = 0, is_eligible = false
  for (technique, required) in requirements {
    if not offer.minutes.lower_ascii().has(technique) { continue }
    left = remaining(held, student, technique, required)
    booked =
      ahead.sum(one => one.offer.minutes.bytes.count(letter => letter.lower_ascii() == technique))
    total += left
    total_booked += booked
    if booked < left { is_eligible = true }
  }

  if is_eligible { (total * 12 / student.days, total_booked) } else { none }
}

// Tries every way to hold the session, and returns the one that NOTES.md ranks first.
fn best_place(held: [Held], client: Who, offer: Offer, starts: [Int], now: Int) -> Place? {
  var best: ((Int, Int, Int, Int, Int, Text), Place)? = none
  for first in starts {
    end = first + offer.minutes.size
    near = held.filter(one => one.place.start < end and first < one.end())
    present = Who.all.filter(who => who.from <= first and end <= who.until)
    for student in present.filter(who => who.days > 0) {
      (need, booked) = urgency(held, student, offer, now) else continue
      for teacher in present.filter(who => who.limit > 0) {
        for mat in mat_names {
          rank = (-need, first, booked, Int(student), Int(teacher), Text(mat))
          if best is some((better, _)) and better < rank { continue }
          place = Place { start: first, student, teacher, mat }
          if has_room(near, Held { client, offer, place }) { best = (rank, place) }
        }
      }
    }
  }

  best.map(((_, place)) => place)
}

fn clock(minute: Int) -> Text { "{10 + minute / 60}:{(minute % 60).zero_pad(2)}" }

fn open_modeled_school() -> List<Person> {
  admin = log_in_as_admin()
  require_minutes(admin, "back", 40)
  require_minutes(admin, "foot", 150)
  for offer in Offer.all {
    expect admin.put("/treatments/{offer.name}", offer_bodies[Int(offer)]).status() == 200
  }

  for mat in mat_names { add_mat(admin, mat) }
  people = Who.all.map(who => sign_up(who.name))
  for who in Who.all.reversed() {
    if who.limit + who.days == 0 { continue }
    person = people[Int(who)]
    enrolled = if who.limit > 0 {
      admin.put("/teachers/{person.id}", "\{\"max_students\":{who.limit}}")
    } else {
      admin.put(
        "/students/{person.id}",
        "\{\"graduates_at\":\"2027-03-0{2 + who.days}T00:00:00Z\"}",
      )
    }

    expect enrolled.status() == 200
    expect person.set_available(clock(who.from), clock(who.until)).status() == 200
  }

  people
}

type Small = Int where 0 <= it <= 20

type Step =
  | book(Who, Offer, Small, Small)
  | cancel(Small)
  | sign_off(Small, Small)
  | pass(Small)
  | crash

type Steps = List<Step> where it.size <= 30

fn compare(steps: [Step]) -> List<Held> {
  people = open_modeled_school()
  wait_until("10:00")
  var held = List<Held>(), replies = List<Reply>(), now = 0
  for step in steps {
    match step {
      :book(client, offer, ahead, patience) => {
        starts = List.filled_by(patience + 1, late => now + 1 + 2 * ahead + late)
        best = best_place(held, client, offer, starts, now)
        reply = people[Int(client)].book(clock(starts[0]), clock(starts[patience]), offer.name)
        expect reply.status() == if best is none { 409 } else { 201 }
        place = best else continue
        expect_shown(reply, place)
        held.push(Held { client, offer, place })
        replies.push(reply)
      }
      :cancel(back) => if edit held.get(held.size - 1 - back) is some(one) {
        status = cancel_as(people[Int(one.client)].api, replies[replies.size - 1 - back]).status()
        is_over = one.is_canceled or one.signed is not none
        expect status == if is_over { 409 } else if one.place.start <= now { 403 } else { 200 }
        if status == 200 { one.is_canceled = true }
      }
      :sign_off(back, share) => if edit held.get(held.size - 1 - back) is some(one) {
        minutes = one.offer.portions.map(length => length * share / 20)
        status = sign_off_as(
          people[Int(one.place.teacher)].api,
          replies[replies.size - 1 - back],
          minutes,
        ).status()
        expect status == if one.is_canceled or now < one.end() { 409 } else { 200 }
        if status == 200 { one.signed = minutes }
      }
      :pass(minutes) => {
        now += minutes
        if minutes > 0 { wait_until(clock(now)) }
      }
      :crash => {
        kill()
        start([])
      }
    }
  }

  for who in Who.all.filter(each_one => each_one.days > 0) {
    shown = people[Int(who)].api.get("/students/{people[Int(who)].id}/progress")
    for index, (technique, required) in requirements {
      expect shown.int_at("requirements.{index}.remaining_minutes")
        == remaining(held, who, technique, required)
    }
  }

  held
}

fn expect_shown(reply: Reply, place: Place) {
  expect reply.text_at("start") == at(clock(place.start))
  expect reply.text_at("student.name") == place.student.name
  expect reply.text_at("teacher.name") == place.teacher.name
  expect reply.text_at("mat") == place.mat
}

test "the server agrees with the model" (steps: Steps) {
  with_server(() => { _ = compare(steps) })
}

// Generated steps seldom fill the school or finish a requirement.
test "the server agrees with the model through a busy day" {
  set_time_limit(120s)
  var rng = random.new(each(1..=4)), steps = List<Step>()
  for _ in 0..30 {
    for _ in 0..6 {
      steps.push(
        :book(
          Who.all[rng.below(Who.all.size)],
          Offer.all[rng.below(2)],
          rng.below(21),
          rng.below(21),
        )
      )
    }

    steps.push(:cancel(rng.below(8)))
    for back in 4..10 { steps.push(:sign_off(back, rng.below(21))) }
    steps.push(:pass(rng.below(21)))
  }

  with_server(() => {
    held = compare(steps)
    expect held.size >= 20 and held.count(one => one.signed is not none) >= 5
  })
}

test "ties go to the student and the teacher who joined first, and to the first mat by name" {
  with_server(() => {
    held = compare([:book(:ann, :feet, 20, 0), :book(:bo, :feet, 20, 0), :book(:cy, :feet, 20, 0)])
    expect held.map(one => one.place) == [
      Place { start: 41, student: :sam, teacher: :tom, mat: "door" },
      Place { start: 41, student: :sol, teacher: :tia, mat: "hall" },
      Place { start: 41, student: :sid, teacher: :ty, mat: "window" },
    ]
  })
}
