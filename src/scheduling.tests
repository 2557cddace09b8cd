// Compares the whole server with the model, on the steps that model_driver.tests can take.
import random
import server/scenarios
import ./model { Mat, Offer, Place, Recipe, Technique, Who }
import ./model_driver { Party, Step, compare }
import ./scenes { with_server }

with scenarios

type Steps = List<Step> where it.size <= 30

test "the server agrees with the model" (steps: Steps) {
  with_server(() => { _ = compare(steps) })
}

fn pick<T: Copy>(edit rng: random.Rng, choices: [T]) -> T { choices[rng.below(choices.size)] }

fn busy_round(edit rng: random.Rng) -> List<Step> {
  var steps = List<Step>()
  for _ in 0..6 {
    (client, offer) = (pick(edit rng, Who.all), pick(edit rng, Offer.all))
    steps.push(:book(client, offer, rng.below(21), rng.below(21)))
  }

  steps.push(:cancel(rng.below(8), :client))
  for back in 4..10 { steps.push(:sign_off(back, rng.below(21))) }
  steps + [:pass(rng.below(21))]
}

// Generated steps seldom fill the school or finish a requirement.
test "the server agrees with the model through a busy day" {
  set_time_limit(120s)
  var rng = random.new(each(1..=4)), steps = List<Step>()
  for _ in 0..30 { steps += busy_round(edit rng) }
  with_server(() => {
    held = compare(steps).model.held
    expect held.size >= 20 and held.count(one => one.signed is not none) >= 5
  })
}

// The students are soon all covered, until a cancellation or a late sign-off uncovers one.
test "the server agrees with the model through a busy day with more clients than need" {
  set_time_limit(120s)
  var rng = random.new(each(1..=3)), steps: List<Step> = [:require_minutes(:foot, 2)]
  for round in 0..30 {
    steps += busy_round(edit rng).filter(step => step is not :sign_off(_, _) or round >= 24)
  }

  with_server(() => { expect compare(steps).model.held.size >= 20 })
}

// Most of these keep people in their roles, or the school would soon have nobody to book.
fn some_change(edit rng: random.Rng) -> Step {
  (student, teacher) = (pick<Who>(edit rng, [:sol, :sam, :sid, :sue]), Who.all[rng.below(3)])
  (anyone, small, few) = (pick(edit rng, Who.all), rng.below(21), rng.below(5))
  match rng.below(12) {
    0 => :require_minutes(pick(edit rng, Technique.all), small)
    1 => :offer(pick(edit rng, Offer.all), Recipe.all.get(rng.below(4)))
    2 | 3 => :set_mat(pick(edit rng, Mat.all), rng.below(2) == 0)
    4 | 5 => :graduate(student, few, small)
    6 | 7 => :set_limit(teacher, few)
    8 | 9 => :take_break(anyone, small, rng.below(3) * rng.below(11))
    10 => :remove_student(anyone)
    else => if small < 10 { :graduate(anyone, few, small) } else { :set_limit(anyone, few) }
  }
}

test "the server agrees with the model through a busy day on which the school keeps changing" {
  set_time_limit(120s)
  var rng = random.new(each(1..=8)), steps = List<Step>()
  for _ in 0..30 {
    steps += busy_round(edit rng)
    for _ in 0..4 { steps.push(some_change(edit rng)) }
  }

  with_server(() => {
    run = compare(steps)
    expect run.model.held.size >= 20
    for status in [200, 204, 404, 409] { expect run.change_statuses.has(status) }
  })
}

test "the server agrees with the model through a busy day on which members are suspended" {
  set_time_limit(120s)
  var rng = random.new(each(1..=3)), steps = List<Step>()
  for _ in 0..30 {
    steps += busy_round(edit rng)
    steps.push(some_change(edit rng))
    for is_out in [true, false, false] {
      steps.push(:set_suspended(pick(edit rng, Who.all), is_out))
    }
  }

  with_server(() => { expect compare(steps).model.held.size >= 20 })
}

test "the server agrees with the model through a busy day on which people are absent" {
  set_time_limit(120s)
  var rng = random.new(each(1..=6))

  // Tom and Ty stay all day, or Tia would seldom have a colleague.
  var steps: List<Step> = [:take_break(:tom, 0, 0), :take_break(:ty, 0, 0)]
  for _ in 0..30 {
    steps += busy_round(edit rng)
    steps.push(some_change(edit rng))
    for _ in 0..3 {
      who = Who.all[rng.below(8)]
      steps.push(:be_absent(who, rng.below(21), rng.below(21), rng.below(3) == 0))
      if rng.below(4) > 0 { steps.push(:come_back(who)) }
    }
  }

  with_server(() => {
    outcomes = compare(steps).absence_outcomes
    for outcome in ["handed_over by a teacher", "handed_over by a student", "no_stand_in"] {
      expect outcomes.has(outcome)
    }

    expect outcomes.any(outcome => outcome.starts_with("canceled"))
  })
}

// Some are signed off only after they've left, and some for no minutes at all.
test "the server agrees with the model after a busy day at whose end the students leave" {
  set_time_limit(120s)
  var rng = random.new(each(1..=4)), steps = List<Step>()
  for _ in 0..8 { steps += busy_round(edit rng) }
  for _ in 0..6 { steps.push(:pass(20)) }
  for student in [Who.sol, Who.sam, Who.sid, Who.sue] { steps.push(:remove_student(student)) }
  for back in 0..6 { steps.push(:sign_off(back, rng.below(2) * rng.below(21))) }
  steps += [:set_limit(:sam, 1), :require_minutes(:foot, rng.below(21)), :crash]
  with_server(() => {
    left = compare(steps).model
    expect Who.all.any(who => left.is_former_student(who))
  })
}

fn some_cancellation(edit rng: random.Rng) -> List<Step> {
  match rng.below(6) {
    0 => [:set_suspended(:ann, true), :set_suspended(:ann, false)]
    1 | 2 => [:be_absent(:tia, 0, 20, true), :come_back(:tia)]
    else => [:cancel(rng.below(2), pick(edit rng, Party.all))]
  }
}

// Ann begins by canceling 97 sessions at minute 41, which the last rounds reach.
test "the server agrees with the model on a client who is close to her limit" {
  set_time_limit(120s)
  var rng = random.new(each(1..=4)), steps: List<Step> = [:set_limit(:tom, 0), :set_limit(:ty, 0)]
  for _ in 0..97 { steps += [:book(:ann, :short, 20, 0), :cancel(0, :client)] }
  for round in 0..45 {
    for _ in 0..2 { steps.push(:book(:ann, :short, rng.below(21), 20)) }
    steps += some_cancellation(edit rng)
    steps.push(if round % 15 == 0 { :crash } else { :pass(1) })
  }

  with_server(() => {
    run = compare(steps)
    expect run.bookings_over_limit > 0 and run.absence_outcomes.has("canceled by a teacher")
  })
}

fn places(steps: [Step]) -> List<Place> { compare(steps).model.held.map(one => one.place) }

test "ties go to the student and the teacher who joined first, and to the first mat by name" {
  with_server(() => {
    expect places([
      :book(:ann, :short, 20, 0),
      :book(:bo, :short, 20, 0),
      :book(:cy, :short, 20, 0),
    ])
      == [
        Place { start: 41, student: :sam, teacher: :tom, mat: :door },
        Place { start: 41, student: :sol, teacher: :tia, mat: :hall },
        Place { start: 41, student: :sid, teacher: :ty, mat: :window },
      ]
  })
}

// Sol and Sid have the same need, and Sol joined first.
test "stand-ins with equal needs take turns, beginning with the one who joined first" {
  with_server(() => {
    booked = places([
      :remove_student(:sue),
      :require_minutes(:foot, 20),
      :book(:ann, :short, 10, 0),
      :pass(20),
      :book(:ann, :short, 15, 0),
      :be_absent(:sam, 0, 20, false),
    ])

    expect booked.map(place => place.student) == [:sol, :sid]
  })
}

// Sam has three days left. Sid has three until minute 5, and loses the tie, but then has two.
test "a student's days left go down in the very minute that a whole number of days remain" {
  (minutes, neediest) = each((4, Who.sam), (5, Who.sid))
  with_server(() => {
    booked = places([:graduate(:sid, 2, 1), :pass(minutes), :book(:ann, :short, 0, 0)])
    expect booked.map(place => place.student) == [neediest]
  })
}
