// A slow model of the school, which is written from SPEC.md and NOTES.md and calls none of the
// server's code. model_driver.tests compares the server with it. Its times are minutes after 10:00
// on the scene's second day.

// Each recipe is spelled out a minute at a time: its technique's first letter, which is a capital
// while the teacher has to watch.
pub table Recipe | minutes: Str                                    | portions: [Int] {
  feet           | "FFFFFffffffffffffffffffffFFFFF"                | [30]
  mixed          | "BBBbbbbbbbbbbbbFFFFFFFFFFffffffffffffffffffFF" | [15, 10, 20]
  spine          | "BbbbbbbbbbbbbbbbBBBB"                          | [20]
}

pub type Technique = back | foot

fn Technique.is_spelled(self, letter: u8) -> Bool { letter.lower_ascii() == @name[0] }

fn Recipe.minutes_in(self, technique: Technique) -> Int {
  @minutes.bytes.count(letter => technique.is_spelled(letter))
}

// A name on the menu, under which the admin may put any recipe.
pub type Offer = short | long

// The admin adds them in this order, which mustn't be the one that settles a tie.
pub type Mat = window | door | yard | hall

// They join in this order, which isn't that of their names.
pub type Who = tom | tia | ty | sol | sam | sid | sue | ann | bo | cy

pub type Change =
  | require_minutes(Technique, minutes: Int)
  | offer(Offer, Recipe)
  | withdraw(Offer)
  | add_mat(Mat)
  | remove_mat(Mat)
  | enroll(Who, graduation: Int)
  | remove_student(Who)
  | hire(Who, limit: Int)
  | remove_teacher(Who)
  | set_available(Who, periods: List<(Int, Int)>)
  | suspend(Who)
  | lift(Who)

pub data Place { start: Int, student: Who, teacher: Who, mat: Mat }

pub data Held {
  client: Who,
  recipe: Recipe,
  place: Place,
  is_canceled: Bool = false,
  is_canceled_by_client: Bool = false,
  signed: List<Int>? = none,
}

fn Held.letter(self, minute: Int) -> u8? {
  if @is_canceled { none } else { @recipe.minutes.get(minute - @place.start) }
}

pub fn Held.end(self) -> Int { @place.start + @recipe.minutes.size }

fn Held.is_pending(self) -> Bool { not @is_canceled and @signed is none }

pub data Model {
  now: Int = 0,
  required: Map<Technique, Int> = Map(),
  menu: Map<Offer, Recipe> = Map(),
  mats: Set<Mat> = Set(),
  graduations: Map<Who, Int> = Map(),
  limits: Map<Who, Int> = Map(),
  periods: Map<Who, List<(Int, Int)>> = Map(),
  absences: Map<Who, List<(Int, Int)>> = Map(),
  suspended: Set<Who> = Set(),
  held: List<Held> = [],
}

fn Model.is_present(self, who: Who, minute: Int) -> Bool {
  @periods.get(who) is some(periods) and periods.any(((from, until)) => from <= minute < until)
}

fn Model.is_anyone_absent(self, session: Held) -> Bool {
  for who in [session.place.student, session.place.teacher] {
    for (from, until) in @absences.get(who) else [] {
      for minute in from..until {
        if session.letter(minute) is not none { return true }
      }
    }
  }

  false
}

// Whether every minute of this session is workable. `near` has it, and all that overlap it.
fn Model.is_workable(self, session: Held, near: [Held]) -> Bool {
  Place { start, student, teacher, mat } = session.place
  graduation = @graduations.get(student) else return false
  limit = @limits.get(teacher) else return false
  if not @mats.has(mat) or session.end() > graduation { return false }
  for minute in start..session.end() {
    if not @is_present(student, minute) or not @is_present(teacher, minute) { return false }
    running = near.filter(one => one.letter(minute) is not none)
    if running.count(one => one.place.mat == mat) > 1 { return false }
    if running.count(one => one.place.teacher == teacher) > limit { return false }
    for who in [session.client, student, teacher] {
      on_mats =
        running.count(one => one.client == who) + running.count(one => one.place.student == who)
      taught = running.filter(one => one.place.teacher == who)
      if on_mats + min(taught.size, 1) > 1 { return false }
      if taught.count(one => one.letter(minute) is some('A'..='Z')) > 1 { return false }
    }
  }

  true
}

// Returns the status that the server should give.
pub fn Model.change(edit self, change: Change) -> Int {
  var next = copy self
  status = next.apply(change)
  undercuts = @held.any(one => @is_upcoming(one) and not next.is_workable(one, @held))
  abandons = @held.any(one => one.is_pending() and not next.limits.has(one.place.teacher))
  mixes_roles = Who.all.any(who => {
    [next.graduations.has(who), next.limits.has(who), next.suspended.has(who)].count(it => it) > 1
  })

  if undercuts or abandons or mixes_roles { return 409 }
  self = next
  status
}

fn Model.apply(edit self, change: Change) -> Int {
  match change {
    :require_minutes(technique, minutes) => @required[technique] = minutes
    :offer(offer, recipe) => @menu[offer] = recipe
    :withdraw(offer) => return removal_status(@menu.swap_remove(offer) is not none)
    :add_mat(mat) => @mats.add(mat)
    :remove_mat(mat) => return removal_status(@mats.swap_remove(mat))
    :enroll(who, graduation) => {
      if not @graduations.has(who) { @clear_times(who) }
      @graduations[who] = graduation
    }
    :remove_student(who) => return removal_status(@graduations.swap_remove(who) is not none)
    :hire(who, limit) => {
      if not @limits.has(who) { @clear_times(who) }
      @limits[who] = limit
    }
    :remove_teacher(who) => return removal_status(@limits.swap_remove(who) is not none)
    :set_available(who, periods) => {
      if @suspended.has(who) { return 401 }
      if not @graduations.has(who) and not @limits.has(who) { return 404 }
      @periods[who] = periods
    }
    :suspend(who) => {
      @suspended.add(who)
      for edit one in @held {
        if one.client == who and @now < one.place.start { one.is_canceled = true }
      }

      return 204
    }
    :lift(who) => {
      _ = @suspended.swap_remove(who)
      return 204
    }
  }

  200
}

fn Model.clear_times(edit self, who: Who) {
  @periods[who] = []
  @absences[who] = []
}

fn removal_status(was_there: Bool) -> Int {
  if was_there { 204 } else { 404 }
}

pub fn Model.is_upcoming(self, one: Held) -> Bool { not one.is_canceled and one.end() > @now }

pub fn Model.has_too_many_bookings(self, client: Who) -> Bool {
  ahead = @held.filter(one => one.client == client and @now < one.place.start)
  ahead.count(one => one.is_pending() or one.is_canceled_by_client) >= 100
}

pub fn Model.upcoming(self, student: Who, technique: Technique) -> Int {
  ahead = @held.filter(one => one.place.student == student and @is_upcoming(one))
  ahead.sum(one => one.recipe.minutes_in(technique))
}

pub fn Model.awaiting(self, student: Who, technique: Technique) -> Int {
  ended =
    @held.filter(one => one.place.student == student and one.is_pending() and one.end() <= @now)
  ended.sum(one => one.recipe.minutes_in(technique))
}

fn Model.pending(self, student: Who, technique: Technique) -> Int {
  unsigned = @held.filter(one => one.place.student == student and one.is_pending())
  unsigned.sum(one => one.recipe.minutes_in(technique))
}

// Nobody is shown any others, not even a teacher in a student's progress.
pub fn Model.sessions_of(self, who: Who) -> List<Held> {
  @held.filter(one => [one.client, one.place.student, one.place.teacher].has(who))
}

pub fn Model.signed_off(self, student: Who, technique: Technique) -> Int {
  var total = 0
  for one in @held.filter(each_one => each_one.place.student == student) {
    var offset = 0
    for index, minutes in one.signed else [] {
      if technique.is_spelled(one.recipe.minutes[offset]) { total += minutes }
      offset += one.recipe.portions[index]
    }
  }

  total
}

pub fn Model.is_former_student(self, who: Who) -> Bool {
  not @graduations.has(who) and Technique.all.sum(technique => @signed_off(who, technique)) >= 1
}

pub fn Model.remaining(self, student: Who, technique: Technique) -> Int {
  max(@required[technique] - @signed_off(student, technique), 0)
}

// Whether the student is covered, their need over sixty days, which all of their days divide, and
// their pending minutes in the same techniques. It's none if they're never eligible.
fn Model.urgency(self, student: Who, recipe: Recipe) -> (Bool, Int, Int)? {
  graduation = try @graduations.get(student)
  var days = 0
  while @now + days * 24 * 60 < graduation { days += 1 }
  practiced = Technique.all.filter(technique => recipe.minutes_in(technique) > 0)
  if days == 0 or practiced.all(one => @remaining(student, one) == 0) { return none }
  is_covered = practiced.all(one => @pending(student, one) >= @remaining(student, one))
  if 60 % days != 0 { panic("the model counts at most six days") }
  need = practiced.sum(technique => @remaining(student, technique)) * 60 / days
  (is_covered, need, practiced.sum(technique => @pending(student, technique)))
}

// Tries every way to hold the session, and returns the one that NOTES.md ranks first.
pub fn Model.best_place(self, client: Who, recipe: Recipe, starts: [Int]) -> Place? {
  var best: ((Bool, Int, Int, Int, Int, Int, Text), Place)? = none
  for student in Who.all {
    (is_covered, need, booked) = @urgency(student, recipe) else continue
    for start in starts {
      near =
        @held.filter(one => one.place.start < start + recipe.minutes.size and start < one.end())
      for teacher, _ in @limits {
        for mat in @mats {
          rank = (is_covered, -need, start, booked, Int(student), Int(teacher), Text(mat.name))
          if best is some((better, _)) and better < rank { continue }
          new = Held { client, recipe, place: Place { start, student, teacher, mat } }
          if @is_workable(new, near + [new]) and not @is_anyone_absent(new) {
            best = (rank, new.place)
          }
        }
      }
    }
  }

  best.map(((_, place)) => place)
}

// The session that's at this index with someone else in this person's place, if anyone can take it.
fn Model.with_stand_in(self, index: Int, absent: Who) -> Held? {
  var others = copy @held, best: ((Bool, Int, Int), Held)? = none
  was = others.remove(index)
  for who in Who.all {
    var new = copy was
    if was.place.teacher == absent { new.place.teacher = who } else { new.place.student = who }
    if @is_anyone_absent(new) or not @is_workable(new, others + [new]) { continue }
    if was.place.teacher == absent { return new }

    (is_covered, need, booked) = @urgency(who, was.recipe) else continue
    rank = (is_covered, -need, booked)
    if best is some((better, _)) and better <= rank { continue }
    best = (rank, new)
  }

  best.map(((_, new)) => new)
}

// Sessions are given by their indexes in `held`.
pub type Answer = settled(List<Int>) | no_stand_in(Int) | no_role

pub fn Model.record_absence(edit self, who: Who, from: Int, until: Int, or_cancel: Bool) -> Answer {
  if not @graduations.has(who) and not @limits.has(who) { return :no_role }
  var next = copy self, affected = List<Int>()
  next.absences.get_or_insert(who, []).push((from, until))
  for start in @now + 1..until {
    for index, one in @held {
      is_theirs = one.place.student == who or one.place.teacher == who
      if one.place.start != start or one.end() <= from or not is_theirs or not one.is_pending() {
        continue
      }

      affected.push(index)
      if next.with_stand_in(index, who) is some(new) {
        next.held[index] = new
      } else if or_cancel {
        next.held[index].is_canceled = true
      } else {
        return :no_stand_in(index)
      }
    }
  }

  self = next
  :settled(affected)
}

// Those that haven't ended, by start.
pub fn Model.listed_absences(self, who: Who) -> List<(Int, Int)> {
  (@absences.get(who) else []).filter(((_, until)) => until > @now).sorted_by(((from, _)) => from)
}

pub fn Model.delete_absence(edit self, who: Who, period: (Int, Int)) {
  _ = @absences[who].remove(@absences[who].find(period) else panic("they have that absence"))
}
