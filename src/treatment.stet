// A treatment is what a client books: one portion after another, each in a single technique.
import json { Json }
import ./name { Name }
import ./spans { Minute, Span }

pub const max_minutes = 480
pub const max_portions = 20

pub type Length = Int where 1 <= it <= max_minutes

pub data Portion { technique: Name, minutes: Length, assessed: Bool = false }
pub type Portions = List<Portion> where 1 <= it.size <= max_portions

// The opening and the close aren't extra time. They're the first and last minutes of the portions.
pub data Treatment { opening_minutes: Length, closing_minutes: Length, portions: Portions }
  where opening_minutes + closing_minutes
      <= portions.sum(portion => portion.minutes)
      <= max_minutes,
    "must last at least as long as its opening and its close, and at most 480 minutes"

pub Portion is Json
pub Treatment is Json

pub fn Treatment.minutes(self) -> Length { @portions.sum(portion => portion.minutes) }

pub fn Treatment.span(self, start: Minute) -> Span { Span { start, end: start + @minutes() } }

// When the teacher has to be at the mat: the opening, each assessed portion, and then the close.
pub fn Treatment.observations(self, start: Minute) -> List<Span> {
  claim every minute: Minute {
    result.any(span => span.has(minute)) == @needs_teacher(minute - start)
  }

  var spans: List<Span> = [Span { start, end: start + @opening_minutes }], at = start
  for done, portion in @portions {
    invariant at == start + @minutes_before(done)
    invariant every minute: Minute {
      spans.any(span => span.has(minute))
        == (start <= minute < start + @opening_minutes
          or any index in 0..done { @is_assessing(index, minute - start) })
    }

    if portion.assessed { spans.push(Span { start: at, end: at + portion.minutes }) }
    at += portion.minutes
  }

  spans.push(Span { start: at - @closing_minutes, end: at })
  spans
}

// The spec's rule, for the minute that's `offset` into a session.
pub spec fn Treatment.needs_teacher(self, offset: Int) -> Bool {
  length = @minutes_before(@portions.size)
  0 <= offset < @opening_minutes
    or length - @closing_minutes <= offset < length
    or any index in 0..@portions.size { @is_assessing(index, offset) }
}

spec fn Treatment.is_assessing(self, index: Int, offset: Int) -> Bool {
  @portions[index].assessed and @minutes_before(index) <= offset < @minutes_before(index + 1)
}

spec fn Treatment.minutes_before(self, index: Int) -> Int {
  @portions[..index].sum(portion => portion.minutes)
}
