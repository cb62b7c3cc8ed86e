// Why someone is on the away list and on which days, and which of their entries speaks for a day.
import json { Json }
import time
import ./story { Reason }

pub type Weekday = monday | tuesday | wednesday | thursday | friday | saturday | sunday

pub fn Weekday.label(self) -> Text { @name[..1].upper_ascii() + @name[1..3] }

// Both days are included. With no weekdays, it applies to every day.
pub data Absence {
  reason: Reason,
  first_day: time.Date,
  last_day: time.Date,
  weekdays: List<Weekday> = [],
}

pub Absence is Json

pub fn Absence.covers(self, day: time.Date) -> Bool {
  claim result
    == (time.days_between(@first_day, day) >= 0
      and time.days_between(day, @last_day) >= 0
      and (@weekdays.is_empty() or any chosen in @weekdays { Int(chosen) + 1 == day.weekday() }))

  @first_day.day_number() <= day.day_number() <= @last_day.day_number()
    and (@weekdays.is_empty() or @weekdays.any(it => Int(it) + 1 == day.weekday()))
}

pub fn Absence.days_apart(self) -> Int { time.days_between(@first_day, @last_day) }

pub table Flaw | message: Str {
  backward     | "The last day is before the first."
  too_long     | "The first and last days can be at most 366 days apart."
  no_day       | "None of those weekdays falls between the first and last days."
}

// Why it can't go on the list.
pub fn Absence.flaw(self) -> Flaw? {
  if @days_apart() < 0 { return :backward }
  if @days_apart() > 366 { return :too_long }
  if not @first_day.through(@last_day).any(day => @covers(day)) { return :no_day }
  none
}

// Each set of weekdays has one spelling, so that identical entries are equal.
pub fn Absence.tidied(self) -> Absence {
  claim every day: time.Date { result.covers(day) == @covers(day) }
  claim result == Absence { ..self, weekdays: result.weekdays }

  if Weekday.all.all(it => @weekdays.has(it)) { return Absence { ..self, weekdays: [] } }
  Absence { ..self, weekdays: Weekday.all.filter(it => @weekdays.has(it)) }
}

// `absences` are one person's, in the order that they were added.
pub fn reason_on(day: time.Date, absences: [Absence]) -> Reason? {
  claim (result is none) == every absence in absences { not absence.covers(day) }

  // It's from the shortest that covers the day, and from the last of those.
  claim if result is some(reason) {
    any i, chosen in absences {
      chosen.reason == reason and chosen.covers(day) and every j, other in absences {
        not other.covers(day)
          or chosen.days_apart() < other.days_apart()
          or (chosen.days_apart() == other.days_apart() and j <= i)
      }
    }
  }

  var best: Size? = none
  for done, absence in absences {
    invariant if best is some(i) {
      i < done and absences[i].covers(day) and every j in 0..done {
        not absences[j].covers(day)
          or absences[i].days_apart() < absences[j].days_apart()
          or (absences[i].days_apart() == absences[j].days_apart() and j <= i)
      }
    } else {
      every j in 0..done { not absences[j].covers(day) }
    }

    is_beaten = best is some(i) and absences[i].days_apart() < absence.days_apart()
    if absence.covers(day) and not is_beaten { best = done }
  }

  absences[try best].reason
}
