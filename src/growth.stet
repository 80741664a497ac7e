// Which weights are likely. The figures are rules of thumb for beef cattle, and are meant to catch
// a mistyped weight, a mistaken tag or a sick animal without questioning ordinary ones.
import time
import ./animal { Animal, Weighing }
import ./terms { Kind, Pounds }

const calf_days = 365   // Until this age, an animal has to gain.
const grown_days = 730  // From this age, it gains only condition.

// Both ends are included.
pub data Range { low: Int, high: Int }

// What a range was worked out from.
pub type Basis = age(months: Int) | weighing(Weighing) | trip(Pounds)

pub data Expectation { range: Range, basis: Basis }

pub type PoundsPerDay = Decimal(1)

pub fn Range.has(self, pounds: Int) -> Bool { @low <= pounds <= @high }

fn Range.overlap(self, other: Range) -> Range {
  Range { low: max(@low, other.low), high: min(@high, other.high) }
}

// None of the animal's records may be later than `date`.
pub fn expected_weight(animal: Animal, date: time.Date) -> Expectation {
  require animal.born <= animal.latest_date() <= date

  // There's always a weight that passes without a question.
  claim result.range.low <= result.range.high

  // Losing a third of its weight is always questioned, and so is a digit that was left out.
  claim if animal.latest_pounds() is some(last) and last >= 100 { 3 * result.range.low > 2 * last }

  // So is gaining half on the same day, or since a weighing at two years or older.
  claim if animal.trip is some(trip) and trip.pounds >= 100 {
    2 * result.range.high < 3 * trip.pounds
  }

  claim if animal.trip is none
      and animal.last_weighing is some(last)
      and last.pounds >= 100
      and time.days_between(animal.born, last.date) >= 730 {
    2 * result.range.high < 3 * last.pounds
  }

  // An animal that was never weighed isn't let off.
  claim if animal.latest_pounds() is none { 40 <= result.range.low and result.range.high <= 3_000 }

  // However long ago it was weighed, it can't outgrow its kind unless it already nearly had.
  claim result.range.high <= (if animal.kind is :bull { 3_000 } else { 2_200 })
    or animal.latest_pounds() is some(last) and 2 * result.range.high < 3 * last

  // However small it was in its first six months, it's expected to have grown up by two years.
  claim if animal.trip is none
      and animal.last_weighing is some(last)
      and time.days_between(animal.born, last.date) <= 180
      and time.days_between(animal.born, date) >= 730 {
    result.range.low >= 400
  }

  if animal.trip is some(trip) {
    return Expectation { range: same_day(trip.pounds), basis: :trip(trip.pounds) }
  }

  usual = for_age(animal.kind, time.days_between(animal.born, date))
  last = animal.last_weighing
    else return Expectation { range: usual, basis: :age(animal.born.months_until(date)) }

  age_then = time.days_between(animal.born, last.date)
  grown = after_growth(last.pounds, age_then, time.days_between(last.date, date))

  // A known runt or giant is compared with itself, but a young one still has to grow up.
  usual_then = for_age(animal.kind, age_then)
  range = if usual_then.has(last.pounds) {
    grown.overlap(usual)
  } else if age_then < grown_days {
    grown.overlap(for_outlier(animal.kind, last.pounds, usual.low - usual_then.low))
  } else {
    grown
  }

  Expectation { range, basis: :weighing(last) }
}

// Feed, water and the scale itself move a weight by this much within a day.
fn same_day(pounds: Pounds) -> Range {
  slack = max(pounds / 20, 10)
  Range { low: max(pounds - slack, 1), high: pounds + slack }
}

table heaviest(kind: Kind) -> Int {
  :cow or :heifer => 2_000
  :steer          => 2_200
  :bull           => 3_000
}

fn for_age(kind: Kind, days_old: Int) -> Range {
  Range { low: min(40 + days_old * 3 / 4, 700), high: min(140 + 4 * days_old, heaviest(kind)) }
}

// The limits for a young runt or giant that weighed `pounds`. It has to keep up with the lightest
// of its age, who have since gained `least_gain`, and can't outgrow its kind. At both ends it has
// the leeway that an adult of that weight has over a year.
fn for_outlier(kind: Kind, pounds: Pounds, least_gain: Int) -> Range {
  as_adult = after_growth(pounds, grown_days, 365)
  Range { low: min(as_adult.low + least_gain, 700), high: max(as_adult.high, heaviest(kind)) }
}

// The range `days` after an animal weighed `pounds`, at the age of `days_old`.
fn after_growth(pounds: Pounds, days_old: Int, days: Int) -> Range {
  least_gain = if days_old < calf_days {
    min(days, calf_days - days_old) / 2
  } else {
    -min(2 * days, pounds / 5)
  }

  most_gain = if days_old < grown_days { 4 * days } else { min(3 * days, pounds * 3 / 10) }
  start = same_day(pounds)
  Range { low: max(start.low + least_gain, 1), high: start.high + most_gain }
}

// Returns none unless the animal was weighed on an earlier day.
pub fn daily_gain(animal: Animal, pounds: Pounds, date: time.Date) -> PoundsPerDay? {
  last = try animal.last_weighing
  days = time.days_between(last.date, date)
  if days <= 0 { return none }
  PoundsPerDay.units(10 * (pounds - last.pounds)).div(days, :half_even)
}
