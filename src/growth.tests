import ./animal { Trip }
import ./terms { rest }

const today: time.Date = time.Date { year: 2026, month: 10, day: 15 }

fn days_ago(days: Int) -> time.Date { today.plus_days(-days) else panic("that's a date") }

fn unweighed(kind: Kind, days_old: Int) -> Animal {
  Animal { tag: "1", kind, born: days_ago(days_old) }
}

fn weighed(kind: Kind, days_old: Int, pounds: Pounds, days_since: Int) -> Animal {
  Animal {
    ..unweighed(kind, days_old),
    last_weighing: Weighing { pounds, date: days_ago(days_since) },
  }
}

fn likely(animal: Animal) -> (Int, Int) {
  range = expected_weight(animal, today).range
  (range.low, range.high)
}

test "an animal that was never weighed is judged by its age and kind" {
  expect likely(unweighed(:heifer, 0)) == (40, 140)
  expect likely(unweighed(:steer, 200)) == (190, 940)
  expect likely(unweighed(:cow, 3_000)) == (700, 2_000)
  expect likely(unweighed(:steer, 3_000)) == (700, 2_200)
  expect likely(unweighed(:bull, 700_000)) == (700, 3_000)
}

test "a calf has to gain, a yearling may slip, and a grown animal stays near its weight" {
  expect likely(weighed(:steer, 200, 300, 100)) == (335, 715)
  expect likely(weighed(:steer, 500, 800, 100)) == (600, 1_240)
  expect likely(weighed(:cow, 3_000, 1_200, 10)) == (1_120, 1_290)
  expect likely(weighed(:cow, 3_000, 1_200, 365)) == (900, 1_620)
}

test "an old birth weight doesn't excuse an odd adult, but a known runt isn't asked about again" {
  expect likely(weighed(:cow, 3_000, 80, 3_000)) == (700, 2_000)
  expect likely(weighed(:cow, 3_000, 500, 100)) == (375, 675)
}

test "a young runt or giant is compared with itself, but has to grow into an adult of its kind" {
  expect likely(weighed(:steer, 200, 35, 200)) == (168, 845)
  expect likely(weighed(:steer, 200, 600, 100)) == (620, 1_030)
  expect likely(weighed(:cow, 3_000, 35, 3_000)) == (678, 2_000)
  expect likely(weighed(:bull, 3_000, 145, 3_000)) == (700, 3_000)
  expect likely(weighed(:steer, 1_500, 1_800, 1_100)) == (1_350, 2_430)
}

test "whatever an animal weighed, the same again that day isn't asked about" (
  kind: Kind,
  days_old: u16,
  pounds: Pounds,
) {
  expect expected_weight(weighed(kind, days_old, pounds, 0), today).range.has(pounds)
}

test "a second trip is compared with the first" {
  cow = Animal { ..weighed(:cow, 3_000, 1_200, 365), trip: Trip { pounds: 1_000, pen: rest } }
  expect likely(cow) == (950, 1_050)
}

expect daily_gain(weighed(:steer, 200, 300, 100), 515, today) == 2.2
expect daily_gain(weighed(:steer, 200, 300, 0), 305, today) is none
