// What the ranch knows about one animal.
import glob
import time
import server/store
import ./sorting { Chooser, Sorting }
import ./terms { Kind, Label, Pen, Pounds, Reading, Tag }

pub data Weighing { pounds: Pounds, date: time.Date }

// What an animal weighed in the chute, and the pen that it was put in.
pub data Trip {
  pounds: Pounds,
  pen: Pen,
  chose_pen: Bool = false,  // A mark, as sorting.stet explains.
  // Its mother, if the chute weaned it on this trip or an earlier one, until a PAIR of it.
  weaned_from: Tag? = none,
  mother_serial: Int = 0,       // Which animal had that tag. Only the trip that weaned it says.
  resorted_pair: Bool = false,  // A mark.
}

// A trip that a later entry replaced, kept so that UNDO can bring it back. The other two are marks.
pub data EarlierTrip { trip: Trip, sorting: Sorting?, overruled_put: Sorting? = none }

// Only means something for the trip of a family's head.
pub fn EarlierTrip.overruled_pin(self) -> Bool { @overruled_put is some(put) and put.may_pin() }

pub data Animal {
  tag: Tag,
  // Tells it from the others that have had its tag. Those from before serial numbers all have 0.
  serial: Int = 0,
  kind: Kind,
  born: time.Date,
  holds: List<Label> = [],  // The reasons that it mustn't be sold.
  last_weighing: Weighing? = none,  // From before this session.
  trip: Trip? = none,  // Its latest in this session. Only this one counts, so none counts twice.
  earlier_trips: List<EarlierTrip> = [],  // Its others in this session, oldest first.
  has_dropped_trips: Bool = false,  // It made still earlier ones, which there was no room for.
  is_put: Bool = false,  // A mark, as sorting.stet explains.
} where trip is not none or (earlier_trips.is_empty() and not has_dropped_trips and not is_put)

pub fn Animal.is_held(self) -> Bool { not @holds.is_empty() }

pub fn Animal.is_through(self) -> Bool { @trip is not none }

// Returns the mother of a calf that the chute weaned in this session.
pub fn Animal.weaned_from(self) -> Tag? { @trip?.weaned_from }

pub fn Animal.end_weaning(edit self) {
  if edit @trip is some(trip) { trip.weaned_from = none }
}

pub fn Animal.fits(self, reading: Reading) -> Bool {
  // A `?` is any one character, a `*` is any number of them, and the rest have to be the same.
  claim result == glob.matches_bytewise(reading, @tag)

  glob.matches_wildcard(reading, @tag)
}

// The latest date that's recorded for this animal, before this session.
pub fn Animal.latest_date(self) -> time.Date { @last_weighing?.date else @born }

pub fn Animal.latest_pounds(self) -> Pounds? { @trip?.pounds else @last_weighing?.pounds }

pub fn Animal.trip_pounds(self) -> Int {
  @trip?.pounds else panic("only an animal that's through is in a pen")
}

// ## Saved records

pub EarlierTrip is store.Row {
  version = 2

  fn upgrade(take old: EarlierTripV1) -> EarlierTrip {
    EarlierTrip {
      trip: old.trip,
      sorting: old.family_pen.map(pen => old.sorting_in(pen)),
      overruled_put: old.put_in.map(pen => old.sorting_in(pen)),
    }
  }
}

// An EarlierTrip as it was saved before there was a Sorting. Keep it while any backup may have one.
data EarlierTripV1 {
  trip: Trip,
  family_pen: Pen?,
  sorted_as_single: Bool = false,
  chosen_by: Chooser = :unnoted,
  put_in: Pen? = none,
}

pub EarlierTripV1 is store.Row

fn EarlierTripV1.sorting_in(self, pen: Pen) -> Sorting {
  Sorting { pen, as_single: @sorted_as_single, chosen_by: @chosen_by }
}
