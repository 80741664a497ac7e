// What the ranch knows about one animal.
import glob
import time
import ./terms { Kind, Pounds, Reading, Tag }

pub data Weighing { pounds: Pounds, date: time.Date }

pub data Animal { tag: Tag, kind: Kind, born: time.Date, last_weighing: Weighing? = none }

pub fn Animal.fits(self, reading: Reading) -> Bool { glob.matches_wildcard(reading, @tag) }

// The latest date that's recorded for this animal.
pub fn Animal.latest_date(self) -> time.Date { @last_weighing?.date else @born }
