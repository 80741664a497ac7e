// Counts a session. Nothing keeps a running total, so the counts can't drift from the animals.
import ./animal { Animal }
import ./family { Family }
import ./terms { Pen }

// An animal, and the pen that it belongs in if it's through.
pub type Place { pub readonly animal: Animal, pub readonly pen: Pen }
  claim @animal.holds.size == 0 or @pen.use is not :sale

pub data Tally { pens: Map<Pen, List<Place>>, missing: List<Place> }

// What the animals that are through and belong in `pen` weighed on their latest trips.
pub spec fn pounds_in(families: [Family], pen: Pen) -> Int {
  families.sum(family => {
    family.members.sum(animal => if family.pen() == pen { animal.trip?.pounds else 0 } else { 0 })
  })
}

// How many of them there are.
pub spec fn head_in(families: [Family], pen: Pen) -> Int {
  families.sum(
    family => family.members.count(animal => family.pen() == pen and animal.trip is not none)
  )
}

spec fn Place.pounds_in(self, pen: Pen) -> Int {
  if @pen == pen { @animal.trip?.pounds else 0 } else { 0 }
}

pub fn pounds(group: [Place]) -> Int {
  claim result == group.sum(place => place.animal.trip?.pounds else 0)

  group.sum(place => place.animal.trip_pounds())
}

pub fn count(families: [Family]) -> Tally {
  // Each animal is in its family's pen if it's through, and is missing if it isn't.
  claim every family in families {
    every animal in family.members {
      if animal.trip is none {
        any place in result.missing { place.animal == animal }
      } else {
        result.pens.get(family.pen()) is some(group)
          and any place in group { place.animal == animal }
      }
    }
  }

  // There are no more entries than that, so none is counted twice.
  claim result.pens.entry_list().sum(entry => entry.value.size) + result.missing.size
    == families.sum(family => family.members.size)

  // A group has as many head as belong in its pen, and weighs what they weigh.
  claim every pen, group in result.pens {
    group.size == head_in(families, pen)
      and group.sum(place => place.animal.trip?.pounds else 0) == pounds_in(families, pen)
  }

  // No sale group has a held animal.
  claim every pen, group in result.pens {
    every place in group { pen.use is not :sale or place.animal.holds.size == 0 }
  }

  divide(all_places(families))
}

fn all_places(families: [Family]) -> List<Place> {
  claim result.size == families.sum(family => family.members.size)
  claim every family in families {
    every animal in family.members {
      any place in result { place.animal == animal and place.pen == family.pen() }
    }
  }

  claim every pen: Pen {
    result.sum(place => place.pounds_in(pen)) == pounds_in(families, pen)
  }

  claim every pen: Pen {
    result.count(place => place.pen == pen and place.animal.trip is not none)
      == head_in(families, pen)
  }

  var places = List<Place>()
  for family in families {
    for animal in family.members { places.push(Place { animal, pen: family.pen() }) }
  }

  places
}

fn divide(places: [Place]) -> Tally {
  claim result.pens.entry_list().sum(entry => entry.value.size) + result.missing.size == places.size
  claim every pen, group in result.pens {
    every place in group { place.pen == pen }
  }

  claim every place in places {
    if place.animal.trip is none {
      result.missing.has(place)
    } else {
      result.pens.get(place.pen) is some(group) and group.has(place)
    }
  }

  claim every pen, group in result.pens {
    group.size == places.count(place => place.pen == pen and place.animal.trip is not none)
      and group.sum(place => place.animal.trip?.pounds else 0)
        == places.sum(place => place.pounds_in(pen))
  }

  through = places.filter(place => place.animal.trip is not none)
  pens = through.group_by(place => place.pen)
  proof sum_by_groups(through, place => place.pen, pens, _ => 1)
  Tally { pens, missing: places.filter(place => place.animal.trip is none) }
}
