// Counts a session. Nothing keeps a running total, so the counts can't drift from the animals.
import ./animal { Animal }
import ./family { Family }
import ./terms { Pen }

// An animal, and the pen that it belongs in if it's through.
pub type Place { pub readonly animal: Animal, pub readonly pen: Pen }
  claim @animal.holds.size == 0 or @pen.use is not :sale

pub data Tally { pens: Map<Pen, List<Place>>, missing: List<Place> }

pub fn count(families: [Family]) -> Tally {
  // Each animal is in its family's pen if it's through, and is missing if it isn't.
  claim every family in families {
    every animal in family.members {
      if animal.trip is none {
        any place in result.missing { place.animal == animal }
      } else {
        result.pens.get(family.pen) is some(group) and any place in group { place.animal == animal }
      }
    }
  }

  // There are no more entries than that, so none is counted twice.
  claim result.pens.entry_list().sum(entry => entry.value.size) + result.missing.size
    == families.sum(family => family.members.size)

  // No sale group has a held animal.
  claim every pen, group in result.pens {
    every place in group { pen.use is not :sale or place.animal.holds.size == 0 }
  }

  divide(all_places(families))
}

fn all_places(families: [Family]) -> List<Place> {
  claim result.size == families.sum(family => family.members.size)
  claim every family in families {
    every animal in family.members {
      any place in result { place.animal == animal and place.pen == family.pen }
    }
  }

  var places = List<Place>()
  for family in families {
    for animal in family.members { places.push(Place { animal, pen: family.pen }) }
  }

  places
}

fn divide(places: [Place]) -> Tally {
  claim result.pens.entry_list().sum(entry => entry.value.size) + result.missing.size == places.size
  claim every pen, group in result.pens {
    every place in group { place.pen == pen }
  }

  claim every place in places {
    if place.animal.trip is none {
      result.missing.has(place)
    } else {
      result.pens.get(place.pen) is some(group) and group.has(place)
    }
  }

  through = places.filter(place => place.animal.trip is not none)
  pens = through.group_by(place => place.pen)
  proof sum_by_groups(through, place => place.pen, pens, _ => 1)
  Tally { pens, missing: places.filter(place => place.animal.trip is none) }
}
