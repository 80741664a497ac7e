// The commands that change the records. Each edits a draft of the State, which is discarded if the
// command is refused.
import time
import ./animal { Animal }
import ./growth
import ./protocol { Command }
import ./refusal { Refusal }
import ./report
import ./state { State, holds_keep_their_animals }
import ./terms { Label, Tag }
import ./wording

// Returns the reply.
pub fn run(edit state: State, command: Command, now: Moment) -> Text {
  claim if (old state).is_keyed() { state.is_keyed() }
  claim if (old state).has_one_pen_per_name() { state.has_one_pen_per_name() }

  // A hold or a pairing that's confirmed is on record.
  claim if succeeds and command is :hold(tag, reason) { state.has_hold(tag, reason) }
  claim if succeeds and (old state).is_keyed() and command is :pair(calf, mother) {
    state.nurses(mother, calf)
  }

  // So is a PUT, which changes no weight, or who is through.
  claim if succeeds and command is :put(tag, pen_name) { state.has_in_pen(tag, pen_name) }
  claim if (old state).is_keyed() and command is :put(_, _) { state.has_weights_of(old state) }

  // An animal is added as it was typed. Unless the operator is sure, its weighing has to be one
  // that the chute would have taken on that day, as the animal's first.
  claim before State.add(_, added) { command is :add(animal, _) and added == animal }
  claim if succeeds and command is :add(animal, false) and animal.last_weighing is some(weighing) {
    unweighed = Animal { tag: animal.tag, kind: animal.kind, born: animal.born }
    range = growth.expected_weight(unweighed, weighing.date).range
    range.low <= weighing.pounds <= range.high
  }

  // An entry is taken back only by that animal's UNDO, and only one at a time.
  claim before State.undo_trip(_, tag) { command == :undo(tag) }
  claim State.undo_trip.calls.size <= 1

  // Only OPEN begins a session.
  claim command is :open(_, _) or state.session?.date == (old state).session?.date

  // A new session never wipes out a sale group, unless the operator says that it's unsold.
  claim if succeeds and state.session?.date != (old state).session?.date {
    command is :open(_, true) or every name: Label { not (old state).has_sale_group(name) }
  }

  // OPEN is given the date and the word that were typed.
  claim before State.open(_, date, is_unsold) { command == :open(date, is_unsold) }

  // Only REMOVE and SHIP take an animal out of the herd.
  claim if (old state).is_keyed() and command is not :ship(_) {
    every tag: Tag {
      if (old state).has_animal(tag) and command != :remove(tag) { state.has_animal(tag) }
    }
  }

  // A calf stays in its mother's family until it's weaned, or they're shipped.
  claim if (old state).is_keyed() and command is not :ship(_) {
    every mother: Tag {
      every calf: Tag {
        if (old state).nurses(mother, calf) and command != :wean(calf) {
          state.nurses(mother, calf)
        }
      }
    }
  }

  // A hold ends only with its own RELEASE, so a held animal is never removed or shipped.
  claim if (old state).is_keyed() {
    every tag: Tag {
      every reason: Label {
        if (old state).has_hold(tag, reason) and command != :release(tag, reason) {
          state.has_hold(tag, reason)
        }
      }
    }
  }

  claim if (old state).is_keyed() { state.keeps_held_animals_of(old state) } by {
    // This follows from the claim above, since an animal that has a hold is in the herd.
    holds_keep_their_animals(old state, state)
  }

  match command {
    :add(animal, is_sure) => {
      if animal.latest_date() < animal.born { fail Refusal.weighed_before_birth }
      check_not_in_future(animal.latest_date(), now)
      state.add(animal)
      if not is_sure { check_weighing(animal) }  // Every other refusal comes first.
      "OK added {animal.tag}"
    }
    :pair(calf, mother) => {
      state.pair(calf, mother)
      wording.reply(wording.moves(state.family_of(calf)), "OK {calf} is the calf of {mother}")
    }
    :wean(calf) => {
      state.wean(calf)
      "OK weaned {calf}"
    }
    :hold(tag, reason) => {
      family = state.hold(tag, reason)
      wording.reply(wording.moves(family), "OK {tag} is {wording.holds(family.member(tag))}")
    }
    :release(tag, reason) => {
      family = state.release(tag, reason)
      "OK {tag} is {wording.holds(family.member(tag))}"
    }
    :remove(tag) => {
      state.remove(tag)
      "OK removed {tag}"
    }
    :open(date, is_unsold) => {
      check_not_in_future(date, now)
      is_resumed = state.session?.date == date
      state.open(date, is_unsold)
      if is_resumed { "OK resumed {date}" } else { "OK opened {date}" }
    }
    :goal(goal) => "OK goal {state.add_goal(goal)}"
    :drop(number) => "OK dropped {wording.goal(state.drop_goal(number))}"
    :undo(tag) => {
      family = state.undo_trip(tag)
      status = family.member(tag).trip.map(trip => "is {wording.trip(trip)}") else "isn't through"
      wording.reply(wording.moves(family), "OK {tag} {status}")
    }
    :moved(tag, pen_name) => {
      state.record_move(tag, pen_name)
      "OK {tag} is in {pen_name}"
    }
    :put(tag, pen_name) => {
      family = state.put_in_pen(tag, pen_name)
      wording.reply(
        wording.moves(family),
        "OK {tag} is in {pen_name}, a {family.pen().use.word} pen",
      )
    }
    :close => {
      state.close()
      report.write(state)
    }
    :ship(pen_name) => {
      shipped = state.ship(pen_name)
      pounds = shipped.sum(animal => animal.trip_pounds())
      "OK shipped {pen_name}: {shipped.size} head, {pounds} lb"
    }
  }
}

// This refuses where the chute would ask, since ADD lines are pasted by the hundred.
fn check_weighing(animal: Animal) {
  weighing = animal.last_weighing else return
  expected = growth.expected_weight(Animal { ..animal, last_weighing: none }, weighing.date)
  if not expected.range.has(weighing.pounds) {
    fail Refusal.unlikely_weight(animal.tag, weighing.pounds, expected)
  }
}

// The ranch's time zone isn't known, so this allows for the one that's furthest ahead of UTC.
fn check_not_in_future(date: time.Date, now: Moment) {
  if date > time.date(now + 14h) { fail Refusal.in_the_future(date) }
}
