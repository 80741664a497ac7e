// The stored data. A change runs on a draft, which is discarded if the change is refused.
part soundness

import time
import server/saved_state
import server/store
import ./animal { Animal }
import ./family { Family, Move }
import ./goals { Goal }
import ./refusal { Refusal }
import ./session { Session }
import ./tally
import ./terms { Label, Pen, Pounds, Tag, rest, rest_calves }

pub const max_herd_size = 10_000

// Finds a family by any member's tag. The store refuses a change that puts a tag in two families.
data FamilyIndexes { member: store.Index<Tag> }

FamilyIndexes is store.Indexes<Tag, Family> {
  fn add_keys(edit self, _head: Tag, family: Family) {
    claim every tag: Tag {
      @member.has(tag) == ((old @member).has(tag) or family.has(tag))
    }

    for animal in family.members { @member.add_unique(animal.tag) }
  }
}

pub type State {
  // Each family is kept under its head's tag.
  families: store.Table<Tag, Family, store.InMemory, FamilyIndexes> = store.Table(),
  pub readonly session: Session? = none,
  last_serial: Int = 0,  // That of the latest animal to be added.
}

pub State is store.Tables

pub State is saved_state.Stored {
  // This runs after every change, and nothing is saved if the rule is broken.
  fn rules(before: State, after: State, edit tx: saved_state.Tx) {
    held_animals_stay = after.families.all_old_rows(before.families, family => {
      family.members.all(animal => not animal.is_held() or after.has(animal.tag))
    })

    tx.guard_rule("a held animal never leaves the herd", held_animals_stay)

    // Only a test skips these proofs, when it breaks a rule on purpose.
    if not tx.skips_proof {
      proved require if before.is_sound() { after.is_sound() }
      proved require if before.is_keyed() { held_animals_stay }
    }
  }
}

pub const database = saved_state.Database<State>.new()

// ## The herd

pub fn State.all_families(self) -> List<Family> {
  // The claims about the report and the dialogue go by this, so it has to be each row, once.
  claim result.size == @families.entries().size
  claim every at, entry in @families.entries() { result[at] == entry.1 }

  @families.all().values()
}

fn State.has(self, tag: Tag) -> Bool {
  claim result == @has_animal(tag)

  @families.count_by(it => it.member, tag) > 0
}

pub fn State.add(edit self, animal: Animal) {
  require animal.trip is none

  // It gets the next serial number.
  claim if succeeds {
    @last_serial == old @last_serial + 1
      and @families.row(animal.tag)?.head().serial == @last_serial
  }

  if @has(animal.tag) { fail Refusal.tag_in_use(animal.tag) }
  if @families.all_by(it => it.member).count() >= max_herd_size { fail Refusal.herd_full }
  if @session is some(session) and session.is_open { check_not_after(animal, session.date) }
  @last_serial += 1
  @families.insert(animal.tag, Family(Animal { ..animal, serial: @last_serial }))
}

pub fn State.family_of(self, tag: Tag) -> Family {
  claim if succeeds {
    result.has(tag) and any key: Tag { @families.row(key) == result }
  }

  (_, family) = @families.find(it => it.member, tag) else fail Refusal.no_such_tag(tag)
  family
}

fn State.save_family(edit self, take family: Family) {
  claim @families.row((old family).head().tag) == old family
  claim @families.differs_only_at(old @families, (old family).head().tag)
    and @session == old @session
  claim every pen: Pen {
    if @is_in_use(pen) { (old self).is_in_use(pen) or (old family).occupies(pen) }
  }

  @families.put(family.head().tag, family)
}

// Returns the family as it is after the edit.
fn State.edit_family(edit self, tag: Tag, make_edit: fn(edit Family) fails Refusal) -> Family {
  var family = @family_of(tag)
  make_edit(edit family)
  @save_family(family)
  family
}

pub fn State.pair(edit self, calf: Tag, mother: Tag) {
  claim @keeps_all_of(old self)
  claim if (old self).is_keyed() and succeeds { @nurses(mother, calf) }

  // It's the present session's goals that sort the pair.
  claim before Family.adopt(_, _, day) { day == old @session }

  family = @family_of(mother)
  if family.head().tag == mother and family.calves().any(animal => animal.tag == calf) { return }

  var (joined, single) = @families_to_pair(calf, mother)
  joined.adopt(single.head(), @session)
  @save_pairing(joined, calf)
}

// Pairs a calf again for an UNDO, and returns its mother's family.
fn State.reunite(edit self, calf: Tag, mother: Tag, session: Session) -> Family {
  proved require @session == session

  claim @keeps_all_of(old self)
  claim @session == old @session
  claim if fails { identical(self, old self) }
  claim if succeeds and (old self).is_keyed() { @nurses(mother, calf) }
  claim if succeeds { @families.row(result.head().tag) == result }

  var (joined, single) = @families_to_pair(calf, mother)
  joined.reunite(single.head(), single.pen(), session)
  @save_pairing(joined, calf)
  joined
}

// Returns the mother's family and the calf's.
fn State.families_to_pair(self, calf: Tag, mother: Tag) -> (Family, Family) {
  claim if succeeds {
    (hers, single) = result
    hers.head().tag == mother
      and not hers.has(calf)
      and single.head().tag == calf
      and single.members.size == 1
  }

  claim if succeeds and @is_keyed() {
    @families.row(mother) == result.0 and @families.row(calf) == result.1
  }

  claim if succeeds {
    every pen: Pen {
      if result.0.occupies(pen) or result.1.occupies(pen) { @is_in_use(pen) }
    }
  }

  hers = @family_of(mother)
  if hers.head().tag != mother { fail Refusal.unweaned(mother) }

  single = @family_of(calf)
  single.check_is_alone(calf)
  if calf == mother { fail Refusal.not_a_mother(mother, calf) }
  (hers, single)
}

// Stores a family that has taken in the calf, in place of the two that there were.
fn State.save_pairing(edit self, joined: Family, calf: Tag) {
  proved require every pen: Pen {
    if joined.occupies(pen) { @is_in_use(pen) }
  }

  proved require if @is_keyed() {
    joined.head().tag != calf
      and @families.row(calf) is some(single)
      and single.members.size == 1
      and @families.row(joined.head().tag) is some(hers)
      and joined.joins(hers, single)
  }

  claim @keeps_all_of(old self)
  claim @session == old @session and @families.row(joined.head().tag) == joined

  spec before = self
  @families.remove(calf)
  @save_family(joined)

  // These parts of the claim are quicker to prove by themselves.
  prove @uses_only_pens_of(before)
  prove if before.is_keyed() { @keeps_herd_of(before) }
}

pub fn State.wean(edit self, calf: Tag) {
  claim if succeeds {
    @families.row(calf) is some(weaned) and weaned.members.size == 1
  }

  claim @uses_only_pens_of(old self)
  claim if (old self).is_keyed() { @is_keyed() and @keeps_herd_of(old self) }

  // No other calf is weaned.
  claim if (old self).is_keyed() {
    every mother: Tag {
      every other: Tag {
        if (old self).nurses(mother, other) and other != calf { @nurses(mother, other) }
      }
    }
  }

  var family = @family_of(calf)
  weaned = family.wean(calf)
  @save_family(family)
  @families.insert(calf, weaned)
}

pub fn State.remove(edit self, tag: Tag) {
  family = @family_of(tag)
  family.check_is_alone(tag)
  if family.head().is_held() { fail Refusal.held(tag) }
  @families.remove(tag)
}

// ## Holds
// These work after a session closes too, since its sale groups may still be waiting for the truck.

pub fn State.hold(edit self, tag: Tag, reason: Label) -> Family {
  claim @keeps_all_of(old self)
  claim if succeeds { @has_hold(tag, reason) }

  // It's the present session's goals that sort the family afresh.
  claim before Family.hold(_, _, _, day) { day == old @session }

  session = @session
  @edit_family(tag, family => family.hold(tag, reason, session))
}

pub fn State.release(edit self, tag: Tag, reason: Label) -> Family {
  // No other hold is lifted.
  claim if (old self).is_keyed() {
    every held: Tag {
      every why: Label {
        if (old self).has_hold(held, why) and (held != tag or why != reason) {
          @has_hold(held, why)
        }
      }
    }
  }

  @edit_family(tag, family => family.release(tag, reason))
}

pub fn State.record_move(edit self, tag: Tag, pen_name: Label) {
  claim @keeps_all_of(old self)

  _ = @edit_family(tag, family => family.record_move(tag, pen_name))
}

// Overrules the goals for the animal's family, even after the session closes.
pub fn State.put_in_pen(edit self, tag: Tag, pen_name: Label) -> Family {
  claim if succeeds {
    @families.row(result.head().tag) == result and @has_in_pen(tag, pen_name)
  }

  // A name that's in use keeps its use, and no other starts a sale group.
  claim if succeeds {
    result.pen().name == pen_name
      and ((old self).is_in_use(result.pen())
        or (result.pen().use is :keep
          and every other: Pen { not (old self).is_in_use(other) or other.name != pen_name }))
  }

  claim @session == old @session
  claim if (old self).has_one_pen_per_name() { @has_one_pen_per_name() }
  claim if (old self).is_keyed() { @is_keyed() and @keeps_herd_of(old self) }
  claim if (old self).is_keyed() { @keeps_pairs_of(old self) }
  claim if (old self).is_keyed() { @has_weights_of(old self) }

  var family = @family_of(tag)
  session = @session else fail Refusal.not_through(tag)

  // A name that isn't in use makes a keep pen, of the kind that the animal needs.
  is_weaning = family.head().weaned_from() is not none
  spec before = family
  family.put_in(tag, @pen_now(Pen { name: pen_name, use: :keep, is_weaning }), session)

  // The family has the same animals and holds.
  prove family.head().tag == before.head().tag and family.joins(before, before)
  prove if @is_keyed() { @families.row(family.head().tag) == before }

  spec start = self
  @save_family(family)

  prove if start.is_keyed() { @keeps_herd_of(start) }
  family
}

// ## The session

// Opening the last session's date again resumes it, for a straggler or after a mistaken CLOSE.
pub fn State.open(edit self, date: time.Date, is_unsold: Bool) {
  // A new session files the last one's weights under that one's date. Resuming files nothing.
  claim if succeeds and old @session is some(last) and last.date != date {
    @has_filed(old self, last.date)
  }

  claim if (old @session)?.date == date { identical(@families, old @families) }

  // A sale group stops a new session, and nothing else, unless it's unsold.
  claim if succeeds and (old @session)?.date != date and not is_unsold {
    every name: Label { not (old self).has_sale_group(name) }
  }

  claim if fails Refusal.unshipped(name, _) {
    (old self).has_sale_group(name) and (old @session)?.date != date and not is_unsold
  }

  claim @keeps_all_of(old self)

  if @session is some(last) and last.is_open and last.date != date {
    fail Refusal.still_open(last.date)
  }

  wiped_out = if is_unsold or @session?.date == date { none } else { @first_sale_group() }
  if edit @session is some(last) and last.date == date {
    last.is_open = true
  } else {
    number = (@session?.number else 0) + 1
    if @session is some(last) { @file_weights(last.date) }
    @session = Session { date, number }
  }

  for family in @all_families() {
    for animal in family.members { check_not_after(animal, date) }
  }

  // This comes last, so that it only offers an UNSOLD that would be taken.
  if wiped_out is some(pen_name) { fail Refusal.unshipped(pen_name, date) }
}

// Returns the name of the sale group that the report lists first.
fn State.first_sale_group(self) -> Label? {
  claim if result is some(name) {
    @has_sale_group(name)
  } else {
    every name: Label { not @has_sale_group(name) }
  }

  @all_families()
    .filter(
      family => family.pen().use is :sale and family.members.any(animal => animal.is_through())
    )
    .map(family => family.pen().name)
    .min()
}

fn State.file_weights(edit self, date: time.Date) {
  claim @keeps_all_of(old self)

  claim if succeeds { @has_filed(old self, date) }

  spec start = @families
  heads = @families.keys_in(:all)
  for done, head in heads {
    invariant every at in done..heads.size { @families.row(heads[at]) == start.row(heads[at]) }
    invariant every at in 0..done {
      start.row(heads[at]) is some(before)
        and before.moves().is_empty()
        and @families.row(heads[at]) is some(after)
        and after.has_filed(before, date)
    }

    _ = @families.update(head, family => {
      // Otherwise a held animal could be forgotten in a sale pen.
      if family.moves().first() is some(move) { fail Refusal.move_owed(move.tag, move.to) }
      family.end_session(date)
    })
  }
}

// Growth is measured from the records to the session, so none of them may be later than it.
fn check_not_after(animal: Animal, date: time.Date) {
  if animal.latest_date() > date { fail Refusal.later_record(animal.tag, animal.latest_date()) }
}

pub fn State.open_session(self) -> Session {
  if @session is some(session) and session.is_open { session } else { fail Refusal.no_session }
}

// Returns the goal's number. A goal that's already there isn't added again.
pub fn State.add_goal(edit self, goal: Goal) -> Int {
  claim if (old self).has_one_pen_per_name() { @has_one_pen_per_name() }
  claim identical(@families, old @families)

  var session = @open_session()
  if session.goals.find(goal) is some(at) { return at + 1 }
  goals.check_can_add(session.goals, @occupied_pens(), goal)
  session.goals.push(goal)
  @session = session
  session.goals.size
}

// The pens that animals were put in, or belong in.
fn State.occupied_pens(self) -> List<Pen> {
  claim every pen: Pen { result.has(pen) == @is_occupied(pen) }

  family.pens_occupied_by(@all_families())
}

pub fn State.drop_goal(edit self, number: Int) -> Goal {
  var session = @open_session()
  if not (1 <= number <= session.goals.size) { fail Refusal.no_such_goal(number) }
  goal = session.goals.remove(number - 1)
  @session = session
  goal
}

// Closing twice does no harm, so that a CLOSE whose report was lost can be sent again.
pub fn State.close(edit self) {
  edit session = @session else fail Refusal.no_session
  session.is_open = false
}

// Takes a sale group out of the herd, and returns its animals.
pub fn State.ship(edit self, pen_name: Label) -> List<Animal> {
  spec sale_pen = (old self).sale_pen(pen_name)
  claim if fails { identical(self, old self) }
  claim @session == old @session and @uses_only_pens_of(old self)

  // The families that are all in that pen leave, and every other stays as it was.
  claim if succeeds and (old self).is_keyed() {
    every key: Tag {
      if (old @families).row(key) is some(family) and not family.is_all_in(sale_pen) {
        @families.row(key) == family
      } else {
        @families.row(key) is none
      }
    }
  }

  // So no hold leaves with them.
  claim if (old self).is_keyed() {
    every tag: Tag {
      every reason: Label {
        if (old self).has_hold(tag, reason) { @has_hold(tag, reason) }
      }
    }
  }

  // The load is the group that the report shows.
  claim if succeeds {
    result.size == tally.head_in((old self).all_families(), sale_pen)
      and result.sum(animal => animal.trip?.pounds else 0)
        == tally.pounds_in((old self).all_families(), sale_pen)
  }

  if @session is some(session) and session.is_open { fail Refusal.still_open(session.date) }
  pen = @sale_pen(pen_name)
  families = @all_families()
  leaving = leaving_with(families, pen)
  if leaving.is_empty() { fail Refusal.no_such_group(pen_name) }

  spec before = self
  prove every key: Tag {
    if @families.row(key) is some(family) { families.has(family) }
  }

  prove if @is_keyed() {
    every family in families { @families.row(family.head().tag) == family }
  }

  prove if @is_keyed() {
    every family in leaving { @families.row(family.head().tag) == family }
  }

  for done, family in leaving {
    invariant every key: Tag {
      if leaving[..done].any(gone => gone.head().tag == key) {
        @families.row(key) is none
      } else {
        @families.row(key) == before.families.row(key)
      }
    }

    @families.remove(family.head().tag)
  }

  members_of(leaving)
}

// Returns the sale pen of this name, which may be a weaning pen.
fn State.sale_pen(self, name: Label) -> Pen {
  claim result.name == name and result.use is :sale
  claim result.is_weaning == @is_occupied(Pen { name, use: :sale, is_weaning: true })

  weaning_pen = Pen { name, use: :sale, is_weaning: true }
  if @occupied_pens().has(weaning_pen) { weaning_pen } else { Pen { name, use: :sale } }
}

// Returns the families that go on the truck that empties `pen`.
fn leaving_with(families: [Family], pen: Pen) -> List<Family> {
  require pen.use is :sale

  claim if succeeds {
    every family in result { families.has(family) and family.is_all_in(pen) }
  }

  claim if succeeds {
    every family in families {
      if family.is_all_in(pen) { result.has(family) }
    }
  }

  claim if succeeds {
    result.sum(family => family.members.size) == tally.head_in(families, pen)
      and result.sum(family => family.members.sum(animal => animal.trip?.pounds else 0))
        == tally.pounds_in(families, pen)
  }

  families.filter(family => family.leaves_with(pen))
}

fn members_of(families: [Family]) -> List<Animal> {
  claim result.size == families.sum(family => family.members.size)
  claim result.sum(animal => animal.trip?.pounds else 0)
    == families.sum(family => family.members.sum(animal => animal.trip?.pounds else 0))

  families.flat_map(family => family.members)
}

// ## The chute

// Returns the animal's family, which is a new one if the trip weaned it.
pub fn State.record_trip(edit self, tag: Tag, pounds: Pounds) -> Family {
  // The trip is stored as it was given, under the open session's goals, and in no other family.
  claim before Family.record_trip(_, entered, weight, day) {
    entered == tag and weight == pounds and old @session == day
  }

  claim before Family.wean_by_trip(_, entered, weight, day) {
    entered == tag and weight == pounds and old @session == day
  }

  // The weaning goals are always tried first.
  claim before Family.record_trip(_, _, _, _) { Family.wean_by_trip returned none }

  claim if succeeds and result.head().trip?.weaned_from is none {
    @families.differs_only_at(old @families, result.head().tag)
  }

  claim if (old self).is_keyed() {
    every key: Tag {
      key == tag or (old self).nurses(key, tag) or @families.row(key) == (old @families).row(key)
    }
  }

  claim if succeeds {
    @families.row(result.head().tag) == result and any animal in result.members {
      animal.tag == tag and animal.trip?.pounds == pounds and animal.trip?.pen == result.pen()
    }
  }

  claim @uses_only_pens_of(old self)
  claim if (old self).is_keyed() { @is_keyed() and @keeps_herd_of(old self) }
  claim if (old self).is_keyed() { @weans_only_at(old self, pounds) }

  session = @open_session()
  var family = @family_of(tag)
  spec came_with = family
  if family.wean_by_trip(tag, pounds, session) is some(weaned) {
    spec start = self
    spec left = family
    @save_family(family)
    @families.insert(tag, weaned)

    // The two rows have all that the mother's had.
    prove if start.is_keyed() {
      start.families.row(tag) is none
        and @families.row(left.head().tag) == left
        and start.families.row(left.head().tag) is some(was)
        and was.splits_into(left, weaned)
    }

    prove if start.is_keyed() {
      every other: Tag { @has_animal(other) == start.has_animal(other) }
    }

    // Only this calf has left its mother, and a weaning goal fits it.
    prove any calf in came_with.members { calf.tag == tag and session.has_goal_for(calf, pounds) }
    prove if start.is_keyed() { start.families.row(left.head().tag) == came_with }
    prove if start.is_keyed() {
      every mother: Tag {
        every calf: Tag {
          if start.nurses(mother, calf) and not @nurses(mother, calf) {
            calf == tag and mother == left.head().tag
          }
        }
      }
    }

    return weaned
  }

  family.record_trip(tag, pounds, session)
  spec start = self
  @save_family(family)

  prove if start.is_keyed() { @keeps_pairs_of(start) }
  family
}

// Returns the animal's family, which is its mother's again if the trip had weaned it.
pub fn State.undo_trip(edit self, tag: Tag) -> Family {
  // One entry is taken back, for that animal and under the open session's goals.
  claim if succeeds { Family.undo_trip.calls.size == 1 }
  claim before Family.undo_trip(_, undone, day, _) { undone == tag and old @session == day }
  claim @session == old @session

  // It pairs a calf only with the animal whose tag and serial number that trip noted.
  claim before State.families_to_pair(_, calf, mother) {
    calf == tag
      and (old self).family_of(tag).member(tag) returns animal
      and animal.trip is some(trip)
      and trip.weaned_from == mother
      and (old @families).row(mother) is some(hers)
      and hers.head().serial == trip.mother_serial
  }

  // The family that's returned for the reply is the one that's stored. Whatever use a pen's name
  // had when a held animal was put there, it's listed to move if that's a sale pen now.
  claim if succeeds and (old self).has_one_pen_per_name() {
    @families.row(result.head().tag) == result and @calls_held_out_of_sale(result)
  }

  claim if (old self).has_one_pen_per_name() { @has_one_pen_per_name() }
  claim if (old self).is_keyed() { @is_keyed() and @keeps_herd_of(old self) }
  claim if (old self).is_keyed() { @keeps_pairs_of(old self) }

  session = @open_session()
  weaned_from = @own_mother(@family_of(tag).member(tag))
  var family = @undo_in_family(tag, session)
  if weaned_from is some(mother) and family.member(tag).weaned_from() is none {
    // If PAIR would refuse them, or she's gone, the calf stays weaned, as if by hand.
    family = @reunite(tag, mother, session) catch _ { family }
  }

  proof if @has_one_pen_per_name() {
    no_held_animal_is_left_in_a_sale_pen(self, family.head().tag)
  }

  family
}

// Returns the cow that the calf's latest trip weaned it from, unless she has left the herd.
fn State.own_mother(self, calf: Animal) -> Tag? {
  trip = try calf.trip
  mother = try trip.weaned_from

  // A cow that's now a calf herself isn't found, and PAIR would refuse her.
  family = try @families.get(mother)
  if family.head().serial == trip.mother_serial { mother } else { none }
}

fn State.undo_in_family(edit self, tag: Tag, session: Session) -> Family {
  proved require @session == session

  claim @session == old @session
  claim if succeeds { @families.row(result.head().tag) == result }
  claim if (old self).has_one_pen_per_name() { @has_one_pen_per_name() }
  claim if (old self).is_keyed() { @is_keyed() and @keeps_herd_of(old self) }
  claim if (old self).is_keyed() { @keeps_pairs_of(old self) }

  var family = @family_of(tag)

  // If the animal's old pen is empty, its name gets its use back, for the family's pen too.
  stood_in = family.member(tag).earlier_trips.last()?.trip.pen
  spec before = family
  family.undo_trip(tag, session, pen => {
    @pen_now(if stood_in is some(own) and own.name == pen.name { own } else { pen })
  })

  // The family has the same animals and holds.
  prove family.head().tag == before.head().tag and family.joins(before, before)
  prove if @is_keyed() { @families.row(family.head().tag) == before }

  // Only the animal's old pen and the family's can have come into use, and neither's name is taken.
  prove every pen: Pen {
    if before.occupies(pen) { @is_in_use(pen) }
  }

  spec back_in = stood_in.map(own => @pen_now(own))
  prove every animal in family.members {
    if animal.trip is some(trip) { before.occupies(trip.pen) or back_in == trip.pen }
  }

  prove if family.occupies(family.pen()) { before.occupies(before.pen()) }

  // Only the longer search proves this step. An edit here or to Family.undo_trip's claims loses its
  // saved proof, so then run `stet prove --thorough`, and commit proofs/found/.
  prove if family.occupies(family.pen()) {
    @is_in_use(family.pen())
      or every other: Pen { not @is_in_use(other) or other.name != family.pen().name }
  }

  prove if family.occupies(family.pen())
      and back_in is some(pen)
      and pen.name == family.pen().name
      and @has_one_pen_per_name() {
    pen == family.pen()
  }

  spec start = self
  @save_family(family)

  prove if start.is_keyed() { @keeps_herd_of(start) }
  family
}

// Returns the pen that has this one's name now. The herd is searched only if no goal names it.
fn State.pen_now(self, pen: Pen) -> Pen {
  claim result.name == pen.name
  claim @is_in_use(result) or every other: Pen { not @is_in_use(other) or other.name != pen.name }

  if pen.name == rest.name { return rest }
  if @session is some(session)
      and session.goals.first_where(goal => goal.pen.name == pen.name) is some(goal) {
    return goal.pen
  }

  // Animals may stand in an ordinary rest-calves, if it was saved before there were weaning pens.
  if @occupied_pens().first_where(other => other.name == pen.name) is some(other) { return other }
  if pen.name == rest_calves.name { rest_calves } else { pen }
}
