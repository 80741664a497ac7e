// Why a line was refused. The operator gets "ERR" and the message, and nothing is changed.
import time
import ./growth { Expectation }
import ./terms { Label, Pen, Pounds, Reading, Tag }
import ./wording

pub type Refusal =
  | not_a_command
  | usage(Text)
  | bad_word(expected: Text)
  | tag_in_use(Tag)
  | herd_full
  | in_the_future(time.Date)
  | weighed_before_birth
  | unlikely_weight(Tag, Pounds, Expectation)
  | no_such_tag(Tag)
  | not_a_mother(mother: Tag, calf: Tag)
  | unweaned(Tag)
  | has_calves(Tag)
  | too_many_calves(Tag)
  | not_nursing(Tag)
  | no_session
  | still_open(time.Date)
  | later_record(tag: Tag, date: time.Date)
  | unshipped(pen_name: Label, date: time.Date)
  | too_many_goals
  | no_such_goal(number: Int)
  | other_use(Pen)
  | other_weaning_use(Pen)
  | held(Tag)
  | too_many_holds(Tag)
  | no_such_hold(tag: Tag, reason: Label)
  | not_through(Tag)
  | trip_not_kept(Tag)
  | wrong_pen(tag: Tag, right_pen: Pen)
  | no_question
  | nothing_fits(Reading)
  | misfit(Tag, Reading)
  | no_such_group(pen_name: Label)
  | would_split_pair(missing: Tag)
  | move_owed(tag: Tag, to: Pen)

pub fn Refusal.message(self) -> Text {
  match self {
    :not_a_command => "that isn't a command; HELP lists them"
    :usage(usage) => "usage: {usage}"
    :bad_word(expected) => "expected {expected}"
    :tag_in_use(tag) => "tag {tag} is in use"
    :herd_full => "the herd is full"
    :in_the_future(date) => "{date} is in the future"
    :weighed_before_birth => "it can't have been weighed before it was born"
    :unlikely_weight(tag, pounds, expected) => "{pounds} lb is unlikely for {tag}. {wording.expectation(expected)}. If it's right, end the line with SURE"
    :no_such_tag(tag) => "no animal has tag {tag}"
    :not_a_mother(mother, calf) => "{mother} can't be the mother of {calf}"
    :unweaned(tag) => "{tag} is unweaned; WEAN it first"
    :has_calves(tag) => "{tag} is nursing a calf; WEAN that first"
    :too_many_calves(tag) => "{tag} can't nurse any more calves"
    :not_nursing(tag) => "{tag} isn't an unweaned calf"
    :no_session => "no session is open"
    :still_open(date) => "the session of {date} is still open; CLOSE it first"
    :later_record(tag, date) => "{tag} has a record dated {date}, which is after the session"
    :unshipped(pen_name, date) => "{pen_name} hasn't been shipped; SHIP it, or OPEN {date} UNSOLD"
    :too_many_goals => "there's no room for another goal"
    :no_such_goal(number) => "there's no goal {number}"
    :other_use(pen) => "{pen.name} is a {pen.use.word} pen"
    :other_weaning_use(pen) if pen.is_weaning => "{pen.name} is a weaning pen"
    :other_weaning_use(pen) => "{pen.name} isn't a weaning pen"
    :held(tag) => "{tag} is under a sale hold; RELEASE it first"
    :too_many_holds(tag) => "{tag} is already held, for as many reasons as there is room for"
    :no_such_hold(tag, reason) => "{tag} isn't held for {reason}"
    :not_through(tag) => "{tag} isn't through"
    :trip_not_kept(tag) => "{tag}'s trip before this one is no longer kept; enter it again"
    :wrong_pen(tag, pen) => "{tag} belongs in {pen.name}"
    :no_question => "no question is open"
    :nothing_fits(reading) => "no tag fits {reading}"
    :misfit(tag, reading) => "{tag} doesn't fit {reading}"
    :no_such_group(pen_name) => "no sale group is in {pen_name}"
    :would_split_pair(tag) => "{tag} is missing, and its pair can't be sold without it"
    :move_owed(tag, to) => "{tag} still has to be MOVED to {to.name}"
  }
}
