// Parses a line into a request. Case doesn't matter anywhere in a line.
import time
import ./animal { Animal, Weighing }
import ./chute { Step }
import ./goals { Condition, Goal, Span }
import ./refusal { Refusal }
import ./terms { Kind, Label, Pen, Pounds, Reading, Tag, Use, max_pounds, max_word_size }

pub table Verb | usage: Str {
  add          | "ADD tag cow|heifer|bull|steer born [pounds date [SURE]]"
  pair         | "PAIR calf mother"
  wean         | "WEAN calf"
  hold         | "HOLD tag reason"
  release      | "RELEASE tag reason"
  remove       | "REMOVE tag"
  find         | "FIND reading"
  open         | "OPEN date [UNSOLD]"
  goal         | "GOAL pen SALE|KEEP [kind,kind] [lb=a..b] [months=a..b] [tag=reading] [pair|single] [wean]"
  goals        | "GOALS"
  drop         | "DROP goal-number"
  chute        | "CHUTE reading pounds"
  pick         | "PICK tag"
  yes          | "YES"
  no           | "NO"
  undo         | "UNDO tag"
  moved        | "MOVED tag pen"
  put          | "PUT tag pen"
  report       | "REPORT"
  close        | "CLOSE"
  ship         | "SHIP pen"
  help         | "HELP"
  quit         | "QUIT"
}

pub type Request = query(Query) | command(Command) | step(Step) | quit

// A query only reads.
pub type Query = find(Reading) | goals | report | help

// A command changes the records.
pub type Command =
  | add(animal: Animal, is_sure: Bool)
  | pair(calf: Tag, mother: Tag)
  | wean(Tag)
  | hold(tag: Tag, reason: Label)
  | release(tag: Tag, reason: Label)
  | remove(Tag)
  | open(date: time.Date, is_unsold: Bool)
  | goal(Goal)
  | drop(number: Int)
  | undo(Tag)
  | moved(tag: Tag, pen_name: Label)
  | put(tag: Tag, pen_name: Label)
  | close
  | ship(pen_name: Label)

// Returns none if the line doesn't begin with a command's name.
pub fn verb_of(line: Str) -> Verb? { Verb.from_name(try line.lower_ascii().words().first()) }

pub fn parse(line: Str) -> Request {
  // No other line confirms a weight.
  claim if succeeds and result is :step(:yes) { verb_of(line) == :yes }

  verb = verb_of(line) else fail Refusal.not_a_command
  lower = line.lower_ascii()
  words = lower.words().list()[1..]
  match (verb, words) {
    (:add, [tag, kind, born]) => :command(:add(parse_animal(tag, kind, born), is_sure: false))
    (:add, [tag, kind, born, pounds, date] | [tag, kind, born, pounds, date, "sure"]) => {
      animal = parse_animal(tag, kind, born)
      weighing = Weighing { pounds: parse_pounds(pounds), date: parse_date(date) }
      :command(:add(Animal { ..animal, last_weighing: weighing }, is_sure: words[5..] is ["sure"]))
    }
    (:pair, [calf, mother]) => :command(:pair(parse_tag(calf), parse_tag(mother)))
    (:wean, [tag]) => :command(:wean(parse_tag(tag)))
    (:hold, [tag, reason]) => :command(:hold(parse_tag(tag), parse_label(reason)))
    (:release, [tag, reason]) => :command(:release(parse_tag(tag), parse_label(reason)))
    (:remove, [tag]) => :command(:remove(parse_tag(tag)))
    (:find, [reading]) => :query(:find(parse_reading(reading)))
    (:open, [date]) => :command(:open(parse_date(date), is_unsold: false))
    (:open, [date, "unsold"]) => :command(:open(parse_date(date), is_unsold: true))
    (:goal, [pen, use, ..]) => :command(:goal(parse_goal(pen, use, words[2..])))
    (:goals, []) => :query(:goals)
    (:drop, [number]) =>
      :command(:drop(number.parse_digits(10) else fail Refusal.bad_word("a goal's number")))
    (:chute, [reading, pounds]) => :step(:enter(parse_reading(reading), parse_pounds(pounds)))
    (:pick, [tag]) => :step(:pick(parse_tag(tag)))
    (:yes, []) => :step(:yes)
    (:no, []) => :step(:no)
    (:undo, [tag]) => :command(:undo(parse_tag(tag)))
    (:moved, [tag, pen]) => :command(:moved(parse_tag(tag), parse_label(pen)))
    (:put, [tag, pen]) => :command(:put(parse_tag(tag), parse_label(pen)))
    (:report, []) => :query(:report)
    (:close, []) => :command(:close)
    (:ship, [pen]) => :command(:ship(parse_label(pen)))
    (:help, []) => :query(:help)
    (:quit, []) => :quit
    else => fail Refusal.usage(verb.usage)
  }
}

fn parse_animal(tag: Str, kind: Str, born: Str) -> Animal {
  Animal {
    tag: parse_tag(tag),
    kind: Kind.from_name(kind) else fail Refusal.bad_word("cow, heifer, bull or steer"),
    born: parse_date(born),
  }
}

fn parse_goal(pen: Str, use_word: Str, words: [Str]) -> Goal {
  name = parse_label(pen)
  use = Use.from_name(use_word) else fail Refusal.bad_word("SALE or KEEP")
  conditions = words.map(word => parse_condition(word))

  // All of a goal's conditions have to hold, so "steer bull" would silently suit no animal.
  topics = conditions.map(condition => topic(condition))
  if Set.of(topics).size < topics.size {
    fail Refusal.bad_word("each condition once, with kinds joined as in steer,bull")
  }

  Goal { pen: Pen { name, use, is_weaning: conditions.has(:wean) }, conditions }
}

type Topic = kind | weight | age | tag | nursing | weaning

table topic(condition: Condition) -> Topic {
  :kinds(_)        => :kind
  :weight(_)       => :weight
  :age(_)          => :age
  :tag(_)          => :tag
  :pair or :single => :nursing
  :wean            => :weaning
}

fn parse_condition(word: Str) -> Condition {
  match word.cut('=') {
    ("lb", some(span)) => :weight(parse_span(span))
    ("months", some(span)) => :age(parse_span(span))
    ("tag", some(reading)) => :tag(parse_reading(reading))
    ("pair", none) => :pair
    ("single", none) => :single
    ("wean", none) => :wean
    else => :kinds(word.split(',').list().map(name => {
      Kind.from_name(name) else fail Refusal.bad_word(
        "kinds such as steer,bull, or lb=, months=, tag=, pair or single"
      )
    }))
  }
}

fn parse_span(word: Str) -> Span {
  span_of(word) else fail Refusal.bad_word("a range such as 500..650, 500.. or ..650")
}

fn span_of(word: Str) -> Span? {
  (low, after) = word.cut_text("..")
  high = try after
  span = Span {
    low: if low.is_empty() { none } else { try low.parse_digits(10) },
    high: if high.is_empty() { none } else { try high.parse_digits(10) },
  }

  if span.low is some(least) and not span.has(least) { none } else { span }
}

fn parse_label(word: Str) -> Label {
  Label.of(word)
    else fail Refusal.bad_word("a name of up to {max_word_size} letters, digits and hyphens")
}

fn parse_tag(word: Str) -> Tag {
  Tag.of(word.upper_ascii())
    else fail Refusal.bad_word("a whole tag, of up to {max_word_size} letters, digits and hyphens")
}

fn parse_reading(word: Str) -> Reading {
  Reading.of(word.upper_ascii())
    else fail Refusal.bad_word("a tag, with ? for an unreadable character or * for several")
}

fn parse_pounds(word: Str) -> Pounds {
  if word.parse_digits(10) is some(number) and Pounds.of(number) is some(pounds) { return pounds }
  fail Refusal.bad_word("a weight in whole pounds, from 1 to {max_pounds}")
}

fn parse_date(word: Str) -> time.Date {
  time.Date.parse(word) else fail Refusal.bad_word("a date such as 2026-10-15")
}
