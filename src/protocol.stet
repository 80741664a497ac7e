// Parses a line into a request. Case doesn't matter anywhere in a line.
import time
import ./animal { Animal, Weighing }
import ./refusal { Refusal }
import ./terms { Kind, Pounds, Reading, Tag, max_pounds, max_word_size }

pub table Verb | usage: Str {
  add          | "ADD tag cow|heifer|bull|steer born [pounds date]"
  pair         | "PAIR calf mother"
  wean         | "WEAN calf"
  remove       | "REMOVE tag"
  find         | "FIND reading"
  help         | "HELP"
  quit         | "QUIT"
}

pub type Request = query(Query) | command(Command) | quit

// A query only reads.
pub type Query = find(Reading) | help

// A command changes the records.
pub type Command = add(Animal) | pair(calf: Tag, mother: Tag) | wean(Tag) | remove(Tag)

// Returns none if the line doesn't begin with a command's name.
pub fn verb_of(line: Str) -> Verb? { Verb.from_name(try line.lower_ascii().words().first()) }

pub fn parse(line: Str) -> Request {
  verb = verb_of(line) else fail Refusal.not_a_command
  lower = line.lower_ascii()
  match (verb, lower.words().list()[1..]) {
    (:add, [tag, kind, born]) => :command(:add(parse_animal(tag, kind, born)))
    (:add, [tag, kind, born, pounds, date]) => {
      animal = parse_animal(tag, kind, born)
      weighing = Weighing { pounds: parse_pounds(pounds), date: parse_date(date) }
      :command(:add(Animal { ..animal, last_weighing: weighing }))
    }
    (:pair, [calf, mother]) => :command(:pair(parse_tag(calf), parse_tag(mother)))
    (:wean, [tag]) => :command(:wean(parse_tag(tag)))
    (:remove, [tag]) => :command(:remove(parse_tag(tag)))
    (:find, [reading]) => :query(:find(parse_reading(reading)))
    (:help, []) => :query(:help)
    (:quit, []) => :quit
    else => fail Refusal.usage(verb.usage)
  }
}

fn parse_animal(tag: Str, kind: Str, born: Str) -> Animal {
  Animal {
    tag: parse_tag(tag),
    kind: Kind.from_name(kind) else fail Refusal.bad_word("cow, heifer, bull or steer"),
    born: parse_date(born),
  }
}

fn parse_tag(word: Str) -> Tag {
  Tag.of(word.upper_ascii())
    else fail Refusal.bad_word("a whole tag, of up to {max_word_size} letters, digits and hyphens")
}

fn parse_reading(word: Str) -> Reading {
  Reading.of(word.upper_ascii())
    else fail Refusal.bad_word("a tag, with ? for an unreadable character or * for several")
}

fn parse_pounds(word: Str) -> Pounds {
  if word.parse_digits(10) is some(number) and Pounds.of(number) is some(pounds) { return pounds }
  fail Refusal.bad_word("a weight in whole pounds, from 1 to {max_pounds}")
}

fn parse_date(word: Str) -> time.Date {
  time.Date.parse(word) else fail Refusal.bad_word("a date such as 2026-10-15")
}
