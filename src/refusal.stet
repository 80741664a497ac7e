// Why a line was refused. The operator gets "ERR" and the message, and nothing is changed.
import time
import ./terms { Tag }

pub type Refusal =
  | not_a_command
  | usage(Text)
  | bad_word(expected: Text)
  | tag_in_use(Tag)
  | herd_full
  | in_the_future(time.Date)
  | weighed_before_birth

pub fn Refusal.message(self) -> Text {
  match self {
    :not_a_command => "that isn't a command; HELP lists them"
    :usage(usage) => "usage: {usage}"
    :bad_word(expected) => "expected {expected}"
    :tag_in_use(tag) => "tag {tag} is in use"
    :herd_full => "the herd is full"
    :in_the_future(date) => "{date} is in the future"
    :weighed_before_birth => "it can't have been weighed before it was born"
  }
}
