# Cattle chute sorting dialogue
A TCP server for working day. The operator types what can be read of a tag, and a weight. The server
identifies the animal, questions an unlikely weight, and names a pen by the day's goals, keeping
nursing pairs together and held animals out of the sale. It can wean the calves as they come through.
Closing lists the missing and the weights of the sale groups.

    stet build
    tmp/main --listen 127.0.0.1:7000 --data data

Connect with `nc 127.0.0.1 7000`, or any client that sends lines. All connections share one herd, of
up to 10,000 head, which is saved in the data folder. There's no sign-in, so listen only on a
network that you trust.

## A working day
You type the lines that are marked with `>`, without the mark.

    > ADD 101 cow 2019-03-02 1250 2026-04-20
    OK added 101
    > ADD 601 steer 2026-03-10 180 2026-04-20
    OK added 601
    > PAIR 601 101
    OK 601 is the calf of 101
    > ADD 511 steer 2025-09-01
    OK added 511
    > ADD 517 steer 2025-09-12
    OK added 517
    > ADD 90 bull 2021-02-01
    OK added 90
    > HOLD 517 antibiotic
    OK 517 is held for antibiotic
    > OPEN 2026-10-15
    OK opened 2026-10-15
    > GOAL steers SALE steer lb=500..
    OK goal 1
    > GOAL north KEEP cow
    OK goal 2
    > CHUTE 6* 560
    PEN north: 601 steer, 560 lb, gain 2.1 lb/day, 101 to follow
    > CHUTE 51? 820
      511 steer, born 2025-09-01
      517 steer, born 2025-09-12, held for antibiotic
    ASK which one? Showing 2 of 2 that fit 51?. PICK tag, or NO
    > PICK 511
    PEN steers: 511 steer, 820 lb
    > CHUTE 517 790
    PEN rest: 517 steer, 790 lb, hold on 517
    > CHUTE 101 128
    ASK is 128 lb right for 101? After 1250 lb on 2026-04-20 it should be 938 to 1687. YES or NO
    > CHUTE 101 1285
    PEN north: 101 cow, 1285 lb, gain 0.2 lb/day, with 601
    > CLOSE
      KEEP north: 2 head, 1845 lb, average 923 lb
      KEEP rest: 1 head, 790 lb, average 790 lb
      SALE steers: 1 head, 820 lb, average 820 lb
        511 820 lb
      MISSING 90 bull, born 2021-02-01
    OK 2026-10-15 closed: 4 through, 1 missing, 0 to move

The second of a pair follows the first, except into the sale. If a calf is through and the goals have
put the pair in a sale pen, the mother's trip sorts them afresh by her new weight, and may call the calf
back. An `UNDO` of that trip sorts them afresh again.

## A weaning day
A goal with `wean` weans each nursing calf that fits it. Here the steer is heavy enough, but the
heifer isn't, so she stays on the cow, who is called back from the sale.

    > ADD 10 cow 2019-03-01
    OK added 10
    > ADD 11 steer 2026-03-15
    OK added 11
    > PAIR 11 10
    OK 11 is the calf of 10
    > ADD 20 cow 2013-03-01
    OK added 20
    > ADD 21 heifer 2026-04-01
    OK added 21
    > PAIR 21 20
    OK 21 is the calf of 20
    > OPEN 2026-10-15
    OK opened 2026-10-15
    > GOAL steers SALE wean steer lb=450..
    OK goal 1
    > GOAL heifers KEEP wean heifer lb=400..
    OK goal 2
    > GOAL culls SALE cow single months=144..
    OK goal 3
    > GOAL pairs KEEP pair
    OK goal 4
    > GOAL dry KEEP cow
    OK goal 5
    > CHUTE 11 500
    PEN steers: 11 steer, 500 lb, weaned from 10
    > CHUTE 10 1100
    PEN dry: 10 cow, 1100 lb
    > CHUTE 20 1000
    PEN culls: 20 cow, 1000 lb, 21 to wean
    > CHUTE 21 380
      MOVE 20 from culls to pairs
    PEN pairs: 21 heifer, 380 lb, with 20
    > MOVED 20 pairs
    OK 20 is in pairs
    > CLOSE
      KEEP dry: 1 head, 1100 lb, average 1100 lb
      KEEP pairs: 2 head, 1380 lb, average 690 lb
      SALE steers: 1 head, 500 lb, average 500 lb
        11 500 lb
      WEANED 11 from 10: 500 lb at 214 days
    OK 2026-10-15 closed: 4 through, 0 missing, 0 to move

- A weaning goal's pen is a *weaning pen*, which no other kind of goal can share. Cows and pairs pass
  over the goal. For any other animal by itself, such as an orphan, it's an ordinary one.
- A nursing calf tries only the weaning goals, as `single`, by its own kind, age, tag, weight and
  holds. If none fits, it goes with its mother.
- A calf that the chute weaned goes on trying only those, and else goes to `rest-calves`. A `PAIR` of
  it, or a new session, ends that.
- A nursing calf is *due*, and is shown as `to wean`, if it isn't through and would fit a weaning goal
  with `lb=` left aside. For the goals, a mother is `single` if all her calves are due. For holds and
  `SHIP` they're still a pair. If a calf's trip or `UNDO` changes how she counts, she's sorted afresh,
  unless you `PUT` her in a keep pen.
- An `UNDO` of the trip that weaned a calf makes them a pair again, unless `PAIR` would refuse that, or
  she has been removed or shipped.

## Putting an animal in a pen by eye
`PUT` overrules the goals for an animal that's through, even after `CLOSE`. Suppose that on the working
day above, the cow turns out to be lame.

    > PUT 101 sick
      MOVE 601 from north to sick
    OK 101 is in sick, a KEEP pen
    > MOVED 601 sick
    OK 601 is in sick
    > PUT 517 steers
    ERR 517 is under a sale hold; RELEASE it first

- The animal stands and belongs in that pen, with no `MOVED`. A pair stays together, so the other
  has to join it.
- A name that's in use keeps its use, and any other makes a keep pen.
- A held family can't be put in a sale pen, nor a cow or a pair in a weaning pen. A calf that the chute
  weaned can only be put in a weaning pen, which a new name then makes.
- It isn't a trip, so another `PUT` takes it back, and `UNDO` doesn't. Whatever else sorts an animal
  again, such as a second trip, still goes by the goals. An `UNDO` of its trip brings your pen back.
- A cow that you put in a keep pen is *pinned* there, and no calf's trip or `UNDO` changes her pen. That
  lasts while she's through, until her own trip or a `PAIR` sorts her again, or a `PUT` gives her family
  another pen. A `PUT` in a sale pen, or of only the calf, pins nobody.

## Commands
Case doesn't matter, and weights are whole pounds. A *reading* is a tag with `?` for one unreadable
character and `*` for any number. A reply may have indented lines, and ends with one that begins
with `OK`, `PEN`, `ASK` or `ERR`.

| Command | What it does |
|-|-|
| `ADD tag kind born [pounds date [SURE]]` | Adds a cow, heifer, bull or steer, with its last weighing if it has one. A weight that's unlikely for its age is refused, unless the line ends with `SURE` |
| `PAIR calf mother`, `WEAN calf` | Starts or ends a nursing pair. The mother has to be at least 12 months old at the calf's birth. The calf's own age isn't checked, so a grown animal is accepted as one |
| `HOLD tag reason`, `RELEASE tag reason` | Places or lifts a sale hold. The reason is one word |
| `FIND reading`, `REMOVE tag` | Shows animals, and then any `MOVE` that's owed in their families, or takes one out of the herd |
| `OPEN date [UNSOLD]` | Opens a session, or resumes the last one if it has that date. A new one is refused while a sale group hasn't been shipped, unless `UNSOLD` says that the sales are off and those animals are back in the herd |
| `GOAL pen SALE\|KEEP conditions` | Adds a goal. `GOALS` lists them, and `DROP number` removes one |
| `CHUTE reading pounds` | Enters the animal in the chute |
| `PICK tag`, `YES`, `NO` | Answers a question. A new `CHUTE` replaces it |
| `UNDO tag` | Takes back the animal's latest trip, which was entered by mistake. Any earlier one counts again. If that weight chose a sale pen for its family, the family is sorted again without it |
| `MOVED tag pen` | Confirms a `MOVE`, which a late hold, a pairing, a trip of its mother or calf, a `PUT` or an `UNDO` can ask for |
| `PUT tag pen` | Says where you've put an animal that's through, whatever the goals say |
| `CLOSE`, `REPORT` | Closes the session with a report, or just shows the report |
| `SHIP pen` | After the close, takes a sale group out of the herd |
| `HELP`, `QUIT` | Lists the commands, or hangs up |

An animal's last 20 trips in a session are kept, and an `UNDO` that needs an older one is refused.

The first goal whose conditions all hold names the pen, and any other animal goes to `rest`. The
conditions are kinds (`steer,bull`), weight (`lb=500..650`), age (`months=120..`), a tag (`tag=Y*`),
`pair` or `single`, and `wean`. A pair is judged by the mother, and passes over sale goals if either
is held.

## What's proved
A *family* is a cow with her unweaned calves, or an animal by itself. The proofs cover what's
recorded, and take the store's word that it keeps what it's given. They share three gaps, which are
only tested:
- Reading a line, and writing the reply.
- That a refused command's changes are thrown away, and a confirmed one's are kept. The rules below on
  `ADD`'s weighing and on opening a new session depend on this.
- An `UNDO` of the trip that weaned a calf. The rules below on which trips and pens an `UNDO` leaves
  aren't proved for that one unless they say so, and nor is it proved that the two are paired again.

**The chute**
- A trip's weight outside the likely range is recorded only on a `YES` to a question about that
  animal, that weight and that range. A likely one for a whole tag isn't questioned. That the question
  is the one last shown on that connection, and in this session, is only tested.
- Without `SURE`, `ADD` confirms a weighing only if it's in the likely range for a never-weighed animal
  of that kind and birth date, on that day. That it takes every such weighing, and any with `SURE`,
  is only tested.
- A trip is recorded only for the weight that was entered, and for the animal whose whole tag was
  typed or picked, or that alone fits the reading. What `?` and `*` fit is proved too.
- The likely range is never empty. For an animal that last weighed 100 lb or more, it leaves out a
  loss of a third, and a gain of half within the session or since a weighing at two years or older.
  For one that was never weighed, it's within 40 to 3,000 lb.
- The range goes over 2,200 lb, or 3,000 for a bull, only if that's a gain of less than half. From
  two years old, it starts at 400 lb or more for an animal that was last weighed in its first 180
  days. The exact figures are only tested.

**Pens**
- The first of a family through gets the pen of the first goal whose conditions hold for the mother,
  or else `rest`. She's `single` if all her calves are due, and a held family passes over sale goals.
  Pairing, or a hold that takes a family out of a sale pen, chooses in the same way. That `GOAL` and
  `DROP` leave the right goals, in the right order, is only tested.
- An animal in the chute gets its family's pen. If another of the family is already through, that
  pen doesn't change, and nor does anything about the others. The next rule makes an exception, and
  weaning, below, makes others to this rule and the one before it.
- A mother's trip leaves her family in a sale pen only if the goals choose it by that weight, or it's the
  pen that they had and a `PUT` chose it. That goes by the server's note of what chose the pen (see UNDO).
  That no longer run of commands sells a pair by another weight is only tested.
- A family with a held animal is never given a sale pen.
- An animal is owed a move exactly when it stands in another pen than its family's.
- A name stands for one pen only. So a held animal that stands in a sale pen is always owed a move,
  even if that name was a keep pen's when it first went there.

**UNDO**
- An entry loses no trip of an animal that has fewer than 20, and an `UNDO` takes away only the latest.
  What happens at that limit is only tested.
- If you take an entry straight back, the whole family has the weights that it had, and stands where
  it stood. If any of it was through, it also belongs where it did. That last part isn't proved for a
  calf's entry if the mother counts as `single`, or did, or for a mother's that sorts her pair afresh.
- If another of the family is through, or it has been sorted afresh since the entry, an `UNDO` keeps
  its pen, with four exceptions. A `PUT`'s pen may come back. The goals choose again if the mistaken
  weight chose a sale pen, if that trip sorted a pair afresh, or if a calf's `UNDO` changes whether a
  mother who isn't pinned counts as `single`.
- An `UNDO` pairs a weaned calf only with the animal that has the tag and the serial number which its
  mother had at that trip. Each `ADD` gives the next number. That none is ever used twice is only tested.
- Suppose that a mother's entry chooses the pen, and a calf follows her or is paired with her. If you
  take her entry back next, they're for sale only if the weight that's left says so, or if a `PUT`'s
  sale pen comes back.
- The server keeps notes of which weight or `PUT` chose a pen, which `PUT` a trip overruled, and how a mother
  counted. That they're still right after a longer run of commands is only tested. So is which pen
  comes back after a hold or a move, and that a pen that was left empty comes back with the same use.

**PUT**
- After a `PUT` that's confirmed, the animal stands in the pen of that name, and its family belongs
  there. No `PUT` changes a weight, who is through or who is in a family.
- A name that's in use keeps its use, and any other makes a keep pen.
- A `PUT` is refused if the animal isn't through, or if a hold or the rule on weaning pens bars its
  family. That it's refused for nothing else is only tested.
- If an `UNDO` of the animal comes straight after the `PUT` and leaves it a trip, it stays in that pen.
  That isn't so if the `UNDO` pairs a weaned calf again, since the pair then goes by the mother.
- A `PUT` of a cow in a keep pen pins her. She stays pinned in that pen through any trip or `UNDO` of a
  calf, even one that weans it or pairs it with her again, and through any hold, move or `WEAN`.
- If the animal's own trip overrules a `PUT`, and you take it straight back, your pen comes back, with
  the gaps listed under UNDO. After other commands it may not, and NOTES.md says when. A pin comes back
  with its pen, and a pairing by `UNDO` doesn't forget it.

**Weaning**
- The chute takes a calf from its mother only if a weaning goal fits the calf at the weight that was
  typed, and its own trip at that weight is then on record. The weaning goals are tried on every trip
  of a nursing calf, and the first that fits names its pen.
- A mother is a cow, and stays one. No cow belongs in a weaning pen, and a calf that the chute weaned
  always does, so the two never belong behind one gate. No trip, hold, move or `PUT` ends that weaning.
  That only the right `UNDO` does is only tested.
- When the chute weans her calf, a mother keeps her pen unless that changes whether she counts as
  `single`. Then the goals choose, unless she's pinned. So they do if she was sorted as `single` and a calf
  comes through unweaned. Both go by the server's note of how she counted (see UNDO).

**The herd**
- No calf is paired with a mother who wasn't 12 whole months old at its birth, though saved pairs stay.
- Only `REMOVE` and `SHIP` take an animal out of the herd. A hold ends only with its own `RELEASE`, so
  a held animal never leaves. A calf stays with its mother until it's weaned or they're shipped.
- `OPEN` confirms a new session only if no move is owed. Each animal's latest weight then becomes its
  last weighing, and its trips are forgotten, but nothing else about it changes.
- While a sale group has an animal in it, `OPEN` confirms a new session only with `UNSOLD`. Neither
  that nor resuming is refused for a sale group. That a refusal names the report's first group is only
  tested.
- A command or an entry is confirmed only after the store has answered that it has finished saving.

**The report and the truck**
- The tally behind the report has each animal exactly once, in its family's pen or among the
  missing, however many trips it made. No held animal is in a sale group.
- The head and the weight that go into a pen's line are those of the animals that belong in it, by
  their latest trips. That every line is written, and the averages, are only tested.
- A family is shipped only whole, from that pen, and with no hold. The animals that leave have the head
  and the weight of that sale group, and every other family stays as it was. The totals in `SHIP`'s
  reply are only tested, and so is its refusal while an animal still has to be moved out of the pen.

## What's checked as it runs
Nothing is saved if a change would put a tag in two families, or take a held animal out of the herd.
The first of those isn't proved, and counting each animal once rests on it.

The proofs about the herd and about pens' names go from one change to the next, starting with an
empty herd. Nothing checks a data folder's pen names when it's opened. So those about names don't
cover a session that an earlier release saved with its own `rest-calves` (see NOTES.md).

## What's only tested
That's all the rest: parsing, the wording of replies and the `MOVE` lines in them, most refusals, the
order of candidates, several operators at once, and that what was confirmed survives a crash or a
power failure.

In the generated working days of src/talk.tests, a crew enters whole and partial tags, changes the
goals, overrules them, leaves moves owed, ships and opens new sessions. It keeps its own account of five
animals, which the report has to agree with after every step. src/undo_model.tests compares generated
runs of entries, `PUT`s, `UNDO`s and weaning goals with a plain model, for a cow and her twins.
src/harms.tests knows none of the rules. It draws days and looks for a pair that's sold on the wrong
weight, a pinned cow that's moved, or a calf that's paired with a stranger.
