# Cattle chute sorting dialogue
A TCP server for working day. The operator types what can be read of a tag, and a weight. The server
identifies the animal, questions an unlikely weight, and names a pen by the day's goals, keeping
nursing pairs together and held animals out of the sale. Closing lists the missing and the weights
of the sale groups.

    stet build
    tmp/main --listen 127.0.0.1:7000 --data data

Connect with `nc 127.0.0.1 7000`, or any client that sends lines. All connections share one herd, of
up to 10,000 head, which is saved in the data folder. There's no sign-in, so listen only on a
network that you trust.

## A working day
You type the lines that are marked with `>`, without the mark.

    > ADD 101 cow 2019-03-02 1250 2026-04-20
    OK added 101
    > ADD 601 steer 2026-03-10 180 2026-04-20
    OK added 601
    > PAIR 601 101
    OK 601 is the calf of 101
    > ADD 511 steer 2025-09-01
    OK added 511
    > ADD 517 steer 2025-09-12
    OK added 517
    > ADD 90 bull 2021-02-01
    OK added 90
    > HOLD 517 antibiotic
    OK 517 is held for antibiotic
    > OPEN 2026-10-15
    OK opened 2026-10-15
    > GOAL steers SALE steer lb=500..
    OK goal 1
    > GOAL north KEEP cow
    OK goal 2
    > CHUTE 6* 560
    PEN north: 601 steer, 560 lb, gain 2.1 lb/day, 101 to follow
    > CHUTE 51? 820
      511 steer, born 2025-09-01
      517 steer, born 2025-09-12, held for antibiotic
    ASK which one? Showing 2 of 2 that fit 51?. PICK tag, or NO
    > PICK 511
    PEN steers: 511 steer, 820 lb
    > CHUTE 517 790
    PEN rest: 517 steer, 790 lb, hold on 517
    > CHUTE 101 128
    ASK is 128 lb right for 101? After 1250 lb on 2026-04-20 it should be 938 to 1687. YES or NO
    > CHUTE 101 1285
    PEN north: 101 cow, 1285 lb, gain 0.2 lb/day, with 601
    > CLOSE
      KEEP north: 2 head, 1845 lb, average 923 lb
      KEEP rest: 1 head, 790 lb, average 790 lb
      SALE steers: 1 head, 820 lb, average 820 lb
        511 820 lb
      MISSING 90 bull, born 2021-02-01
    OK 2026-10-15 closed: 4 through, 1 missing, 0 to move

## Commands
Case doesn't matter, and weights are whole pounds. A *reading* is a tag with `?` for one unreadable
character and `*` for any number. A reply may have indented lines, and ends with one that begins
with `OK`, `PEN`, `ASK` or `ERR`.

| Command | What it does |
|-|-|
| `ADD tag kind born [pounds date]` | Adds a cow, heifer, bull or steer, with its last weighing if it has one |
| `PAIR calf mother`, `WEAN calf` | Starts or ends a nursing pair |
| `HOLD tag reason`, `RELEASE tag reason` | Places or lifts a sale hold. The reason is one word |
| `FIND reading`, `REMOVE tag` | Shows animals, or takes one out of the herd |
| `OPEN date` | Opens a session, or resumes the last one if it has that date |
| `GOAL pen SALE\|KEEP conditions` | Adds a goal. `GOALS` lists them, and `DROP number` removes one |
| `CHUTE reading pounds` | Enters the animal in the chute |
| `PICK tag`, `YES`, `NO` | Answers a question. A new `CHUTE` replaces it |
| `UNDO tag` | Takes back the animal's latest trip, which was entered by mistake. Any earlier one counts again |
| `MOVED tag pen` | Confirms a `MOVE`, which a late hold, a pairing or an `UNDO` can ask for |
| `CLOSE`, `REPORT` | Closes the session with a report, or just shows the report |
| `SHIP pen` | After the close, takes a sale group out of the herd |
| `HELP`, `QUIT` | Lists the commands, or hangs up |

An animal's last 20 trips in a session are kept, and an `UNDO` that needs an older one is refused.

The first goal whose conditions all hold names the pen, and any other animal goes to `rest`. The
conditions are kinds (`steer,bull`), weight (`lb=500..650`), age (`months=120..`), a tag (`tag=Y*`),
and `pair` or `single`. A pair is judged by the mother, and passes over sale goals if either is held.

## What's proved
A *family* is a cow with her unweaned calves, or an animal by itself.
- An animal in the chute gets its family's pen. If another of the family is already through, that
  pen doesn't change, and nor does anything about the others.
- A family with a held animal is never given a sale pen, and the tally behind the report has no held
  animal in a sale group. Any animal that was put in another pen than its family's is listed to move.
- The tally has each animal of the families that it's given exactly once, in its family's pen or
  among the missing, however many trips it made.
- An entry that's taken straight back leaves each animal of the family with the latest trip that it
  had, and the family with its pen if any of it was through. An entry loses no trip of an animal
  that has fewer than 20. An `UNDO` takes away at most the latest, and keeps the family's pen if
  another of it is through. What it gives back after a hold, a move or a pairing is only tested, and
  so are the limit and looking up what a pen's name now stands for.
- A family is shipped only whole, from that pen, and with no hold.
- The first goal that suits decides. Whether a goal's conditions hold is only tested.
- A partial tag is taken without a question only if no other animal fits it. Matching is only tested.
- The likely range of weights is never empty. For an animal that last weighed 100 lb or more, it
  leaves out a loss of a third.

Two rules are checked on every change, and nothing is saved if one is broken: no tag is in two
families, and a held animal never leaves the herd.

The rest is only tested. That includes parsing, that each command calls the right rule, the
questions and answers, the growth figures, the report's weights and wording, several operators at
once, and that what was confirmed survives a crash or a power failure.
