# Cattle chute sorting dialogue
This is a TCP server for working day, when a ranch runs its cattle one at a time through a chute.
You type what you can read of a tag, and a weight. The server identifies the animal, questions an
unlikely weight, and names a pen by the day's goals. It keeps nursing pairs together, keeps held
animals out of the sale, and can wean the calves as they come through. When you close the day, it
lists the missing animals and the weights of the sale groups.

## Starting the server

    stet build
    tmp/main --listen 127.0.0.1:7000 --data data

Then connect from another terminal with `nc 127.0.0.1 7000`, or any client that sends lines. All
connections share one herd of up to 10,000 head, which is saved in the folder that `--data` names.
The herd starts empty. There's no sign-in, so anyone who can reach the port may do anything. Listen
only on a network that you trust. Ctrl-C stops the server.

## A working day
Start with an empty herd, and type the lines that are marked with `>`, without the mark. First you
add the cattle, pair each calf with its mother, and hold any animal that mustn't be sold. Then you
open the day's *session*, set its goals, run the cattle through, and close it.

    > ADD 101 cow 2019-03-02 1250 2026-04-20
    OK added 101
    > ADD 601 steer 2026-03-10 180 2026-04-20
    OK added 601
    > PAIR 601 101
    OK 601 is the calf of 101
    > ADD 511 steer 2025-09-01
    OK added 511
    > ADD 517 steer 2025-09-12
    OK added 517
    > ADD 90 bull 2021-02-01
    OK added 90
    > HOLD 517 antibiotic
    OK 517 is held for antibiotic
    > OPEN 2026-10-15
    OK opened 2026-10-15
    > GOAL steers SALE steer lb=500..
    OK goal 1
    > GOAL north KEEP cow
    OK goal 2
    > CHUTE 6* 560
    PEN north: 601 steer, 560 lb, gain 2.1 lb/day, 101 to follow
    > CHUTE 51? 820
      511 steer, born 2025-09-01
      517 steer, born 2025-09-12, held for antibiotic
    ASK which one? Showing 2 of 2 that fit 51?. PICK tag, or NO
    > PICK 511
    PEN steers: 511 steer, 820 lb
    > CHUTE 517 790
    PEN rest: 517 steer, 790 lb, hold on 517
    > CHUTE 101 128
    ASK is 128 lb right for 101? After 1250 lb on 2026-04-20 it should be 938 to 1687. YES or NO
    > CHUTE 101 1285
    PEN north: 101 cow, 1285 lb, gain 0.2 lb/day, with 601
    > CLOSE
      KEEP north: 2 head, 1845 lb, average 923 lb
      KEEP rest: 1 head, 790 lb, average 790 lb
      SALE steers: 1 head, 820 lb, average 820 lb
        511 820 lb
      MISSING 90 bull, born 2021-02-01
    OK 2026-10-15 closed: 4 through, 1 missing, 0 to move

A *family* is a cow with her unweaned calves, or an animal by itself. The goals choose a pen for the
whole family when the first of it comes through, and the others follow. There's one exception. If
the goals have put a pair in a sale pen and the calf is through, the mother's trip sorts them afresh
by her new weight.

A hold, a pairing, a `PUT`, an `UNDO`, or a trip of its mother or calf can leave an animal in
another pen than its family's. The reply then has a `MOVE` line. Move the animal, and say so with
`MOVED`.

The animals in a sale pen are a *sale group*. When the truck has taken one, `SHIP steers` takes it
out of the herd.

## Putting an animal in a pen by eye
`PUT` overrules the goals for an animal that's through, even after `CLOSE`. This goes on from the
working day above, where the cow turns out to be lame.

    > PUT 101 sick
      MOVE 601 from north to sick
    OK 101 is in sick, a KEEP pen
    > MOVED 601 sick
    OK 601 is in sick
    > PUT 517 steers
    ERR 517 is under a sale hold; RELEASE it first

- The animal stands and belongs in that pen, with no `MOVED`. A pair stays together, so the other
  has to join it.
- A name that's in use keeps its use, and any other makes a keep pen.
- A held family can't be put in a sale pen, nor a cow or a pair in a weaning pen (see below). A calf
  that the chute weaned can only be put in a weaning pen, which a new name then makes.
- A `PUT` isn't a trip, so you correct it with another `PUT`, and not with `UNDO`. Whatever else
  sorts an animal again, such as a second trip, still goes by the goals. An `UNDO` of that trip
  usually brings your pen back, and NOTES.md says when.
- A cow that you put in a keep pen is *pinned* there, which means that no calf's trip or `UNDO`
  changes her pen. A `PUT` in a sale pen, or of only the calf, pins nobody.

## A weaning day
This is another ranch's day, so it needs an empty herd again. Stop the server, start it on a new
folder, and connect as before.

    tmp/main --listen 127.0.0.1:7000 --data data-weaning

A goal with `wean` weans each nursing calf that fits it. Here the steer is heavy enough, but the
heifer isn't, so she stays on the cow, who is called back from the sale.

    > ADD 10 cow 2019-03-01
    OK added 10
    > ADD 11 steer 2026-03-15
    OK added 11
    > PAIR 11 10
    OK 11 is the calf of 10
    > ADD 20 cow 2013-03-01
    OK added 20
    > ADD 21 heifer 2026-04-01
    OK added 21
    > PAIR 21 20
    OK 21 is the calf of 20
    > OPEN 2026-10-15
    OK opened 2026-10-15
    > GOAL steers SALE wean steer lb=450..
    OK goal 1
    > GOAL heifers KEEP wean heifer lb=400..
    OK goal 2
    > GOAL culls SALE cow single months=144..
    OK goal 3
    > GOAL pairs KEEP pair
    OK goal 4
    > GOAL dry KEEP cow
    OK goal 5
    > CHUTE 11 500
    PEN steers: 11 steer, 500 lb, weaned from 10
    > CHUTE 10 1100
    PEN dry: 10 cow, 1100 lb
    > CHUTE 20 1000
    PEN culls: 20 cow, 1000 lb, 21 to wean
    > CHUTE 21 380
      MOVE 20 from culls to pairs
    PEN pairs: 21 heifer, 380 lb, with 20
    > MOVED 20 pairs
    OK 20 is in pairs
    > CLOSE
      KEEP dry: 1 head, 1100 lb, average 1100 lb
      KEEP pairs: 2 head, 1380 lb, average 690 lb
      SALE steers: 1 head, 500 lb, average 500 lb
        11 500 lb
      WEANED 11 from 10: 500 lb at 214 days
    OK 2026-10-15 closed: 4 through, 0 missing, 0 to move

- A weaning goal's pen is a *weaning pen*, which no other kind of goal can share. Cows and pairs
  pass over the goal. For any other animal by itself, such as an orphan or a calf that you weaned
  with `WEAN`, it's an ordinary goal.
- A nursing calf tries only the weaning goals, as `single`, by its own kind, age, tag, weight and
  holds. If none fits, it goes with its mother.
- A calf that the chute weaned goes on trying only those goals, and otherwise goes to `rest-calves`.
  A `PAIR` of it, or a new session, ends that.
- A nursing calf is *due*, and is shown as `to wean`, if it isn't through and would fit a weaning
  goal with `lb=` left aside. For the goals, a mother is `single` if all her calves are due. For
  holds and `SHIP` they're still a pair. If a calf's trip or `UNDO` changes how she counts, she's
  sorted afresh, unless she's pinned.
- An `UNDO` of the trip that weaned a calf makes them a pair again, if they still can be one.

## Commands
Case doesn't matter, and weights are whole pounds. A *reading* is a tag with `?` for one unreadable
character and `*` for any number. A reply may have indented lines, and ends with one that begins
with `OK`, `PEN`, `ASK` or `ERR`.

| Command | What it does |
|-|-|
| `ADD tag kind born [pounds date [SURE]]` | Adds a cow, heifer, bull or steer, with its last weighing if it has one. A weight that's unlikely for its age is refused, unless the line ends with `SURE` |
| `PAIR calf mother`, `WEAN calf` | Starts or ends a nursing pair. The mother has to be at least 12 months old at the calf's birth. The calf's own age isn't checked, so a grown animal is accepted as one |
| `HOLD tag reason`, `RELEASE tag reason` | Places or lifts a sale hold. The reason is one word |
| `FIND reading`, `REMOVE tag` | Shows animals, and then any `MOVE` that's owed in their families, or takes one out of the herd |
| `OPEN date [UNSOLD]` | Opens a session, or resumes the last one if it has that date. A new one is refused while a sale group hasn't been shipped, unless `UNSOLD` says that the sales are off and those animals are back in the herd |
| `GOAL pen SALE\|KEEP conditions` | Adds a goal. `GOALS` lists them, and `DROP number` removes one |
| `CHUTE reading pounds` | Enters the animal in the chute |
| `PICK tag`, `YES`, `NO` | Answers a question. A new `CHUTE` replaces it |
| `UNDO tag` | Takes back the animal's latest trip, which was entered by mistake. Any earlier one counts again. If that weight chose a sale pen for its family, the family is sorted again without it |
| `MOVED tag pen` | Confirms that you've made a `MOVE` |
| `PUT tag pen` | Says where you've put an animal that's through, whatever the goals say |
| `CLOSE`, `REPORT` | Closes the session with a report, or just shows the report |
| `SHIP pen` | After the close, takes a sale group out of the herd |
| `HELP`, `QUIT` | Lists the commands, or hangs up |

An animal's last 20 trips in a session are kept, and an `UNDO` that needs an older one is refused.

The first goal whose conditions all hold names the pen, and any other animal goes to `rest`. The
conditions are kinds (`steer,bull`), weight (`lb=500..650`), age (`months=120..`), a tag (`tag=Y*`),
`pair` or `single`, and `wean`. A pair is judged by the mother, and passes over sale goals if either
is held. NOTES.md has the finer rules.

## Looking after the records
The data folder is the only copy of the herd's records, and a change is on disk before you get its
reply.

**Leave the folder alone while the server runs.** Don't copy it, move it or write over anything in
it. If you do, the server may be unable to save, or may go on answering `OK` and then refuse to
start the next time.

**To back up,** stop the server and copy the whole folder to a new name. Keep the copy on another
disk or machine.

    cp -a data data-2026-10-15

**To restore,** stop the server, set its folder aside, and copy the backup into its place. You lose
whatever came after the backup.

    mv data data-set-aside
    cp -a data-2026-10-15 data

**A missing folder gives an empty herd,** and only the server's log says so. That can happen if you
mistype `--data`, or a disk isn't mounted. Once you have records, set `DATA_THERE=1`, and the server
refuses to start without them.

    DATA_THERE=1 tmp/main --listen 127.0.0.1:7000 --data data

**A copy that's cut short loses its latest changes.** If the server had been stopped cleanly, it
notices, and refuses to start on that copy. Otherwise it may start with the older records. So check
a restored herd with `FIND *` and `REPORT`.

**An older release refuses newer data,** and leaves it as it is. A newer release opens older data,
even in the middle of a session. So back up before you upgrade, since going back takes that backup.

## What's proved
The compiler proves these rules for every herd and every command, starting from an empty herd.
They're about what goes into the records, and take it on trust that the store keeps what it's given.

**Holds and the sale**
- A family with a held animal is never given a sale pen, counted in a sale group or shipped. A held
  animal that stands in a sale pen is always owed a move.
- Only its own `RELEASE` ends a hold, and only `REMOVE` and `SHIP` take an animal out of the herd.
- `SHIP` takes only whole families, and the load has the head and the weight of that sale group.
- `OPEN` doesn't confirm a new session while a move is owed. Nor does it while a sale group is
  waiting, unless you say `UNSOLD`.

**Pairs and pens**
- An animal in the chute gets its family's pen, and is owed a move whenever it stands in any other.
- Unless its trip weans it, the first of a family through gets the pen of the first goal that suits
  the family, if any does.
- A calf stays in its mother's family until it's weaned or they're shipped.
- The chute weans a calf only on its own trip, and by a weaning goal that fits it. While it counts
  as weaned by the chute, it never belongs in a pen with a cow.

**Weights and counts**
- A trip is recorded only at the weight that you entered, and for the animal that you named or
  picked, or the only one that fits your reading.
- An unlikely weight is confirmed only after your `YES` to a question about it, or with `SURE` in an
  `ADD`.
- The count behind the report has each animal once, in one pen or among the missing, however many
  trips it made. A pen's head and weight are those of the animals that belong in it, by their latest
  trips.

**Corrections**
- After a `PUT` is confirmed, the animal stands in that pen and its family belongs there. No `PUT`
  changes a weight.
- A `PUT` of a cow in a keep pen pins her, and no calf's trip or `UNDO` changes a pinned cow's pen.
- An `UNDO` takes away only the animal's latest trip. That's only tested for the trip that weaned a
  calf.

**Saving**
- A change is confirmed only after the store has answered that it's saved.

## What's checked as it runs
No change is saved that would put a tag in two families. Counting each animal once rests on that
check.

## What's only tested
- Reading your line and writing the reply are only tested. That includes the `MOVE` lines, the
  averages, the order of candidates and most refusals.
- So is that a refused command changes nothing, that several operators can work at once, and that
  what was confirmed survives a crash or a power failure.
- So are the exact ranges of likely weights, that a `YES` answers the question last shown on your
  connection, and that `GOAL` and `DROP` leave the right goals.
- Some rules are proved for one command or a few in a row, and only tested over a whole day. Those
  say that a pair is sold only by its mother's latest weight unless a `PUT` chose the pen, which pen
  an `UNDO` leaves, and that an `UNDO` pairs a calf only with its own mother.
- That older records mean what they did is only tested. The proofs about pens don't cover a session
  from before there were weaning pens, if it has its own pen called `rest-calves`.

The tests play this page's dialogues, generated working days, and a herd of 10,000 head.
`stet prove --list-claims` lists all that's proved, including the finer points that this page leaves
out.
