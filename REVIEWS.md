# Reviews

## 2027-01-09, after PUT (e7e5143)
**No bug found.** Tried on the built server:
- About 460,000 random steps on six animals, with twins, goals, holds, pairing, weaning, `PUT`, `UNDO`,
  `SHIP` and kills. After each, the report added up, pairs were together, weaned calves were apart from
  cows, no held animal was for sale, and no weight was lost. A refusal or a repeated `PUT` changed nothing.
- Odd dates, numbers and bytes, a line that's cut short or too long, and HTTP's `POST` and `PUT`.
- `PUT` racing `HOLD`, eight operators during a kill, and 10,000 head with 100 goals and 3,000 pens.
  `PUT` and `UNDO` averaged 2 to 3 ms there.
- A second server on the same folder (refused), a linked folder, and damaged or missing data files.

### For the owner to decide
Each of these could hurt, worst first. All but the last follow from NOTES.md, so none is counted as a
bug. Cases 1 to 6 start from README.md's weaning day, just after its five goals.

1. **Taking back every entry since a `PUT` can leave the cow in the sale.** After `CHUTE 20 1000`,
   `PUT 20 sick`, `CHUTE 20 1005`, `CHUTE 21 399`, `CHUTE 21 400` and `UNDO 21` twice, `UNDO 20` answers
   `MOVE 20 from sick to culls`. The ticket and README.md say that an `UNDO` of her own trip brings back
   your pen. NOTES.md excepts "a pairing", and the first `UNDO 21` counts as one, though nobody typed
   `PAIR`. Should it?
2. **So can one mistyped calf's tag.** After `CHUTE 20 1000`, `PUT 20 sick` and `CHUTE 21 399`, `UNDO 21`
   answers `MOVE 20 from sick to culls`. This is NOTES.md's second open question.
3. **Weaning a calf sends its lame mother to the sale.** After `CHUTE 20 1000`, `CHUTE 21 399` and
   `PUT 20 sick`, `CHUTE 21 400` answers `MOVE 20 from sick to culls`. Even an `UNDO` of a calf that isn't
   through does that, if a weaning goal was added since the `PUT`. Should a `PUT` outlast these?
4. **An older `PUT` of the calf beats a newer one of its mother.** After `GOAL load SALE bull`,
   `CHUTE 21 399`, `CHUTE 20 1000`, `PUT 21 load`, `MOVED 20 load`, `CHUTE 21 400` and `PUT 20 sick`,
   `UNDO 21` answers `MOVE 20 from sick to load`. The newer `PUT` doesn't count as "in the family", since
   the calf was weaned at the time.

   In 1 to 4, the `MOVE` line looks like any other, and doesn't say that a `PUT` was overruled. The cow
   is in the sale group at once, but `SHIP` waits for her `MOVED`. A `HOLD` would keep her out.
5. **A sick pen takes cows or weaned calves, and never both.** After `CHUTE 11 500`, `CHUTE 20 1000` and
   `PUT 20 sick`, `PUT 11 sick` answers `ERR sick isn't a weaning pen`, though 11 isn't her calf. This is
   NOTES.md's first open question. Also, after `CHUTE 21 399`, `CHUTE 20 1000`, `CHUTE 21 400` and
   `PUT 21 sick`, `UNDO 21` answers `MOVE 21 from sick to pairs`, and `PUT 21 sick` is then refused. The
   ticket says that it stays where you put it.
6. **`UNDO` pairs a calf with whichever animal now has its mother's tag.** After `CHUTE 21 450`,
   `REMOVE 20` and `ADD 20 heifer 2025-04-01`, `UNDO 21` answers only `OK 21 isn't through`. The new
   heifer has become a cow that nurses 21.
7. **A pair can be sold on the mother's old weight.** Cow 10 last weighed 850 lb, and the goal is
   `culls SALE cow lb=..900`. If her calf comes first, `CHUTE 10 1100` names `culls` too, with no remark.
8. **A weaned calf can be sold on a weight that was taken back.** With that goal and calf 11, after
   `CHUTE 10 850`, `CHUTE 11 500`, `WEAN 11`, `UNDO 10` and `CLOSE`, `SHIP culls` ships him. No move is listed.
9. **A journal that's cut short loses confirmed changes, and only the log says so.** With the end cut
   off data/state.1, as by a bad copy, the server starts with the older records. The store takes that for
   a crash in mid-write. It does refuse to start if a byte in the middle is changed, or the file is gone.

## 2027-01-09, a second look (00faf8f)
**No bug found.** This one looked where the review above didn't, on the built server:
- Upgrades. About 3,900 data folders from six earlier releases, killed in the middle of a random day, all
  opened with the same `FIND *`, `REPORT` and `GOALS`. Two older builds refused newer data, and left it whole.
- Over two million random steps after such a restart, across sessions, with `ADD`, `REMOVE`, partial tags
  and questions open on two connections. Each answer recorded the animal and weight that were asked about,
  each new move was announced, each weight was filed under its own date, and `SHIP`'s totals were right.
- 18,000 readings against a plain model: what fits, the order of candidates, gains, averages, and ages at
  a month's end and on a leap day. README.md's three dialogues come out as printed.
- 9,999 head in families of nine, with 21 trips each, 16 holds on half of them, and 100 goals. `FIND *`,
  the report, `OPEN` and a restart each took about 0.1 s or less. Five kills under load lost nothing.
- 10,000 pasted lines with a SIGTERM, a data file that can't grow (changes are refused until it can),
  a data folder that's moved, removed or replaced while in use, and a question left open for minutes.

### For the owner to decide
These are new, worst first. Cases 1 to 5 follow from NOTES.md and README.md, and the rest are the server
library's ways, so none is counted as a bug. Cases 1 to 4 each start from these lines:

    ADD 10 cow 2019-03-01
    ADD 11 steer 2026-03-15
    PAIR 11 10
    OPEN 2026-10-15
    GOAL north KEEP cow lb=1000..
    GOAL culls SALE cow

1. **Correcting a cow's weight leaves the pair for sale on the wrong one.** After `CHUTE 10 920`,
   `CHUTE 11 500` and `CHUTE 10 1290`, `YES` answers `PEN culls: 10 cow, 1290 lb, again (was 920 lb), with 11`,
   and `SHIP culls` takes both. Rule 12 covers only a weight that `UNDO` took back. Should it cover one
   that a second trip replaced?
2. **A cow that was never weighed is sold because her calf came first.** `CHUTE 11 500` names `culls`,
   and then so does `CHUTE 10 1200`, with no remark. In the other order, both go to `north`. This is like
   case 7 above, but needs no old weight, so it can happen to any pair on the ranch's first working day.
3. **A mistyped `PAIR` turns a heifer calf into a cow for good.** After `ADD 12 heifer 2026-03-14` and
   `ADD 13 steer 2026-03-15`, `PAIR 13 12` is accepted, since she's a day older. `WEAN 13` doesn't change
   her back, so `CHUTE 12 480` answers `PEN culls: 12 cow, 480 lb`. Only `REMOVE` and `ADD` mend it. A
   five-year-old bull is accepted as a calf too, and follows the cow to the sale. Should `PAIR` ask for
   likely ages?
4. **`FIND` doesn't show a move that's owed.** After `CHUTE 10 920`, `CHUTE 11 500` and `HOLD 10 x`,
   `FIND 10` ends `held for x, through at 920 lb to culls`, though she belongs in `rest`. NOTES.md says to
   use `FIND` when an `UNDO`'s reply is lost, but only the report repeats that reply's `MOVE` lines.
5. **One wrong date loses the day's report, if no sale group is waiting.** After `CLOSE`, suppose that you
   mean to resume 2026-10-15 and type `OPEN 2026-10-16`. The weights are kept, but the pens, the goals, the
   missing list and the `WEANED` lines are gone. `CLOSE` and `OPEN 2026-10-15` then give an empty session.
6. **Don't touch the data folder while the server runs.** If an older copy of state.1 is written over
   the live one, the server goes on answering `OK`, and then refuses to start again, as the journal is
   damaged. If the folder is moved, changes soon get `ERR that wasn't saved; send it again`, and sending
   them again doesn't help. Started with its folder gone, the server has an empty herd, and only the log
   says so. The log also says that `DATA_THERE=1` prevents that, but README.md mentions neither it nor backups.
7. **Half a line that waits over five minutes ends the connection,** with no reply. That could happen on
   a terminal that sends each key, with `CHUTE 10 ` typed while the scale settles. Nothing is lost but that
   line and any open question. NOTES.md's list of when a connection is closed leaves it out.
