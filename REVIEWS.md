# Reviews

## 2027-01-09, after PUT (e7e5143)
**No bug found.** Tried on the built server:
- About 460,000 random steps on six animals, with twins, goals, holds, pairing, weaning, `PUT`, `UNDO`,
  `SHIP` and kills. After each, the report added up, pairs were together, weaned calves were apart from
  cows, no held animal was for sale, and no weight was lost. A refusal or a repeated `PUT` changed nothing.
- Odd dates, numbers and bytes, a line that's cut short or too long, and HTTP's `POST` and `PUT`.
- `PUT` racing `HOLD`, eight operators during a kill, and 10,000 head with 100 goals and 3,000 pens.
  `PUT` and `UNDO` averaged 2 to 3 ms there.
- A second server on the same folder (refused), a linked folder, and damaged or missing data files.

### For the owner to decide
Each of these could hurt, worst first. All but the last follow from NOTES.md, so none is counted as a
bug. Cases 1 to 6 start from README.md's weaning day, just after its five goals.

1. **Taking back every entry since a `PUT` can leave the cow in the sale.** After `CHUTE 20 1000`,
   `PUT 20 sick`, `CHUTE 20 1005`, `CHUTE 21 399`, `CHUTE 21 400` and `UNDO 21` twice, `UNDO 20` answers
   `MOVE 20 from sick to culls`. The ticket and README.md say that an `UNDO` of her own trip brings back
   your pen. NOTES.md excepts "a pairing", and the first `UNDO 21` counts as one, though nobody typed
   `PAIR`. Should it?
2. **So can one mistyped calf's tag.** After `CHUTE 20 1000`, `PUT 20 sick` and `CHUTE 21 399`, `UNDO 21`
   answers `MOVE 20 from sick to culls`. This is NOTES.md's second open question.
3. **Weaning a calf sends its lame mother to the sale.** After `CHUTE 20 1000`, `CHUTE 21 399` and
   `PUT 20 sick`, `CHUTE 21 400` answers `MOVE 20 from sick to culls`. Even an `UNDO` of a calf that isn't
   through does that, if a weaning goal was added since the `PUT`. Should a `PUT` outlast these?
4. **An older `PUT` of the calf beats a newer one of its mother.** After `GOAL load SALE bull`,
   `CHUTE 21 399`, `CHUTE 20 1000`, `PUT 21 load`, `MOVED 20 load`, `CHUTE 21 400` and `PUT 20 sick`,
   `UNDO 21` answers `MOVE 20 from sick to load`. The newer `PUT` doesn't count as "in the family", since
   the calf was weaned at the time.

   In 1 to 4, the `MOVE` line looks like any other, and doesn't say that a `PUT` was overruled. The cow
   is in the sale group at once, but `SHIP` waits for her `MOVED`. A `HOLD` would keep her out.
5. **A sick pen takes cows or weaned calves, and never both.** After `CHUTE 11 500`, `CHUTE 20 1000` and
   `PUT 20 sick`, `PUT 11 sick` answers `ERR sick isn't a weaning pen`, though 11 isn't her calf. This is
   NOTES.md's first open question. Also, after `CHUTE 21 399`, `CHUTE 20 1000`, `CHUTE 21 400` and
   `PUT 21 sick`, `UNDO 21` answers `MOVE 21 from sick to pairs`, and `PUT 21 sick` is then refused. The
   ticket says that it stays where you put it.
6. **`UNDO` pairs a calf with whichever animal now has its mother's tag.** After `CHUTE 21 450`,
   `REMOVE 20` and `ADD 20 heifer 2025-04-01`, `UNDO 21` answers only `OK 21 isn't through`. The new
   heifer has become a cow that nurses 21.
7. **A pair can be sold on the mother's old weight.** Cow 10 last weighed 850 lb, and the goal is
   `culls SALE cow lb=..900`. If her calf comes first, `CHUTE 10 1100` names `culls` too, with no remark.
8. **A weaned calf can be sold on a weight that was taken back.** With that goal and calf 11, after
   `CHUTE 10 850`, `CHUTE 11 500`, `WEAN 11`, `UNDO 10` and `CLOSE`, `SHIP culls` ships him. No move is listed.
9. **A journal that's cut short loses confirmed changes, and only the log says so.** With the end cut
   off data/state.1, as by a bad copy, the server starts with the older records. The store takes that for
   a crash in mid-write. It does refuse to start if a byte in the middle is changed, or the file is gone.
