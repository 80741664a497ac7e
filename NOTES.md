# Notes

## Rules that must always hold
1. An unweaned calf goes to its mother's pen, whichever comes through first, and no `UNDO` leaves
   them belonging in two.
2. An animal under a sale hold never enters a sale group. If it stands in a sale pen, even after an
   `UNDO`, it's listed to move.
3. No animal is counted twice, however many trips it makes. When the session closes, each is either
   in one pen or listed as missing, and a sale group weighs what its animals weigh.
4. The server never guesses between two animals, and never records an unlikely weight unless the
   operator confirms it, at the chute or with `ADD`.
5. Nothing that the server has confirmed is lost, even if it restarts or the power fails.
6. Taking back a mistaken entry never loses a trip that the animal made before it.
7. A name stands for one pen only, and never for a sale pen and a keep pen at once.
8. Only `REMOVE` and `SHIP` take an animal out of the herd, and only `RELEASE` ends a hold.
9. A new session never wipes out a sale group unless the operator says that it's unsold.
10. A pair is sold only by its mother's latest weight, and so never by one that was taken back,
    unless a `PUT` chose the pen.
11. The chute weans a calf only by its own recorded trip, and a weaning goal that fits it. In that
    session it never belongs in the same pen as its mother, unless they're paired again.
12. An `UNDO` never pairs a calf with any animal but its own mother.
13. Once a `PUT` is confirmed, the animal is counted in that pen. It never changes a weight, or who
    is through.
14. No calf's trip or `UNDO` takes a cow out of a keep pen that she herself was `PUT` in.

## Other rules that a user would notice
These add to SPEC.md and README.md. To sort a family *afresh* is to try the goals on it again, and
to forget the pens that it had before. The goals go by the mother's latest trip, or else her last
weighing.

**The herd**
- A heifer becomes a cow when she's paired with a calf. A mother's 12 months are counted as for
  `months=`, and she can't be unweaned herself.
- A hold never runs out by date.
- An animal that's held, or is half of a pair, can't be removed.
- A weighing in `ADD` is held to the chute's range for a never-weighed animal of that kind and age,
  on the weighing's date. Every other refusal comes before that one, and `SURE` lifts no other.
  `SURE` with no weighing is a usage error.
- To change a tag, a kind or a birth date, remove the animal and add it again.
- Only an animal's last weighing is kept. A session's weights become those at the next `OPEN`.
- Tags, pens and reasons have up to 20 letters, digits and hyphens. Leading zeros count.
- A cow nurses up to 8 calves, an animal has up to 16 holds, and a session has up to 100 goals.

**The chute**
- A whole tag is never taken for a near miss. A partial one that fits only an animal that's already
  through is asked about.
- Up to ten candidates are shown, with those still to come first, and then those that could weigh
  that much. Any animal that fits can be picked.
- A weight is compared with the animal's earlier trip in this session (5% or 10 lb either way), or
  else with its last weighing and its age. src/growth.stet has the figures, which are rules of thumb
  for beef cattle.
- A known runt or giant is compared with its own last weighing. If it was under two then, it still
  has to grow up, and mustn't outgrow its kind.
- A question belongs to its connection and its session, so it outlasts a resumed session, but not a
  new one on the same date. Any `CHUTE` ends it, even a refused one.

**Pens**
- If a calf comes first, its mother's last weighing stands in for today's weight. A weight condition
  doesn't hold for a mother who has never been weighed.
- A second trip replaces the weight, and sorts the animal again unless another of its family is
  through. So to sort a pair in a keep pen again, `UNDO` the calf until it isn't through, and run
  the mother.
- A family is sorted afresh, even after the close, when it's paired, and when one of it is held
  while it belongs in a sale pen. So it is on each trip of the mother while a calf is through and
  they belong in a sale pen that no `PUT` chose.
- `WEAN`, releasing a hold and changing the goals move nobody who's already through.
- The report counts an animal where it belongs, and repeats its `MOVE` until `MOVED`, `PUT` or
  another trip. Until then neither pen can be shipped, and no new session can be opened.
- A name keeps its use while a goal has it, or an animal stands or belongs in that pen. `rest` is
  always a keep pen.

**Weaning at the chute**
- A name is a weaning pen or not just as it's `SALE` or `KEEP`, whose refusal comes first. `rest` is
  never a weaning pen, and `rest-calves` is always a keep weaning pen.
- Any `PAIR` of a calf that the chute weaned ends its weaning, even with another cow or a calf of
  its own. The new pair goes where the goals say, which may be its mother's pen.
- A weaning goal with `cow` or `pair` is accepted, though cows and pairs pass over it.
- Whether a mother counts differently, as `single` or `pair`, is judged against when her pen was
  chosen, whether the goals or a `PUT` chose it. The reply to her calf's trip lists her family's
  `MOVE` lines, even if that trip weaned it.
- A `WEANED` line has the calf's latest weight, and its age on the session's date.

**PUT**
- The reply lists a `MOVE` for each of the family that stands elsewhere, and those still to come
  follow.
- A hold's refusal comes before a weaning pen's.
- A cow never shares a pen with calves that the chute weaned, even if none of them is hers. A lame
  cow and a lame weaned calf need two sick pens.
- A pen is still one that a `PUT` chose after that animal has been weaned or is no longer through.
- A pinned cow stays however she counts, though her calf is still weaned if it fits. Her pin ends
  when she's no longer through, when her own trip or a typed `PAIR` sorts her again, or when a `PUT`
  gives her family another pen. A trip on which she only joins her calf doesn't sort her.
- Any other `PUT` gives way to the goals on a hold in a sale pen, a pairing, or a calf's trip or
  `UNDO` that changes how its mother counts. Neither that calf's `UNDO` nor one of an earlier trip
  reverses that.

**UNDO**
- Each `UNDO` takes back one trip of the open session, even after a restart or once it is resumed.
  So if its reply is lost, `FIND` the animal before you send it again.
- If a trip is left, the animal has that weight again, and stands where it stood before the mistaken
  entry, unless a `MOVED` or a `PUT` has placed it since. The reply names both, or says that it
  isn't through. Either way, it lists the family's `MOVE` lines.
- If a goal has since given a pen's name the other use, an animal that's put back there is in the
  pen as it is now.
- A family *can't go back* to a sale pen if one of it is now held, or to a keep pen that has become
  a sale pen. Nor can a cow go back to a weaning pen, or a calf that the chute weaned to any other.
- The first of these that applies says which pen an `UNDO` leaves the family in:
  1. If it's the calf of a pinned cow, the pen stays.
  2. If the animal has a trip left, no other of the family is through, and it hasn't been sorted
     afresh or `PUT` since the entry, it has the pen that it had before the entry, with any pin. If
     it can't go back, the goals choose, but a further `UNDO` can go back on that.
  3. If the trip overruled a `PUT` of that animal, the `PUT`'s pen comes back, with any pin, unless
     the family can't go back. A later `PUT` in the family stops that. So does a pairing that sorted
     it afresh, though a pin outlasts a pairing by `UNDO`.
  4. If it's a mother's trip that sorted her family afresh, and there has been no `PUT` in the
     family since, they're sorted afresh again. That's so even out of a keep pen, and after a hold,
     a pairing or a weaning.
  5. If they belong in a sale pen that the mistaken weight chose, they're sorted afresh. A weight
     chose a pen if it was the mother's latest when the goals were tried, at the chute or later,
     even if no goal has a weight condition.
  6. If it's a nursing calf whose mother now counts differently, they're sorted afresh, even if
     there was no trip to take back.
  7. Otherwise the pen stays.
- A mother's `UNDO` doesn't call back a calf that has been weaned since it followed her, even from a
  sale pen that the mistaken weight chose. Another trip sorts the calf by itself.

**An UNDO of the trip that weaned a calf**
- It's paired again as the last of its mother's calves. After a `PAIR` of it, that trip is like any
  other.
- The calf stays weaned, as if by hand, if `PAIR` would refuse them. That goes for a saved pair
  whose mother is too young, too. It also stays weaned if she has been removed or shipped, even if
  she was then added again.
- A pinned mother keeps her pen, and any `PUT` that the calf had is forgotten.
- Otherwise, if that trip overruled a `PUT` of the calf, that pen comes back for the family, as in 3
  above. A weaning pen that the calf was `PUT` in doesn't.
- Failing that, they're sorted afresh if the calf is held or still through, if the mother now counts
  differently, or if she got a sale pen as another cow's calf. If not, she keeps her pen.

**Sessions**
- No date may be later than today in the time zone furthest ahead, and no record later than the open
  session. For work that takes two days, keep one session open.
- So a calf that's born after a session stops it from being resumed. To run a straggler, remove the
  calf and add it afterward.
- A new session starts with no goals, and replaces the last one's report.
- An `OPEN` that's refused for a sale group names the report's first, even if that's only half of a
  pair. Every other refusal comes before that one, with `UNSOLD` or without.
- `UNSOLD` does no harm if no group is waiting, and a resumed session keeps its groups.
- `REPORT` shows the herd as it is now, so a shipped group is no longer in it.

**Connections**
- A connection is closed if its first line isn't a command, if a line is over 512 bytes, if half a
  line waits five minutes for the rest, or after 12 silent hours. Blank lines are ignored.
- A last line with no line ending isn't run and gets no reply, since it may have been cut short.

**Records that were saved before a rule came in**
- *Before there were weaning pens.* An ordinary pen called `rest-calves` keeps its use while a goal
  or an animal has it. Until then weaning goals are refused, in its name.
- *Before the server noted which weight chose a pen.* An `UNDO` doesn't take such a pen for one that
  the mistaken weight chose.
- *Before it noted whether the goals or a `PUT` chose a pen.* The pen counts as a `PUT`'s only while
  that animal is there. A cow that was `PUT` is pinned in any keep pen that her family still has by
  a `PUT`, even a later one of her calf.
- *Before animals had serial numbers.* If both a weaning and a new animal with the mother's tag date
  from then, an `UNDO` of the weaning goes by her tag.
- *Before a mother had to be 12 months older than her calf.* A pair that's closer in age stays, and
  repeating its `PAIR` does no harm.
- *Before `ADD` checked a weighing.* It isn't checked now.
