# Notes

## Open questions about the spec
- **Should an `UNDO` of a weaning bring back a saved pair whose mother is too young for `PAIR`?** Here it
  doesn't, since an `UNDO` pairs only those that `PAIR` would take. The calf stays weaned, as if by hand.

## Rules that must always hold
1. An unweaned calf goes to its mother's pen, whichever comes through first.
2. An animal under a sale hold never enters a sale group.
3. A second trip through the chute never counts an animal twice.
4. When the session closes, every animal is either in one pen or listed as missing, and a sale
   group weighs what its animals weigh.
5. The server never guesses between two animals, and never records an unlikely weight unless the
   operator confirms it, at the chute or with `ADD`.
6. Nothing that the server has confirmed is lost, even if the power fails.
7. Taking back a mistaken entry never loses a trip that the animal made before it.
8. After any `UNDO`, a pair belongs in one pen, and a held animal that stands in a sale pen is listed
   to move.
9. A name stands for one pen only, and never for a sale pen and a keep pen at once.
10. Only `REMOVE` and `SHIP` take an animal out of the herd, and only `RELEASE` ends a hold.
11. A new session never wipes out a sale group unless the operator says that it's unsold.
12. A pair is never sold on a weight that was taken back.
13. In the session that weans it at the chute, a calf never belongs in the same pen as its mother,
    unless they're paired again.
14. The chute weans a calf only by its own recorded trip, and a weaning goal that fits it.
15. Once a `PUT` is confirmed, the animal is counted in that pen, once, and that survives a restart.
16. `PUT` never changes a weight, or who is through.
17. A pair is sold only by its mother's latest weight, unless a `PUT` chose the pen.
18. No calf's trip or `UNDO` takes a cow out of a keep pen that she herself was `PUT` in.
19. An `UNDO` never pairs a calf with any animal but its own mother.

## Other rules that a user would notice
**The herd**
- A heifer becomes a cow when she's paired with a calf. A mother has to be at least 12 whole months old
  on her calf's birth date, counted as for `months=`, and can't be unweaned herself.
- A saved pair that's closer in age stays, and repeating its `PAIR` does no harm.
- A hold lasts until someone releases it, and never runs out by date.
- An animal that's held, or is half of a pair, can't be removed.
- A weighing in `ADD` is held to the chute's range for a never-weighed animal of that kind and age, on
  the weighing's date. Every other refusal comes before that one, and `SURE` lifts no other. `SURE`
  with no weighing is a usage error. Saved weighings aren't checked again.
- To change a tag, a kind or a birth date, remove the animal and add it again.
- Only an animal's last weighing is kept. A session's weights become those at the next `OPEN`.
- Tags, pens and reasons have up to 20 letters, digits and hyphens. Leading zeros count.
- A cow nurses up to 8 calves, an animal has up to 16 holds, and a session has up to 100 goals.

**The chute**
- A whole tag is never taken for a near miss. A partial one that fits only an animal that's already
  through is asked about.
- Up to ten candidates are shown, with those still to come first, and then those that could weigh
  that much. Any animal that fits can be picked.
- A weight is compared with the animal's earlier trip in this session (5% or 10 lb either way), or
  else with its last weighing and its age. src/growth.stet has the figures, which are rules of thumb
  for beef cattle. At the chute they only ever cause a question.
- A known runt or giant is compared with its own last weighing. If it was under two then, it still
  has to grow up, and mustn't outgrow its kind.
- A second trip replaces the weight, and sorts the animal again unless another of its family is
  through (but see Pens). To sort a pair in a keep pen again, `UNDO` the calf until it isn't through, and
  run the mother.
- A question belongs to its connection and its session, so it outlasts a resumed session, but not a
  new one on the same date. Any `CHUTE` ends it, even a refused one.

**Weaning at the chute**
- A name is a weaning pen or not just as it's `SALE` or `KEEP`, whose refusal comes first. `rest` is
  never a weaning pen, and `rest-calves` is always a keep weaning pen.
- If a session that an earlier release saved has an ordinary pen called `rest-calves`, that pen keeps
  its use while a goal or an animal has it. Until then weaning goals are refused, in its name.
- Any `PAIR` of a calf that the chute weaned ends its weaning, even with another cow or a calf of its
  own. The new pair goes where the goals say, which may be its mother's pen.
- A weaning goal with `cow` or `pair` is accepted, though cows and pairs pass over it.
- A calf that was weaned by hand is like any other animal by itself, and tries all the goals.
- A nursing calf's trip, or an `UNDO` of a calf that's then nursing, sorts the family afresh if the
  mother now counts differently from when her pen was chosen, unless she's pinned (see PUT). That goes
  for an `UNDO` with no trip to take back too. Either way, the reply lists her family's `MOVE` lines.
- A `WEANED` line has the calf's latest weight, and its age on the session's date.

**PUT**
- A `PUT` of one of a pair, mother or calf, gives the whole family that pen. The reply lists a `MOVE`
  for each of the others that stands elsewhere, and those still to come follow.
- A sale pen is refused if the animal or any of its family is held.
- A weaning pen is refused for a cow or her nursing calf, and any other pen for a calf that the chute
  weaned. For such a calf, a new name makes a keep weaning pen. A hold's refusal comes before these.
- So a cow never shares a pen with calves that the chute weaned, even if none of them is hers. A lame cow
  and a lame weaned calf need two sick pens.
- A pen that a `PUT` chose wasn't chosen by a weight, and goes by how the mother counted at the `PUT`.
- A `PUT` of the cow herself in a keep pen *pins* her. No calf's trip or `UNDO` then changes her pen,
  however she counts. A calf that's nursing, or that an `UNDO` pairs with her again, belongs there with
  her, and any `PUT` that it had is forgotten. The chute still weans a calf that fits.
- She's pinned while she's through, until her own trip or a typed `PAIR` sorts her again, or a `PUT` gives
  her family another pen. A trip on which she only joins her calf doesn't sort her.
- If an earlier release saved a `PUT` of a cow, she's pinned in any keep pen that her family still has by
  a `PUT`, even a later one of her calf.
- Any other `PUT` gives way to the goals on a hold in a sale pen, a pairing, or a calf's trip or `UNDO` that
  changes how its mother counts. Neither that calf's `UNDO` nor one of an earlier trip reverses that.
- An `UNDO` of the animal's own trip that sorted it again gives its family the `PUT`'s pen back. That's
  so even if another has followed it since, a hold has sorted it afresh, or the trip weaned it. It isn't
  after another `PUT` in the family or a pairing that sorted it afresh, or if the family couldn't go
  back to that pen (see UNDO).
- A pin comes back along with its pen, and a pairing by `UNDO` doesn't stop that.
- If an `UNDO` pairs a calf again that was `PUT` in a weaning pen, the goals sort the pair, unless the
  mother is pinned.

**UNDO**
- Each `UNDO` takes back one trip of the open session, even after a restart or once it is resumed.
  So if its reply is lost, `FIND` the animal before you send it again.
- If a trip is left, the animal has that weight again, and stands where it stood before the mistaken
  entry, unless a `MOVED` or a `PUT` has placed it since. The reply names both, or says that it isn't
  through. Either way, it lists the family's `MOVE` lines.
- Taking back a mother's trip that sorted her family afresh sorts them afresh again, even out of a keep
  pen, and even after a hold, a pairing or a weaning. After a later `PUT` in the family, it's like any
  other trip.
- Apart from that, and unless a `PUT`'s pen comes back, the family's pen stays if another of the family
  is through, or if it has been sorted afresh or `PUT` since that entry. The exception is a sale pen that
  the mistaken weight chose, at the chute or in a later sorting.
- Either sorting goes as a pairing's does, by the mother's latest remaining trip, or else her last weighing.
- A weight chose a pen if it was the mother's latest when the goals were tried, even if no goal has a
  weight condition. A pen that was saved with no note of what chose it stays.
- Otherwise the pen goes back to what it was before the entry. If that's a sale pen and one of the
  family is now held, the goals choose again.
- If a goal has since given a pen's name the other use, an animal that's put back there is in the pen
  as it is now. If a family would go back to a keep pen that has become a sale pen, the goals choose
  again, even with no hold. So they do if a cow would go back to a weaning pen, or a calf that the
  chute weaned to any other.
- None of those choices outlasts a further `UNDO`, as a sorting afresh does.
- A mother's `UNDO` doesn't call back a calf that has been weaned since it followed her, even from a
  sale pen that the mistaken weight chose. Another trip sorts the calf by itself.
- Taking back the trip that weaned a calf pairs it again with its mother, as the last of her calves.
  Unless she's pinned, they're sorted afresh if the calf is held or still through, or if she got a sale pen
  as another cow's calf. After a `PAIR` of it, that trip is like any other.
- The calf stays weaned, as if by hand, if `PAIR` would refuse them. So it does if she has been removed or
  shipped since, even if she was then added again. Only if an earlier release saved both the weaning and
  the new animal does the `UNDO` go by her tag.

**Pens**
- If a calf comes first, its mother's last weighing stands in for today's weight.
- If a calf is through and the family belongs in a sale pen that no `PUT` chose, each trip of the mother
  sorts them afresh. She follows it to any other pen, whatever she weighs.
- A pen is still one that a `PUT` chose after that animal has been weaned or is no longer through. If
  an earlier release saved the pen, it counts as a `PUT`'s only while that animal is there.
- `WEAN`, releasing a hold and changing the goals move nobody who's already through.
- Pairing sorts the family afresh, and so does a hold on one that's in a sale pen, even after the
  close. The report counts an animal where it belongs, and repeats its `MOVE` until `MOVED`, `PUT`
  or another trip. Until then neither pen can be shipped, and no new session can be opened.
- A name keeps its use while a goal has it, or an animal stands or belongs in that pen. `rest` is
  always a keep pen.
- A weight condition doesn't hold for a mother who has never been weighed.

**Sessions**
- No date may be later than today in the time zone furthest ahead, and no record later than the
  open session. For work that takes two days, keep one session open.
- So a calf that's born after a session stops it from being resumed. To run a straggler, remove the
  calf and add it afterward.
- A new session starts with no goals, and replaces the last one's report.
- An `OPEN` that's refused for a sale group names the report's first, even if that's only half of a
  pair. Every other refusal comes before that one, with `UNSOLD` or without.
- `UNSOLD` does no harm if no group is waiting, and a resumed session keeps its groups.
- `REPORT` shows the herd as it is now, so a shipped group is no longer in it.

**Connections**
- Anyone who can reach the port may do anything.
- A connection is closed if its first line isn't a command, if a line is over 512 bytes, or after
  12 silent hours. Blank lines are ignored.
- A last line with no line ending isn't run and gets no reply, since it may have been cut short.
