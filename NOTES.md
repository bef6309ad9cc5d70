# Notes

## Rules that must always hold
1. Soil that we've removed is gone for good. We can never dig it or sample it again.
2. A sample that has seen light never gives us an age.
3. Our date ranges are narrowed only by our own results and the layering that we've uncovered.
4. When our evidence contradicts itself we're told so, with the layers involved, and never otherwise.
5. Nobody gets extra digs, tubes or dates, or gets a result before its day.
6. No team sees another's work, or sees the true history before the season is closed. Until then,
   nothing that we're sent gives away buried soil, or more of a tube than opening or dating it shows.
7. Only our instructor scores our history, and nobody can change it once the answer is out.
8. A supported finding is true of every history that fits our dug contacts and the cited results that
   count. A refuted one is true of none that fits our chronology and contacts.
9. A misled finding always names a sample of mixed sand that we cited.
10. Until the season closes, findings tell us nothing that our own trench and results don't.
11. Withdrawing a tube changes no other tube, and none of our digs. A refused withdrawal changes nothing.
12. A tube that we've withdrawn and sent again waits the laboratory's full time from the day that we
    sent it again.
13. Our chronology always leaves room for a layer to be strictly older than each one that our dug
    contacts put above it.
14. A teammate replaces my proposal only by naming its revision. A refused proposal changes nothing.
15. A score's comment changes only when our instructor sends a new one.

## Other rules
The owner has settled these nine:
- Each team digs its own copy of the season's site.
- A day is a turn, which the instructor ends.
- The instructor gives the score. The service's comparisons with the true history only help.
- A good sample's range never misses.
- An instructor may choose any seed, even a short one that a student could work out.
- Light doesn't go on into the next layer. Covered soil stays dark, however thin its cover and however
  long that lies open.
- Nobody can close or score a season whose instructor has gone, and no password can be changed or
  reset.
- One account's share of memory isn't capped. An instructor who uses all their seasons and teams takes
  about 1 GB, and a student on a team can hold tens of MB for a day with 100,000 idempotency keys.
- From its `due_on` day, withdrawing a tube gets 409 `already_reported`, even if it came back
  `exposed_to_light`.

On findings:
- A null in place of `findings`, or of any field of a finding, gets 400. Leave the field out instead.
- Any whole number that isn't one of the team's tubes gets `no_such_sample`, even 0 or less.
- A reply repeats a finding's `samples` in the order given, or as `[]`, and omits an end that it omits.
- A layer is strictly older than one that lies on it, so a chain shows an order whatever the ranges.
  If several chains show it, `through` is one of them, and not always the shortest.
- `misled_by` lists every mixed sample that the finding rests on, even one whose end is true.
- An instructor sees verdicts and tallies before the season is closed, as with the rest of an
  assessment. The reply to making a team has no tally.

On the rest:
- An account's name may be an email address. No name is verified, so ask people for theirs before
  putting them on a team or appointing them.
- An instructor may put any account but their own on one of their teams, without asking its owner.
- A student is on one team in each season. If they're taken off it, its work stays with the team.
- The admin sees only their own seasons. An instructor who is made a student loses theirs, until
  they're appointed again.
- Each square's first surface counts as uncovered on day 1. Unused digs don't carry over.
- After the last field day, teams can't dig or take samples. They can still open, send, withdraw and
  set aside tubes, and revise their proposal, and the instructor goes on beginning days.
- Asking for the day that it already is does nothing, and nor does closing a closed season.
- A season can be closed on any day. Results that are still at the laboratory then never arrive.
  Teams and students can still be added afterward, and can read the history but not play.
- A proposal that's repeated under its idempotency key is judged by the evidence as it is by then.
- A proposal that was saved before there were revisions is revision 1, and counts as written by nobody.
  A repeat of any from that time shows revision 1.
- A `replaces` over 2^63 - 1 gets 400, like any other number that large.
- Trying to sample clay is refused, and costs no tube. A tube that has been sent can't be opened,
  unless it's withdrawn first.
- A send or a withdrawal that's repeated under its idempotency key gets its first reply and does
  nothing, even if the tube has moved since. Sending a withdrawn tube again takes a new key.
- The same layer in the same square always gives the same range, for every team.
- A contact counts only once the team has dug through it. Layers that lie side by side show nothing.
- Layers may be less than a year apart. So a range's ends aren't moved in as they pass to another
  layer, and ranges that share two years fit any number of layers.
- Contradictions, standings and verdicts follow today's rules, even in a season that's already closed.
- A proposal lists only layers that the team has uncovered, once each. It may leave some out, or go
  against the layering. In the assessment, a pair is missed if either of its layers is left out.
- An event that later pits removed entirely isn't part of the true history.
- A score needs a closed season. The instructor may revise it. A null `comment` gets 400.
- Accounts, seasons and teams are never deleted. An instructor has at most 1,000 seasons, a season
  100 teams and a team 100 students. A season's or team's name has at most 200 bytes, and an
  argument or a comment 20,000.
