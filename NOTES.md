# Notes

## Rules that must always hold
These are in a team's words. README.md says what checks each of them, under the same numbers.

1. Soil that we've removed is gone for good. We can never dig it or sample it again.
2. A sample that has seen light never gives us an age.
3. Nobody gets extra digs, tubes or dates, or gets a result before its day. Each time that we send a
   tube, even one that we had withdrawn, it waits the laboratory's full time from that day.
4. Withdrawing a tube changes no other tube, and none of our digs. A refused withdrawal changes nothing.
5. Our date ranges are narrowed only by our own results and the layering that we've uncovered. They
   always leave room for a layer to be strictly older than each one that our dug contacts put above it.
6. When our evidence contradicts itself we're told so, with the layers involved, and never otherwise.
7. A supported finding is true of every history that fits our dug contacts and the cited results that
   count. A refuted one is true of none that fits our chronology and contacts.
8. A misled finding always names a sample of mixed sand that we cited.
9. No team sees another's work, or sees the true history before the season is closed. Until then,
   nothing that we're sent gives away buried soil, or more of a tube than opening or dating it shows,
   and findings tell us nothing that our own trench and results don't.
10. A teammate replaces my proposal only by naming its revision. A refused proposal changes nothing.
11. Nobody can change our history once the answer is out. Only our instructor scores it, and a score's
    comment changes only when they send a new one.

## Other rules
Neither SPEC.md nor README.md gives these.

### Accounts and teams
- An account's name may be an email address. No name is verified, so ask people for theirs before
  putting them on a team or appointing them.
- No password can be changed or reset.
- The admin sees only their own seasons. An instructor who is made a student loses theirs, until
  they're appointed again. Nobody can close or score a season whose instructor has gone.
- An instructor may put any account but their own on one of their teams, without asking its owner.
- A student is on one team in each season. If they're taken off it, its work stays with the team.

### Seasons
- Asking for the day that it already is does nothing, and nor does closing a closed season.
- Teams and students can be added to a closed season. They can read the history, but not play.
- An event that later pits removed entirely isn't part of the true history.

### Digs and tubes
- Unused digs don't carry over to the next day.
- Each square's first surface counts as uncovered on day 1. Light doesn't go on into the next layer, so
  covered soil stays dark, however thin its cover and however long that lies open.
- Trying to sample clay is refused, and costs no tube.
- A tube that has been sent can't be opened, unless it's withdrawn first.
- The same layer in the same square always gives the same range, for every team.

### Chronologies, proposals and findings
- Layers may be less than a year apart. So a range's ends aren't moved in as they pass to another
  layer, and ranges that share two years fit any number of layers.
- A proposal lists only layers that the team has uncovered, once each. It may leave some out, or go
  against the layering. In the assessment, a pair is missed if either of its layers is left out.
- Citing any whole number that isn't one of the team's tubes gets `no_such_sample`, even 0 or less.
- A reply repeats a finding's `samples` in the order given, or as `[]`, and omits an end that it omits.
- A chain of contacts decides an order whatever the ranges. If several do, `through` is one of them,
  and not always the shortest.
- Contradictions, standings and verdicts aren't saved, so they follow today's rules even in a season
  that's already closed.
- A proposal that was saved before there were revisions is revision 1, and counts as written by nobody.
  A repeat of any from that time shows revision 1.

### Requests and limits
- A null in place of `findings`, any field of a finding, or a score's `comment` gets 400. So does any
  number in a body that's over 2^63 - 1.
- A send or a withdrawal that's repeated under its idempotency key gets its first reply and does
  nothing, even if the tube has moved since. Sending a withdrawn tube again takes a new key.
- Accounts, seasons and teams are never deleted. An instructor has at most 1,000 seasons, a season
  100 teams and a team 100 students.
- A season's or team's name has at most 200 bytes, and an argument or a comment 20,000.
- One account's share of memory isn't capped. An instructor who uses all their seasons and teams takes
  about 1 GB, and a student on a team can hold tens of MB for a day with 100,000 idempotency keys.
