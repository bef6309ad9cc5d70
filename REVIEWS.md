# Reviews

## 2027-01-08, at fe4a0a1: no bug found

Tried on the built server, over HTTP:
- 300 random seasons of 220 moves each, on small sites with varied terms, against a separate model. It
  compared every refusal, and the tubes, ranges, contradictions, standings, verdicts and tallies, with
  findings on each end of a range and a year either side. Twelve seasons had a kill and a restart.
- The largest season with 100 teams, each dug to bedrock, with 100 dates and 100 findings. The slowest
  read was the instructor's list, at 0.1 s. A restart took 0.15 s.
- Teammates sending, withdrawing and digging at once, and a withdrawal racing the day of its result.
  No team got an extra date or dig.
- Idempotency keys that were repeated, reused, shared by teammates, or sent after a kill or after
  leaving a team. A rival, a stranger, the instructor and a bad token on a team's routes.
- 32 odd account names, odd text and JSON, and tube numbers and seeds at and past their limits.
- Data saved by the first version (790710d): it read the same, and its tube could be withdrawn.
- Data reached through a link, opened twice, damaged or cut short. The server refused damaged data,
  except that after a kill it dropped a cut-off last write, and said so in its log.
- Timing, which README.md names as a gap. Over 3,000 refusals of each kind, a buried layer and an
  absent one differed by about 1 µs in 170, and a clean tube and a mixed one not at all.

### For the owner to decide
NOTES.md describes each of these, so none counts as a bug. The eight settled rules aren't raised again.

1. **Ranges that only touch give an exact, wrong age, with no contradiction.** With seed 46 and the
   usual site and terms, in C1, sample 312, dig it, sample 213 and send both. On day 4 they're 3340–3780
   and, beneath it, 2950–3340. The chronology dates both layers to exactly 3340, though they're 2,672
   and 3,064 years old. "312 is exactly 3340", "213 is exactly 3340" and "213 is older than 312" are all
   `supported`, and can't all be true. NOTES.md says that touching ranges don't contradict, but also
   that a lower layer is strictly older, so no history fits this evidence. Should rule 4 report it?
2. **A repeated key can report something that's no longer so.** Send tube 1 under a key, withdraw it,
   and send it under that key again: the reply is 200 `at_lab`, but the tube stays in hand. Likewise,
   repeating a proposal that a teammate has since replaced shows the old one, while theirs is the one
   that's kept. That's right for a retry, but a client that makes its key from the request would wait
   for a result that never comes.
3. **Anyone can sign up under another's name.** A stranger joined as `prof@uni.example`, and appointing
   that name made them an instructor. They then put a student on a team unasked, and she got 403 when
   she tried to leave it. Accounts are never deleted, so the real owner can't have that name.
4. **Closing a season gives no warning of tubes at the laboratory.** With seed 2, sample 964 in E1, send
   it, propose `{"layer": 964, "youngest": 1290, "samples": [1]}` and close on day 1. The finding is
   `lucky` for good, where three more days would have made it `shown`.

NOTES.md's open question, on `already_reported`, still needs an answer. The ticket lists no such
refusal, but without it a team could read a result and then take its date back.

## 2027-01-08, at a6c9cfe: no bug found

This looked where the review above didn't. Tried on the built server, over HTTP:
- 140 sites, including 2 and 10 squares a side with 3 and 40 events, each dug to bedrock and compared
  with its history, and rebuilt from the seed that the history gives. Their 1,555 tubes were each lit
  right through or 1 cm short of it. Each had a random proposal, whose `against_layering`, `left_out`
  and `pairs` were worked out separately.
- Logging out, a dismissed and reappointed instructor, a student who changes teams, the admin as a
  player, and restarts with another admin's name or password. 300 students joined from one address.
- Racing past the limits of 1,000 seasons, 100 teams and 100 students. Each stopped exactly there.
- 150 closes that raced with proposals, and 12 stops (SIGKILL and SIGTERM) while 12 teams took tubes,
  followed by retries. Nothing that was acknowledged was lost or done twice.
- A disk that refuses a write, by a limit on file size. The reply was 507, the earlier proposal stayed,
  and writes worked again once there was room.
- 100 teams with 2,500 contradictions and 100 findings each, and 408 reads and proposals at once. All
  were answered within 1.1 s, even on one core.
- Scores and days at and past their limits, the longest argument with every byte escaped, HEAD on
  hidden routes, odd paths, and README.md's short season, run as it's written.

### For the owner to decide
An owner could have wanted each of the first five, and the last is the server library's way, so none
counts as a bug. The examples have seed 2 and the usual site and terms. The questions above are still open.

1. **Findings that say nothing fill the tally, and credit a bad tube.** In E1 dig 964, sample 198, dig
   198 and 703, and send the tube. On day 4, citing it, state `"youngest": 0` for 198, 703 and 460, and
   `"oldest": 100000` for 964. The tally is 4 `shown` and nothing else. The tube is `dates_too_old`, by
   over 1,000 years, and yet has `findings_shown` 4. That follows the ticket on findings, but the
   instructor's list can't tell this team from one that argued well.
2. **Written work can be replaced with no warning, and can't be got back.** Ann proposes an argument and
   a finding. Her teammate then proposes, and hers is gone, even if he sends `If-None-Match: *` or an
   `If-Match` that fits nothing. Likewise, scoring `{"points": 60, "comment": "Long feedback"}` and then
   correcting it with `{"points": 65}` erases the comment.
3. **A team that handed nothing in can never be scored.** Closing the season gives no warning of it. Its
   proposal then gets `season_closed`, and even 0 points with a comment gets `no_proposal`.
4. **Closing a season gives away any other with the same seed and site.** Make a second season from the
   first one's drawn seed, as for two sections of a class, and close the first. A student who is in
   both gets `still_hidden` for the second's history, but reads the very same one from the first.
5. **The assessment doesn't tell an opened tube from a badly taken one.** Sample 964 in E1 on day 1 and
   open it, and sample it again on day 3, when light has gone through. Both are `exposed_to_light`,
   though the first was a good tube, used to check the grains as the guide teaches.
6. **A classmate can keep the instructor from logging in.** While two loops sent wrong passwords for
   `lab`, the right one got 429 from the same address, as it would behind a classroom's one router.
   Tokens already given out, and another student's login, still worked.
