# Reviews

## 2027-01-08, at fe4a0a1: no bug found

Tried on the built server, over HTTP:
- 300 random seasons of 220 moves each, on small sites with varied terms, against a separate model. It
  compared every refusal, and the tubes, ranges, contradictions, standings, verdicts and tallies, with
  findings on each end of a range and a year either side. Twelve seasons had a kill and a restart.
- The largest season with 100 teams, each dug to bedrock, with 100 dates and 100 findings. The slowest
  read was the instructor's list, at 0.1 s. A restart took 0.15 s.
- Teammates sending, withdrawing and digging at once, and a withdrawal racing the day of its result.
  No team got an extra date or dig.
- Idempotency keys that were repeated, reused, shared by teammates, or sent after a kill or after
  leaving a team. A rival, a stranger, the instructor and a bad token on a team's routes.
- 32 odd account names, odd text and JSON, and tube numbers and seeds at and past their limits.
- Data saved by the first version (790710d): it read the same, and its tube could be withdrawn.
- Data reached through a link, opened twice, damaged or cut short. The server refused damaged data,
  except that after a kill it dropped a cut-off last write, and said so in its log.
- Timing, which README.md names as a gap. Over 3,000 refusals of each kind, a buried layer and an
  absent one differed by about 1 µs in 170, and a clean tube and a mixed one not at all.

### For the owner to decide
NOTES.md describes each of these, so none counts as a bug. The eight settled rules aren't raised again.

1. **Ranges that only touch give an exact, wrong age, with no contradiction.** With seed 46 and the
   usual site and terms, in C1, sample 312, dig it, sample 213 and send both. On day 4 they're 3340–3780
   and, beneath it, 2950–3340. The chronology dates both layers to exactly 3340, though they're 2,672
   and 3,064 years old. "312 is exactly 3340", "213 is exactly 3340" and "213 is older than 312" are all
   `supported`, and can't all be true. NOTES.md says that touching ranges don't contradict, but also
   that a lower layer is strictly older, so no history fits this evidence. Should rule 4 report it?
2. **A repeated key can report something that's no longer so.** Send tube 1 under a key, withdraw it,
   and send it under that key again: the reply is 200 `at_lab`, but the tube stays in hand. Likewise,
   repeating a proposal that a teammate has since replaced shows the old one, while theirs is the one
   that's kept. That's right for a retry, but a client that makes its key from the request would wait
   for a result that never comes.
3. **Anyone can sign up under another's name.** A stranger joined as `prof@uni.example`, and appointing
   that name made them an instructor. They then put a student on a team unasked, and she got 403 when
   she tried to leave it. Accounts are never deleted, so the real owner can't have that name.
4. **Closing a season gives no warning of tubes at the laboratory.** With seed 2, sample 964 in E1, send
   it, propose `{"layer": 964, "youngest": 1290, "samples": [1]}` and close on day 1. The finding is
   `lucky` for good, where three more days would have made it `shown`.

NOTES.md's open question, on `already_reported`, still needs an answer. The ticket lists no such
refusal, but without it a team could read a result and then take its date back.
