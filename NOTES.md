# Notes

## Open questions for the owner
- **Do teams share one trench?** Here each team digs its own copy of the season's site, so that no
  team can destroy another's evidence and their scores can be compared.
- **Is a day a real day?** Here it's a turn, which the instructor ends. A season can then fill one
  class or a whole term.
- **Who works out a score?** Here the instructor gives it. The service compares the proposed order
  with the true one to help, but it can't judge an argument.
- **May a good sample's range miss?** A real one does now and then. Here it never does, so that a
  contradiction always has a cause that students can find.

## Rules that must always hold
1. Soil that we've removed is gone for good. We can never dig it or sample it again.
2. A sample that has seen light never gives us an age.
3. Our date ranges are narrowed only by our own results and the layering that we've uncovered.
4. When our evidence contradicts itself we're told so, with the layers involved, and never otherwise.
5. Nobody gets extra digs, tubes or dates, or gets a result before its day.
6. No team sees another's work, or sees the true history before the season is closed.
7. Only our instructor scores our history, and nobody can change it once the answer is out.

## Other rules
- An instructor may put any account but their own on one of their teams, without asking its owner.
