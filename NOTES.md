# Notes

## Open questions
- **What makes a combination "strongest"?** SPEC.md doesn't say. Ranking by failure rate would put
  small, lucky groups first, so findings are ranked by the G statistic, which weighs both how much
  more often the parts fail and how many of them there are.
- **What is "simpler"?** It's taken to mean fewer circumstances, whichever they are. If lot L7 went
  to exactly the parts that machine M1 made at night, L7 is reported and the pair isn't. Two equally
  short combinations that select the same parts are both reported, as either could be the cause.

## Rules that must always hold
1. Every count in the report is what I'd get by counting the parts myself.
2. Missing information never counts as a match, and a missing result is never a pass or a failure.
3. I'm never shown a combination when a simpler one selects exactly the same parts.
4. No finding has fewer parts, or fewer failures, than the minimum that I chose.
5. No shortcut in the search costs me a finding: I get the strongest ones that there are.
6. A file that can't be understood is refused, and no row is dropped without my being told.
