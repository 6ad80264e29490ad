# Notes

## Open questions about the spec
SPEC.md is a brief, so these were decided here. Each gives today's answer.
- **Does control of the chamber need sign-offs of its own?** No. It follows from the holdovers and the projected races, each of which was signed off.
- **May a race be called leaning while some of its polls are open?** No. It's too early until the last ones close.
- **Is a correction owed when a lean changes, or a count is corrected?** No, only when a projection is withdrawn. Every projection is taken to have been aired.
- **Who may start or end a review?** Any one analyst on the roster. Ending one projects nothing, since the sign-offs have to be given again.
- **Which of a district's counts is the new one?** The one that's fed in last. A feed that can reorder counts has to be put in order first.
- **Does a count use up the estimate of uncounted votes?** No. The estimate stands until it's replaced, so a count that's too high by mistake can't make a race look finished. A count can bring its new estimate with it. But a count that's corrected far downward, with no new estimate, leaves an estimate of 0 standing, so a lead of 8 to 2 can then meet `project`. The alternative is to put the lost votes back in the estimate.
- **Should a jump in the clock, or an earlier closing time, need confirming?** Today only setting the clock back does. So a mistyped year or time zone projects a race that's signed off while its polls are really open. The alternative is to refuse such a line without a flag like `set_back`.
- **Can the feed deliver a decision twice?** It's taken not to. Events have no ids, so a sign-off that's sent again after its withdrawal counts as a new one. The alternative is to number events, and refuse a repeat.
- **What of votes for someone who isn't on the ballot?** The whole count is refused, so the district's previous one stands, and so does any projection that rests on it. The alternative is to count them toward the votes cast. For now, list "Write-in" as a candidate.
- **Should a sign-off be refused if the race's policy doesn't ask for that role?** It's accepted, and counts for nothing. So if one editor's role is misspelled on the roster, their sign-offs are ignored without a word.
- **Should the roster have staff ids?** People are told apart by name alone. "Ann Lee" and "A. Lee" are two people, and so are names that differ in an accent, or in a look-alike letter from another alphabet.

## Rules that must always hold
1. No race is projected before its last polls close.
2. No race is projected without the required sign-offs, from separate people, for that candidate.
3. No race leans or stays projected unless the votes meet the team's margin, and never for someone who is tied or behind.
4. A district's new count replaces its previous one, so no vote is counted twice.
5. A race under review counts for no party, and the seat categories add up to the chamber's size.
6. A projection, of a race or of control, is never dropped or changed without a correction, which stays owed until that correction has been aired.
7. An event that's refused changes nothing, and a valid one is never refused.
8. Apart from the clock, an event changes only the race that it names, and only the named district's figures.
9. A sign-off comes only from its own analyst, and doesn't count once it's withdrawn.
10. The desk starts with exactly the setup's parties, roster, policies, closing times and expected votes.
11. The command never goes on with the feed once part of its script has been lost.

## Other rules
- A control correction doesn't wait for its race's, or the other way round. Each is marked as aired separately.
- Control that the holdovers alone settle is projected from the start, before any polls close.
- Control supposes that any party could win any seat that isn't projected, even where it has no candidate, so a projection of control, or of no control, can come late but never early.
- An analyst can add a sign-off to a race that's already projected, while the projection margin is met. The race then survives one withdrawal more.
- Signing off twice, retracting a race that's under review, and airing a correction that isn't owed are refused.
- The setup refuses two names of one kind that differ only in case, spacing, invisible characters, the kind of dash or apostrophe, or a letter's form, such as full-width. Turkish's dotted and dotless i count as one letter. Events have to spell names exactly as the setup does.
- The setup is refused if the roster can't meet a policy's sign-offs, or if two parties break ties.
- Unknown JSON members are refused, so that a misspelled rule isn't ignored. Blank lines in the feed are skipped.
