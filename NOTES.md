# Notes

## Open questions about the spec
None. The owner's answers to the earlier ones are among the rules below.

## Rules that must always hold
1. No race is projected before its last polls close.
2. No race is projected without the required sign-offs, from separate people, for that candidate. Someone with `any_role` still counts as one person, toward one role at a time.
3. No race leans or stays projected unless the votes meet the team's margin, and never for someone who is tied or behind.
4. A district's new count replaces its previous one, so no vote is counted twice.
5. A race under review counts for no party, and the seat categories add up to the chamber's size.
6. A projection, of a race or of control, is never dropped or changed without a correction, which stays owed until that correction has been aired. Certifying the projected winner doesn't drop it.
7. An event that's refused changes nothing, and a valid one is never refused.
8. Apart from the clock, an event changes only the race that it names, and only the named district's figures.
9. A sign-off or a confirmation comes only from its own analyst, and doesn't count once it's withdrawn or has lapsed. Neither counts for the other.
10. The desk starts with exactly the setup's parties, roster (with who has `any_role`), policies, closing times and expected votes.
11. The command never goes on with the feed once part of its script has been lost.
12. Without its flag, no line brings a closing time forward (`earlier`), or closes a district's polls more than 12 hours after they were due to close (`jump`).
13. Until a district gets a new estimate, its counted and uncounted votes never add up to less than they did when the last one was given.
14. Every accepted sign-off or confirmation is in a role that its race asks for, or from someone with `any_role`.
15. Nobody is said to have won unless the polls have closed, nothing is uncounted, nobody is ahead of them, and the required separate people have confirmed them.
16. While a race is certified, its figures and winner never change, and it only stops being certified with a correction owed.
17. No race is newly projected or certified during its recount.
18. Someone without `any_role` only ever counts in their own role. So with nobody marked `any_role`, each role needs its full number of its own people.
19. Whether the standing sign-offs or confirmations are enough never depends on the order in which they were given.
20. Everyone whose confirmation certifies a race gave it on the votes that stand.
21. Every refused line shows in the script, and none of its text does.
22. A resumed script never repeats a withdrawn projection.
23. A restart with `--was` never gains or loses a projection, a certified result or an owed correction.

## Other rules
- A control correction doesn't wait for its race's, or the other way round. Each is marked as aired separately.
- Control that the holdovers alone settle is projected from the start, before any polls close.
- Control supposes that any party could win any seat that isn't projected or certified, even where it has no candidate, so a projection of control, or of no control, can come late but never early.
- An analyst can add a sign-off to a race that's already projected, while the projection margin is met. The race then survives one withdrawal more.
- Signing off twice, retracting a race that's under review, and airing a correction that isn't owed are refused.
- A sign-off or a confirmation in a role that its race doesn't ask for is refused for that reason, whatever state the race is in, unless its analyst has `any_role`. A line with an unknown name or a missing flag is refused for that, even if its race is certified.
- A recount can start or end during a review, and a correction that's still owed is then printed again with the race's words.
- Certifying a projected race moves its seat in the library's tally, so `Desk.apply` returns the tally. Its words are the same, so the command doesn't print them again.
- An estimate that repeats the previous figure is still a new one, so it clears a shortfall.
- The setup is refused if sign-offs from the whole roster wouldn't meet a policy. The refusal names the first role that's left short when the people with `any_role` fill the gaps in the policy's order.
- The setup is refused if two parties break ties.
- A restart with `--was` is refused at the first line that the two setups disagree on, without reading further. Standard error gives the lines that the new setup has refused up to then. A line that both refuse is no disagreement, even if their reasons differ.
- The order of the races and of the parties is part of the script, so a restart with `--was` can't change it.
- Unknown JSON members are refused, so that a misspelled rule isn't ignored. That includes a flag on a type of line that doesn't have it, such as `jump` on a `polls_close`. Blank lines in the feed are skipped.

### Decided by the owner
- Control of the chamber needs no sign-offs of its own. It follows from the holdovers and the projected races.
- A race isn't called leaning while any of its polls are open.
- A correction is only owed when a projection or a certified result is withdrawn, and not when a lean changes or a count is corrected. Every projection is taken to have been aired.
- Any one analyst on the roster may start or end a review, whatever their role. Ending one projects nothing, since the sign-offs have to be given again.
- Someone with `any_role` counts toward whichever role is short at the time, even if the policy asks for their own.
- A race with no vote counted and nothing uncounted can be confirmed, since officials sometimes declare a winner without a count.
- A district's new count is the one that's fed in last. A feed that can reorder counts has to be put in order first.
- An estimate belongs to the count that stood when it was given. While the district's count totals fewer votes than that one, the shortfall is uncounted too. A higher count never uses up the estimate.
- The feed is taken not to deliver a decision twice. Events have no ids, so a sign-off or a confirmation that's sent again after its withdrawal counts as a new one.
- A count with votes for someone who isn't on the ballot is refused whole, so the district's previous one stands, and so does any projection that rests on it. To count write-ins, list "Write-in" as a candidate.
- The roster has no staff ids, and people are told apart by name alone. "Ann Lee" and "A. Lee" are two people, and so are names that differ in an accent, or in a look-alike letter from another alphabet.
- The setup refuses two names of one kind that differ only in case, spacing, invisible characters, the kind of dash or apostrophe, or a letter's form, such as full-width. Turkish's dotted and dotless i count as one letter, so it refuses Sıla beside Sila. Events have to spell names exactly as the setup does.
- A closed pipe stops the command with exit code 3, as any other failure to write the script does.
