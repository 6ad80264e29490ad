# Notes

## Rules that must always hold
1. No race is projected before its last polls close.
2. No race is projected or certified without the required sign-offs or confirmations for that candidate, from separate people, in whatever order they came. Each person fills one place. Someone with `any_role` can fill any, and anyone else only one in their own role, and is refused if the race doesn't ask for it.
3. A sign-off or a confirmation comes only from its own analyst, and doesn't count once it's withdrawn or has lapsed. Neither counts for the other.
4. No race leans or stays projected unless the votes meet the team's margin, and never for someone who is tied or behind.
5. Nobody is said to have won unless the polls have closed, nothing is uncounted, nobody is ahead of them, and the required people have confirmed them on the votes that stand. While a race is certified, its figures and winner never change.
6. No race is newly projected or certified during its recount.
7. A projection, of a race or of control, or a certified result is never dropped or changed without a correction, which stays owed until that correction has been aired. Certifying the projected winner doesn't drop the projection.
8. A district's new count replaces its previous one, so no vote is counted twice. Until it gets a new estimate, its counted and uncounted votes never add up to less than they did when the last one was given.
9. A race under review counts for no party, and the seat categories add up to the chamber's size.
10. The desk starts with exactly the setup's parties, roster (with who has `any_role`), policies, closing times and expected votes.
11. Apart from the clock, an event changes only the race that it names, and only the named district's figures.
12. A valid event is never refused. A line that's refused changes nothing, and shows in the script with none of its text.
13. Without its flag, no line brings a closing time forward (`earlier`), or closes a district's polls more than 12 hours after they were due to close (`jump`).
14. The command never goes on with the feed once part of its script has been lost.
15. A resumed script never repeats a withdrawn projection, and a restart with `--was` never gains or loses a projection, a certified result or an owed correction.

## Other rules

### The setup
- The setup is refused if two parties break ties.
- When the roster can't meet a policy, the refusal names the first role that's left short once the people with `any_role` have filled the gaps in the policy's order.
- The roster has no staff ids, and people are told apart by name alone. "Ann Lee" and "A. Lee" are two people, and so are names that differ in an accent.
- The setup refuses two names of one kind that differ only in case, spacing, invisible characters, the kind of dash or apostrophe, or a letter's form, such as full-width. Turkish's dotted and dotless i count as one letter, so it refuses Sıla beside Sila. Events have to spell names exactly as the setup does.
- Unknown JSON members are refused, in the feed too, so that a misspelled rule isn't ignored. That includes a flag on a type of line that doesn't have it, such as `jump` on a `polls_close`.

### The feed
- Blank lines are skipped.
- A district's new count is the one that's fed in last. A feed that can reorder counts has to be put in order first.
- An estimate that repeats the previous figure is still a new one, so it clears a shortfall.
- An analyst can add a sign-off to a race that's already projected, while the projection margin is met. The race then survives one withdrawal more.
- Any one analyst on the roster may start or end a review, whatever their role. Ending one projects nothing, since the sign-offs have to be given again.
- Signing off twice, retracting a race that's under review, and airing a correction that isn't owed are refused.
- A line with an unknown name, a missing flag or a role that its race doesn't ask for is refused for that reason, whatever state the race is in, even if it's certified.

### The script
- A correction is only owed when a projection or a certified result is withdrawn, and not when a lean changes or a count is corrected. Every projection is taken to have been aired.
- A control correction doesn't wait for its race's, or the other way round.
- Control that the holdovers alone settle is projected from the start, before any polls close.
- A recount can start or end during a review, and a correction that's still owed is then printed again with the race's words.
- Certifying a projected race doesn't print the tally again, since its words are the same.

### Restarts
- A restart with `--was` reads no further than the first line that the two setups disagree on, and standard error gives the lines that the new setup has refused up to then. A line that both refuse is no disagreement, even if their reasons differ.
- The order of the races and of the parties is part of the script, so a restart with `--was` can't change it.
