# Reviews

## 2027-01-08, after stand-ins (`any_role`)

**No bug was found.**

### What was tried
- 6,000 random setups, heavy in ties and stand-ins, against a new model that seats people by search. The 2,307 whose roster was short were refused. The rest each ran 400 events through the built command, and every refused line and every byte of the script agreed.
- Damaged lines: repeated members, nulls, the largest counts, bad UTF-8, deep nesting, a 200 MB line and a line cut short. Also years 0 to 9999, names in other scripts, a chamber with no races and the largest headcounts.
- A feed that arrives 7 bytes at a time, full and closed outputs, the command piped into itself, and the library from another project.
- Size: 650 races with a clock each second for 12 hours took 7 s, 10,000 races took 10 s, and one race of 100,000 districts took 1 s.

### Gaps for the owner to decide
Each was seen, and none breaks a stated rule. They use the demo's setup, with times on 2026-11-03 at -05:00. "The clear lead" is clock 21:00, and Port counts 2000, 8000 with `uncounted` 0. Sam is a chief with `any_role`.

1. **Restarting with an edited setup rewrites the night, with no warning.** A restart is the only way to change the roster or a policy, and the replay judges every old line by the new setup. Neither README.md nor NOTES.md mentioned it.
   - After the clear lead, Ann and Ed sign off, and Boyd is projected. Replay that with a policy of 2 analysts and 1 editor: North only leans, no correction is owed, and the exit code is 0. If the feed also had a `retract`, the correction that was owed is gone.
   - After the clear lead, Ann signs off, and Sam, who doesn't have the flag yet, is refused. Give Sam the flag and replay: the refused sign-off now projects Boyd.
2. **A wrong clock calls a race while people are voting.** At 19:00, Port has the clear lead's count, and Ann and Ed sign off. A clock of 00:01 on the 4th (19:01 in UTC, with the local offset) projects Boyd, and the true 19:02 is then refused. Once all polls have closed, a wrong year is believed too: after the clear lead and a clock in 2027, a court's extension of Hills to 23:00 reopens nothing, and two sign-offs project Boyd.
3. **A misspelled role now shows only on the night.** With Sam on the roster, a policy that asks for an `editer` is accepted. Ed's sign-off is refused, so no race can be called without Sam. The setup could warn of a role that nobody has.
4. **A confirmation outlives the figures that it was given on.** Clock 21:00, an estimate of 0 for Valley, and Ann confirms Cruz with no count. Valley counts 10, 5, 0, and Ed confirms: Cruz "has won". The full count, 5000, 6000, 0, is then refused and the script doesn't change. A court's extension is refused for a certified race too. Only standard error says so.
5. **Wrong figures can unlock sign-offs.** Clock 21:00, and Hills counts 2100, 1900 with `uncounted` 0. If Port's `estimate` of 0 comes before its count, or its count of 2000, 8000 is replaced by 0, 0 with `uncounted` 0, Ann and Ed can project Ames, and with that Harbor's control. So can a count of 50000 for 5000, where 10,000 votes were expected. In South, so can an old count that's sent again, if it's the one that the estimate came with.

The owner has already accepted these, and they still behave as NOTES.md says:
- A sign-off that's delivered again after its withdrawal projects the race. A second `correction_aired` likewise clears a later correction.
- A count with an unlisted write-in is refused whole, so a projection that it would overturn stands.
- "Sam", listed again with a Cyrillic "а", is two people. With `any_role` on both, that one person can now call a race alone.

## 2027-01-08, a second look, where the first didn't

**No bug was found.**

### What was tried
- 1,500 random setups with no stand-in, against a build from before `any_role`. The 982 that were accepted each ran 500 events, and the script, the reason for each refusal and the exit code all agreed. Blanking a feed's refused lines never changed its script.
- A live feed: standard input and a named pipe that were idle for five minutes, a reader that stalled for two, non-blocking pipes, signals, and a closed or full standard error. Also a feed file that was linked, replaced, extended or emptied while it was read. An emptied file and a reset connection are reported, with exit code 2.
- Other ways to write the same thing: 28 forms of a time, 30 of a count or a percentage, members in any order, byte-order marks, CR LF, and names that look like JSON or like the command's own messages. Each was read rightly or refused.
- The library from another project: a `Setup` and every kind of `Event` that are saved as JSON replay to the same script, a copy of a desk is independent, and a caller's edits to a desk's figures, chamber or stand-ins don't compile.
- Other kinds of size: 1,033 candidates, 750 parties, 200 sign-offs in each of 435 races, and an extension for each of 100,000 districts. Each took under 2 s.

### More gaps for the owner to decide
Each was seen, and none breaks a stated rule. The setup, the times and "the clear lead" are as above.

6. **A wrong offset in the setup calls a race while people are voting.** Give Hills a `polls_close` of `2026-11-03T21:00:00Z`, with `Z` for `-05:00`. At clock 20:00, Port has the clear lead's count, and Ann and Ed sign off: Boyd is projected an hour early, with exit code 0. `earlier` catches this slip in the feed, but nothing does in the setup, and the command never shows the closing times that it read. Likewise, with Port's `expected_votes` as 100 for 10000, Hills's 2100, 1900 alone lets them project Ames, and Harbor's control.
7. **A refused line that would have stopped a call leaves no trace in the script.** Only standard error says so, and the exit code once the feed ends.
   - At clock 20:00, Port has the clear lead's count, and Ann and Ed sign off. Hills is extended to `2026-11-03T23:00-05:00`, which is refused for having no seconds. Clock 21:00 projects Boyd.
   - Once Boyd is projected, a `retract` with an extra `"reason"` is refused, and the projection stands. So is a good `retract` that's appended to a feed whose last line was cut short, as after a crash.
8. **"Write-in" is treated as one person.** List it in South, as NOTES.md advises. At clock 21:00, Valley counts 4000, 3000, 500 and 4500 write-ins, with `uncounted` 0. The words are "South is leaning to Write-in (Independent)." If those votes are split among several people, so that Cruz has won, a sign-off and a confirmation for Cruz are still refused.
9. **A landslide can be "too close to call".** The setup accepts a `too_close` below `lean`'s `counted`. With 50 and 75, at clock 21:00, Valley counts 5900, 100, 0 with `uncounted` 6000: "South is too close to call."
10. **A restart prints withdrawn projections again.** Replay the clear lead, Ann's and Ed's sign-offs, a `retract` and its `correction_aired`. "We project that Boyd (Meadow) will win North." and "CORRECTION OWED" are both printed as they first were. Nothing marks where a replay has caught up, so whatever follows the script would take them as new.
11. **If nobody reads standard error, the script stops.** With standard error on a pipe that wasn't being read, 50,000 refused lines held back a later `retract` for the 70 s until it was. Nothing was lost, but the projection stood meanwhile.
