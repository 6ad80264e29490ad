# Reviews

## 2027-01-08, after stand-ins (`any_role`)

**No bug was found.**

### What was tried
- 6,000 random setups, heavy in ties and stand-ins, against a new model that seats people by search. The 2,307 whose roster was short were refused. The rest each ran 400 events through the built command, and every refused line and every byte of the script agreed.
- Damaged lines: repeated members, nulls, the largest counts, bad UTF-8, deep nesting, a 200 MB line and a line cut short. Also years 0 to 9999, names in other scripts, a chamber with no races and the largest headcounts.
- A feed that arrives 7 bytes at a time, full and closed outputs, the command piped into itself, and the library from another project.
- Size: 650 races with a clock each second for 12 hours took 7 s, 10,000 races took 10 s, and one race of 100,000 districts took 1 s.

### Gaps for the owner to decide
Each was seen, and none breaks a stated rule. They use the demo's setup, with times on 2026-11-03 at -05:00. "The clear lead" is clock 21:00, and Port counts 2000, 8000 with `uncounted` 0. Sam is a chief with `any_role`.

1. **Restarting with an edited setup rewrites the night, with no warning.** A restart is the only way to change the roster or a policy, and the replay judges every old line by the new setup. Neither README.md nor NOTES.md mentioned it.
   - After the clear lead, Ann and Ed sign off, and Boyd is projected. Replay that with a policy of 2 analysts and 1 editor: North only leans, no correction is owed, and the exit code is 0. If the feed also had a `retract`, the correction that was owed is gone.
   - After the clear lead, Ann signs off, and Sam, who doesn't have the flag yet, is refused. Give Sam the flag and replay: the refused sign-off now projects Boyd.
2. **A wrong clock calls a race while people are voting.** At 19:00, Port has the clear lead's count, and Ann and Ed sign off. A clock of 00:01 on the 4th (19:01 in UTC, with the local offset) projects Boyd, and the true 19:02 is then refused. Once all polls have closed, a wrong year is believed too: after the clear lead and a clock in 2027, a court's extension of Hills to 23:00 reopens nothing, and two sign-offs project Boyd.
3. **A misspelled role now shows only on the night.** With Sam on the roster, a policy that asks for an `editer` is accepted. Ed's sign-off is refused, so no race can be called without Sam. The setup could warn of a role that nobody has.
4. **A confirmation outlives the figures that it was given on.** Clock 21:00, an estimate of 0 for Valley, and Ann confirms Cruz with no count. Valley counts 10, 5, 0, and Ed confirms: Cruz "has won". The full count, 5000, 6000, 0, is then refused and the script doesn't change. A court's extension is refused for a certified race too. Only standard error says so.
5. **Wrong figures can unlock sign-offs.** Clock 21:00, and Hills counts 2100, 1900 with `uncounted` 0. If Port's `estimate` of 0 comes before its count, or its count of 2000, 8000 is replaced by 0, 0 with `uncounted` 0, Ann and Ed can project Ames, and with that Harbor's control. So can a count of 50000 for 5000, where 10,000 votes were expected. In South, so can an old count that's sent again, if it's the one that the estimate came with.

The owner has already accepted these, and they still behave as NOTES.md says:
- A sign-off that's delivered again after its withdrawal projects the race. A second `correction_aired` likewise clears a later correction.
- A count with an unlisted write-in is refused whole, so a projection that it would overturn stands.
- "Sam", listed again with a Cyrillic "а", is two people. With `any_role` on both, that one person can now call a race alone.
