# Election Night Call Desk

A library, written in Stet, that folds vote counts, estimates and analysts' decisions into what a broadcaster may say about each race and about control of the chamber, and any on-air correction that's owed. A small command drives it.

## Run it

    stet build src/calldesk/main.stet -o tmp/calldesk
    tmp/calldesk demo/setup.json demo/night.jsonl

It prints the whole script, then what each line of the feed changes, and the whole script again at the end. In the demo, a district corrects its count after a call ([the full output](demo/script.txt)):

    == After line 6
    We project that Ames (Harbor) will win North.
    …
    == After line 7
    CORRECTION OWED: Earlier we projected that Ames (Harbor) would win North. We have withdrawn that projection, because the vote figures changed.
    North is under review, and counts for no party.

A second feed, [demo/close-night.jsonl](demo/close-night.jsonl), uses the same setup. It takes a close race through a recount to its certified result ([the full output](demo/close-script.txt)):

    == After line 12
    South is too close to call. A recount is under way.
    …
    == After line 16
    Cruz (Harbor) has won South. The result is certified.

With no feed file it follows standard input, and answers each line as it arrives.

A line that's refused changes nothing, and the feed goes on. Standard error says why, and the script gets a notice at once, with none of the line's text:

    == After line 5
    NOT FOR AIR: Line 5 was refused, and changed nothing.

The exit code is 0, or 1 if a line was refused, or 2 if the setup is wrong, a file can't be read or a restart is refused. If the script can't be written, as when the disk is full or its reader has gone, the command says so and stops at once, with 3.

### Restarting

The command saves nothing, so keep the feed in a file. To restart, send the whole feed again, and say how many lines the last run had taken:

    tail -n +1 -f feed.jsonl | tmp/calldesk setup.json --resume 6

With `--resume N`, the first N lines, blank ones included, are applied without printing any script. Then it prints `== Resumed after line N`, a notice for each of those lines that was refused, and the whole script, with any correction that's still owed. The feed goes on as usual, with the same line numbers. Refused lines are reported on standard error and give exit code 1, as they did the first time. If the feed ends before line N, the restart is refused, and prints no script.

A restart is also how to change the roster or a policy. Keep the setup that those N lines ran under, and name it with `--was`:

    tail -n +1 -f feed.jsonl | tmp/calldesk setup.json --resume 6 --was old-setup.json

The restart is then refused if one of those lines is accepted under one setup and refused under the other, and the message names the first. Otherwise it's refused if the whole script after line N differs between the two, even by a lean or a name. It's also refused if the old setup is wrong or can't be read, or if there's no `--resume`. Any other restart goes on under the new setup. If the new setup would accept a line that was refused, as when its analyst gets `any_role`, make that line blank in the feed, and send it again.

## The setup

[demo/setup.json](demo/setup.json) is a complete one. Each race fills one seat, and the races and the parties' `holdovers` have to add up to `seats`. A party may have `"breaks_ties": true` if exactly half the seats gives it control, or `"can_control": false` for a label such as Independent. A district's `expected_votes` is its first estimate of uncounted votes.

The `policy`, which a race can replace with its own, gives the `sign_offs` that are needed from each role, and three margins: `lean`, `project` and `keep`. `keep` can't ask for more than `project`. A margin has any of these conditions:

| Condition | It holds when |
|-|-|
| `lead_votes` | the lead over every rival is at least this many votes |
| `lead_points` | the lead is at least this percentage of the votes counted |
| `lead_over_uncounted` | the lead is more than this whole percentage of the votes left to count, so at 100 they couldn't even tie it |
| `counted` | at least this percentage of the counted and uncounted votes is counted |

A tie meets no margin, and an unopposed candidate meets them all.

A policy may also have `too_close`, a percentage like `counted`, which is 100 if it's left out. It's how much has to be counted for a narrow race to be too close to call, and not too early.

### Standing in for any role

Anyone on the roster may have `"any_role": true`, as in `{"name": "Sam", "role": "chief", "any_role": true}`, which makes them a **stand-in**. `false` is the same as leaving it out. They still have a `role`, which needn't be one that a policy asks for.

A stand-in's sign-off or confirmation fills any one place that the race's policy asks for, so a policy that asks for two people still needs two, though both may be stand-ins. Their lines name no role, and they count wherever they're needed at the time. If an analyst, an editor and Sam have signed off in the demo, any one of them can withdraw and the projection stands. They're never refused for their role, and in every other way their sign-offs and confirmations are refused, lapse and are withdrawn as usual.

The setup is refused unless the roster, with its stand-ins, can meet each policy. So a team with a stand-in can start without an editor. For the same reason, a misspelled role in a policy isn't caught if a stand-in can fill it.

## The feed

Each line is a JSON object, as in [demo/night.jsonl](demo/night.jsonl). Times are RFC 3339.

| `type` | Other members | What it does |
|-|-|-|
| `clock` | `now`, optional `set_back` and `jump` | Sets the time. Only this does, and all polls are open until the first one. Going back needs `"set_back": true`. Going more than 12 hours past the closing time of any district that's still open needs `"jump": true`, even for the first clock. Neither stands in for the other |
| `polls_close` | `race`, `district`, `at`, optional `earlier` | Moves a closing time, as when a court extends voting. Bringing it forward needs `"earlier": true` |
| `count` | `race`, `district`, `votes`, optional `uncounted` | Replaces the district's count. `votes` has to list every candidate |
| `estimate` | `race`, `district`, `uncounted` | Replaces the district's estimate. A count without `uncounted` leaves it as it was |
| `sign_off` | `race`, `analyst`, `candidate` | Approves a projection. It's refused unless the candidate meets `project`, and the analyst has `any_role` or a role that the race's policy asks for. It lapses if the candidate falls below `keep` |
| `withdraw_sign_off` | `race`, `analyst` | Takes that analyst's sign-off back |
| `recount` | `race` | Starts a recount. It's refused while the race has polls open or a recount under way |
| `end_recount` | `race` | Ends the race's recount. Nothing else does |
| `confirm` | `race`, `analyst`, `candidate` | Says that the analyst has seen the final, official result. It's refused if they have neither `any_role` nor a role that the race's policy asks for, or they have one standing in that race |
| `withdraw_confirmation` | `race`, `analyst` | Takes that analyst's confirmation back |
| `retract` | `race`, `analyst` | Puts the race under review, whether or not it was projected or certified |
| `correction_aired` | `race` | Says that the race's correction has been read on air |
| `end_review` | `race`, `analyst` | Ends the review, once no correction is owed |
| `control_correction_aired` | | Says that the correction about control has been read |

A flag does no harm where it isn't needed, and `false` is the same as leaving it out.

An estimate belongs to the count that stood when it was given: the one on the same line if it came with one, and no votes for `expected_votes`. While the district's count totals fewer votes than that one, the **shortfall** is uncounted too, on top of the estimate, for every margin. A higher count never uses up the estimate.

A race is **too early** until its last polls close. After that it's **leaning** while someone meets `lean`, and **projected** once someone meets `project` and has the sign-offs. It goes **under review** if it's retracted, or if a projection loses `keep`, its sign-offs or its closed polls. That clears the sign-offs, and a withdrawn projection owes a correction.

Control is projected when a party's holdovers and its projected and certified seats are a majority, or when no party can reach one. If that stops being so, a correction is owed, and control isn't projected again until it has been aired.

### Close races, recounts and certified results

A race that would be too early is **too close** once its polls have closed, some vote is counted, and at least `too_close` percent of its counted and uncounted votes is counted. But it stays too early if its leader meets `lean`'s `lead_votes` and `lead_points`, and a tie has no leader. A race that's too close counts for no party. Control is too close to call, and not too early to say, when every race is projected, certified or too close.

During a **recount**, the race's permitted words end with "A recount is under way." It neither leans nor is newly projected. Unless it's already projected, is under review or has polls open again, it's too close, whatever its figures. Counts and sign-offs go on as usual, and a projection stands or falls by the usual rules, so ending a recount can project the race at once.

A **confirmation** needs no margin. It needs closed polls, no review, no recount, nothing uncounted, and nobody ahead of the candidate, since officials may settle a tie by lot. It lapses for good once any of those stops being so, or a count changes any candidate's votes in that race. A district with no count has no votes, and the same count again changes nothing. A race with no vote counted and nothing uncounted can be confirmed, since officials sometimes declare a winner without a count. Confirmations and sign-offs never count for each other.

A race is **certified** once one candidate has confirmations from as many people in each role as `sign_offs` asks for. Its seat counts as a projected one in the tally's words and for control, and going from projected to certified owes no correction. It then refuses every line that names it except `retract`, so that a stale count can't undo it. To change its figures or recount it, retract it first. A retraction, or a clock that's set back so that its polls reopen, puts it under review and owes one correction.

## Limits

**Restarts**
- Without `--was`, an edited setup goes unnoticed. Every old line is judged again, so a projection or an owed correction can vanish without a word, and a sign-off that was refused can count.
- The command believes N, and that the feed and the old setup are the ones that ran. Without `--resume`, or with too low an N, old lines are printed as new, even a projection that was later withdrawn.
- `--was` compares which lines are accepted, and the script. It doesn't see other differences, such as a sign-off that lapsed under the old `keep` and still stands under the new one.

**Refused lines**
- A notice holds back no call. After a mistyped `retract` the projection stands, and after a mistyped extension a race can be called while people are voting. Someone has to read why on standard error, and send the line again.
- A line that's added after one that was cut short, as by a crash, joins it and is refused with it. End the short line first.
- A certified race refuses even a court's extension, until it's retracted.
- If standard error is a pipe that nobody reads, the script stops once that's full, until someone does.

**Slips in the setup that are believed**
- A wrong closing time, such as one with `Z` for the local offset, can call a race while people are voting. The command never shows the times that it read.
- `expected_votes` that are too low can let a race be projected on too few.
- A misspelled role in a policy is accepted if a stand-in can fill it. It only shows on the night, when the people in that role are refused.
- A name that's listed again with a look-alike letter from another alphabet is a second person. With `any_role` on both, one person can call a race alone.

**Slips in the feed that are believed**
- A clock that's wrong by less than the 12-hour rule catches. It can call a race while people are voting, and the true time then needs `set_back`. Districts that have closed don't matter to that rule, so once they all have, any later time is believed. After a wrong year, an extension reopens nothing.
- Wrong figures, which can let analysts sign off for the wrong candidate:
  - A wrong count that brings its own estimate, or an old count that's sent again, if it's the one that the estimate came with.
  - A count that's too high, or that falls no lower than it was at the last estimate. So send an estimate with its count or after it. One that's sent before it belongs to the previous count.
- A decision that's delivered twice. A sign-off or a confirmation that comes again after its withdrawal counts as a new one, and a second `correction_aired` clears a later correction.

**Write-ins**
- A count with votes for someone who isn't listed is refused whole, so a projection that it would overturn stands.
- If "Write-in" is listed as a candidate, it counts as one person. It can lead on air, and block a sign-off or a confirmation for the true winner.

## The library

Add this folder to a Stet project with `stet add DIR news/calldesk`, or a scope of your own. [calldesk.stet](calldesk.stet) lists what it offers. It reads no clock and no files. This program prints what a retraction changes:

```stet
import io
import json
import news/calldesk { Decision, Desk, Setup }

fn main() {
  var desk = Desk.new(json.decode_strict<Setup>(io.read_stdin()))
  for subject in desk.apply(:retract(Decision { race: "North", analyst: "Ed" })) {
    words = calldesk.about(desk, subject)
    if words.correction is some(correction) { Console.print(correction) }
    Console.print(words.permitted)
  }
}
```

`desk.subjects()` lists everything that has wording. For graphics, read `desk.races`, `desk.chamber.tally()` and `desk.chamber.control`. `desk.roles` has each analyst's own role, and `desk.any_role` has the names of those whose `Analyst` has that flag in the `Setup`. Each standing sign-off and confirmation shows both too. A race shows its recount in `is_recounting`, and its standing `confirmations` by analyst. The tally counts `too_close` seats, and each party's `certified` seats apart from its `projected` ones. So certifying a projected race returns the tally as changed, though its words are the same. A race's `figures.uncounted` and `figures.uncounted_in(district)` include shortfalls, and `figures.estimates` has the estimates as they were given. `ClockReading` and `ClosingTime` have the same flags as the feed.

## What's proved, and what's tested

The proofs begin at a `Setup` or an `Event` that has already been read, and end at the desk's state, most of its words and the command's writes. They cover one run with one setup.

**Proved of `Desk.new`,** when it accepts a setup:
- The desk has the setup's seats and parties, including who breaks ties, and its roster, including who has `any_role`. Each race has the policy, candidates, closing times and expected votes that the setup gives it, with nothing counted, signed off or confirmed, and no recount.
- No two parties, analysts or races have exactly the same name, and nor do two candidates or districts in a race. At most one party breaks ties.

**Proved of a desk, after any events:**
- No race is too close, leaning, projected or certified before its last polls close, by the desk's clock.
- A projected race has the required sign-offs for its winner, from separate names on the roster. Every sign-off and confirmation has the role and the `any_role` that the roster gives its analyst, and is from a stand-in or in a role that its race asks for.
- A race is certified exactly when a candidate has the required confirmations, from separate names on the roster. While any confirmation stands, the polls have closed, there's no review or recount, nothing is uncounted and nobody is ahead of its candidate.
- A stand-in fills any one place that a policy asks for, and anyone else fills one place in their own role. A candidate's sign-offs or confirmations are enough exactly when they can fill every place, whatever order they came in.
- A leaning race meets `lean`, and a projected one meets `keep`. Nobody who is tied or behind meets a margin.
- Outside a review or a recount, a race that isn't certified leans or is projected as soon as it has all that's needed. No race leans during its recount.
- A race that would be too early is too close exactly when its polls have closed, and it either has a recount, or has some vote counted, meets `too_close` and has no leader who meets `lean`'s `lead_votes` and `lead_points`.
- The totals hold each district's latest count, estimate and shortfall exactly once.
- Until a district gets a new estimate, its counted and uncounted votes never add up to less than they did when the last one was given, and its uncounted votes are never fewer than that estimate.
- A race that's too close or under review counts for no party, and the seat categories add up to the chamber's size.
- Unless its correction is owed, control is projected exactly when an outcome holds however the seats that aren't projected or certified turn out, supposing that any party could win any of them. Two outcomes never do. With no such outcome, it's too close exactly when every race is projected, certified or too close.

**Proved of each call of `Desk.apply`,** by the names that the event uses ([src/effects.stet](src/effects.stet) has the terms):
- An event is accepted exactly when its names are known and the feed's rules allow it. One that's refused changes nothing.
- No event brings a closing time forward without `earlier`, or takes the clock more than 12 hours past an open district's closing time without `jump`.
- Apart from the clock, an event leaves every race that it doesn't name as it was. No event changes the parties, the roster or a policy.
- A count, an estimate or a closing time replaces that district's previous one, and nothing else changes them. Each candidate gets the votes that were sent under their name, and each estimate belongs to the count that stood when it was given.
- A sign-off only comes from an event with that analyst, race and candidate. It stands until they withdraw it, the candidate falls below `keep` or the race goes under review, and then it's gone.
- A confirmation only comes from a `confirm` with that analyst, race and candidate. It stands until they withdraw it, it loses what it needs or any candidate's votes in the race change, and then it's gone. So everyone whose confirmation certifies a race gave it on the votes that stand.
- Only a race's own `recount` and `end_recount` start and end its recount, and it's never newly projected or certified during one.
- Only its own `confirm` certifies a race. Its figures and winner then never change, and it only stops being certified with a correction owed, when it's retracted or its polls reopen.
- A new projection meets `project`. A race only goes under review if it's retracted, or its projection or certified result loses what it needs, and only that race's `end_review` brings it out.
- A projection, of a race or of control, either stands or becomes a correction, which stays owed until that race's `correction_aired`, or for control a `control_correction_aired`. The one exception is a race that's certified for its projected winner. A race's correction records who was named, whether they were certified, and the true cause.
- Every change to a race's status or recount, the tally or control is among the subjects that are returned.
- No event crashes the desk, except by overflow when votes are summed or compared with a margin or `too_close`. That arithmetic has 128 bits, and is checked at run time.

**Proved of the words:** a correction is given exactly while one is owed. A race's permitted words name no candidate while its polls are open, or while it's too early, too close or under review. They end with the recount's sentence exactly during one. A lean, a projection, a certified result and a race's correction each name the right candidate and their party. Only a projection is worded as one, and only a certified race's winner is said to have won. The permitted words only give control to the party that's projected to have it, and call it too close exactly when it is.

**Proved of the command:** applying a restart's first N lines writes no script. Any other line that's refused, or that changes a race's status or recount, the tally or control, is followed by a write. Once a write has failed, the command takes no more events.

**Checked at run time,** as each value is read or made: votes aren't negative, `lead_points`, `counted` and `too_close` are from 0 to 100, a policy asks for at least one sign-off, and its `keep` asks for no more than its `project`.

**Only tested:**
- Reading the JSON.
- That a good setup is accepted, and the setup's other checks, such as that "Ann" and "ann" are one person, and that the roster can meet each policy.
- The reason that a refusal gives, and that `Desk.apply` returns no subject that didn't change.
- The rest of the words: the tally, which of "too early" and "under review" is said of a race, the reason that a correction gives, and the correction about control.
- The rest of the command, including what each write holds, and that it comes at once. That takes in what a restart prints, and the comparison that `--was` makes.

Long random nights, with varied districts and tie-breakers, recounts, confirmations and stand-ins, are compared with a separate, slow model, and the count of sign-offs with a search of every way to give people their places. Feeds with lost, wrong and misplaced lines are restarted at random points, with the same setup and with edited ones, and compared with runs that never stopped. A script runs 650 races and nearly a million counts through the command, and on to recounts and certified results, which takes about a second, and then restarts that night.

The desk trusts its feed for the time, and for who sent each decision. [NOTES.md](NOTES.md) has the choices that were made where the spec is silent.
