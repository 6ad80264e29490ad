# Election Night Call Desk

On election night, presenters need words that both the figures and the editors support. The call desk takes in vote counts, estimates and analysts' decisions. It gives back what may be said about each race and about control of the chamber, and any correction that's owed on air. It's a library, written in Stet, with a small command that drives it.

A race is only projected when its last polls have closed, its leader has the margin that your team asks for, and the required people have each signed off. If the projection is later withdrawn, the race goes under review and counts for no party, and a correction is owed until you say that it has been aired.

## Run it

The command needs a **setup** and a **feed**. The setup describes the chamber, the team and its rules. This one is [demo/setup.json](demo/setup.json). To project a race, it asks for a lead of half a point that the uncounted votes couldn't close, and for sign-offs from one analyst and one editor.

```json
{
  "chamber": "the Senate",
  "seats": 5,
  "parties": [
    {"name": "Harbor", "holdovers": 2},
    {"name": "Meadow", "holdovers": 1},
    {"name": "Independent", "can_control": false}
  ],
  "analysts": [
    {"name": "Ann", "role": "analyst"},
    {"name": "Bo", "role": "analyst"},
    {"name": "Ed", "role": "editor"}
  ],
  "policy": {
    "lean": {"lead_points": 3, "counted": 25},
    "project": {"lead_points": 0.5, "lead_over_uncounted": 100},
    "keep": {"lead_points": 0.5, "lead_over_uncounted": 50},
    "sign_offs": {"analyst": 1, "editor": 1}
  },
  "races": [
    {
      "name": "North",
      "candidates": [{"name": "Ames", "party": "Harbor"}, {"name": "Boyd", "party": "Meadow"}],
      "districts": [
        {"name": "Port", "polls_close": "2026-11-03T20:00:00-05:00", "expected_votes": 10000},
        {"name": "Hills", "polls_close": "2026-11-03T21:00:00-05:00", "expected_votes": 4000}
      ]
    },
    {
      "name": "South",
      "candidates": [
        {"name": "Cruz", "party": "Harbor"},
        {"name": "Diaz", "party": "Meadow"},
        {"name": "Eng", "party": "Independent"}
      ],
      "districts": [
        {"name": "Valley", "polls_close": "2026-11-03T20:00:00-05:00", "expected_votes": 12000}
      ]
    }
  ]
}
```

The feed has one event on each line. In this one, the polls close, Port reports, Ann and Ed sign off for Boyd, and then Ed retracts the call. Run it from this folder:

```sh
stet build src/calldesk/main.stet -o tmp/calldesk
tmp/calldesk demo/setup.json <<'END'
{"type":"clock","now":"2026-11-03T21:00:00-05:00"}
{"type":"count","race":"North","district":"Port","votes":{"Ames":2000,"Boyd":8000},"uncounted":0}
{"type":"sign_off","race":"North","analyst":"Ann","candidate":"Boyd"}
{"type":"sign_off","race":"North","analyst":"Ed","candidate":"Boyd"}
{"type":"retract","race":"North","analyst":"Ed"}
END
```

The command prints the presenters' **script**. It gives the whole script first, then what each line changes, and the whole script again at the end:

```text
== At the start
North is too early to call.
South is too early to call.
Seats in the Senate, held over or projected: Harbor 2, Meadow 1, Independent 0. Too early: 2. Total: 5.
It is too early to say who will control the Senate.
== After line 2
North is leaning to Boyd (Meadow). That is not a projection.
Seats in the Senate, held over or projected: Harbor 2, Meadow 1, Independent 0. Leaning: Meadow 1. Too early: 1. Total: 5.
== After line 4
We project that Boyd (Meadow) will win North.
Seats in the Senate, held over or projected: Harbor 2, Meadow 2, Independent 0. Too early: 1. Total: 5.
== After line 5
CORRECTION OWED: Earlier we projected that Boyd (Meadow) would win North. We have withdrawn that projection, because our decision desk called for a review.
North is under review, and counts for no party.
Seats in the Senate, held over or projected: Harbor 2, Meadow 1, Independent 0. Too early: 1. Under review: 1. Total: 5.
== At the end
CORRECTION OWED: Earlier we projected that Boyd (Meadow) would win North. We have withdrawn that projection, because our decision desk called for a review.
North is under review, and counts for no party.
South is too early to call.
Seats in the Senate, held over or projected: Harbor 2, Meadow 1, Independent 0. Too early: 1. Under review: 1. Total: 5.
It is too early to say who will control the Senate.
```

It answers each line of standard input as it arrives. You can also name a feed file after the setup. [demo/night.jsonl](demo/night.jsonl) has a count that's corrected after a call ([its script](demo/script.txt)), and [demo/close-night.jsonl](demo/close-night.jsonl) takes a close race through a recount to its certified result ([its script](demo/close-script.txt)).

A line that's refused changes nothing, and the feed goes on. Standard error says why, and the script gets a notice at once, with none of the line's text:

    == After line 5
    NOT FOR AIR: Line 5 was refused, and changed nothing.

The exit code is 0, or 1 if a line was refused, or 2 if the setup is wrong, a file can't be read or a restart is refused. If the script can't be written, as when the disk is full or its reader has gone, the command says so and stops at once, with 3.

## What's proved, and what's only tested

A rule that's proved holds for every setup and every run of events. One that's tested has held in the cases that were tried. Neither shows that your input is true: the desk trusts its feed for the time, the figures and who sent each decision, so read the [limits](#limits) too.

The proofs cover one run with one setup, and begin once the JSON has been read. These things are proved:

- **No race is called early.** None is too close, leaning, projected or certified before its last polls close, by the feed's clock.
- **A call has the votes.** A lean or a projection meets your margin for leaning, or for keeping a projection, and is never for someone who is tied or behind.
- **A call has its people.** A projection has the required sign-offs for its winner, from separate names on the roster. Nobody fills two places, and only a stand-in counts outside their own role. A sign-off that's withdrawn or has lapsed doesn't count.
- **A certified result has been confirmed.** It has the required confirmations, all given on the votes that stand, with nothing uncounted and nobody ahead of the winner. Its figures and its winner can't change while it's certified.
- **No call is held back.** Outside a review or a recount, a race that isn't certified leans or is projected as soon as it has what it needs. A race is too close exactly when the rules below say so.
- **No correction is lost.** Withdrawing a projection, of a race or of control, or a certified result makes a correction owed until the feed says that it was aired.
- **No vote or seat is counted twice.** A district's new count replaces its previous one. A race that's too close or under review counts for no party, and the seat categories add up to the chamber's size.
- **Control is only projected when it's settled,** however the seats that aren't projected or certified turn out.
- **An event does only what it says.** It's accepted exactly when its names are known and the feed's rules allow it, and changes nothing if it's refused. Apart from the clock, it leaves alone every race that it doesn't name.
- **The words match the call.** A lean, a projection, a certified result and a race's correction each name the right candidate and party. Only a certified winner is said to have won. Apart from a correction, the words name no candidate in any other race, and only give control to the party that's projected to have it.
- **The command doesn't fall silent.** It writes to the script after each new line that's refused, or that changes a race's status or recount, the tally or control. It takes no more events once a write has failed, and writes no script while it replays a restart's old lines.
- **No event crashes the desk,** unless its 128-bit arithmetic overflows, which is checked as it runs.

Some rules are checked as each value is read or made. Votes can't be negative, `lead_points`, `counted` and `too_close` are from 0 to 100, a policy asks for at least one sign-off, and its `keep` asks for no more than its `project`.

These things are only tested:

- The JSON is read correctly.
- A good setup is accepted, and one is refused if its roster is too small, or lists both "Ann" and "ann".
- A refusal gives the right reason, and the library reports no change that didn't happen.
- The other words are right. Those are the tally, the choice between "too early" and "under review", the reason that a correction gives, and the correction about control.
- The command prints the right words, and at once. That includes what a restart prints, and the comparison that `--was` makes.

The tests compare long random nights with a separate, slow model, and restarted runs with runs that never stopped. They also run 650 races and nearly a million counts through the command, which takes about a second.

## The setup

Each race fills one seat, and the races and the parties' `holdovers` have to add up to `seats`. A party may have `"breaks_ties": true` if exactly half the seats gives it control, or `"can_control": false` for a label such as Independent. A district's `expected_votes` is its first estimate of uncounted votes.

The `policy`, which a race can replace with its own, gives the `sign_offs` that are needed from each role, and three margins. A race needs `lean` to lean, `project` to be projected, and `keep` to stay projected. `keep` can't ask for more than `project`. A margin has any of these conditions:

| Condition | It holds when |
|-|-|
| `lead_votes` | the lead over every rival is at least this many votes |
| `lead_points` | the lead is at least this percentage of the votes counted |
| `lead_over_uncounted` | the lead is more than this whole percentage of the votes left to count, so at 100 they couldn't even tie it |
| `counted` | at least this percentage of the counted and uncounted votes is counted |

A tie meets no margin, and an unopposed candidate meets them all.

A policy may also have `too_close`, a percentage like `counted`, which is 100 if it's left out. It's how much has to be counted for a narrow race to be too close to call, and not too early.

### Standing in for any role

Anyone on the roster may have `"any_role": true`, as in `{"name": "Sam", "role": "chief", "any_role": true}`, which makes them a **stand-in**. `false` is the same as leaving it out. They still have a `role`, which needn't be one that a policy asks for.

A stand-in's sign-off or confirmation fills any one place that the race's policy asks for, so a policy that asks for two people still needs two, though both may be stand-ins. Their lines name no role, and they count wherever they're needed at the time. If an analyst, an editor and Sam have signed off in the demo, any one of them can withdraw and the projection stands. They're never refused for their role, and in every other way their sign-offs and confirmations are refused, lapse and are withdrawn as usual.

The setup is refused unless the roster, with its stand-ins, can meet each policy. So a team with a stand-in can start without an editor.

## The feed

Each line is a JSON object, and its times are in RFC 3339.

| `type` | Other members | What it does |
|-|-|-|
| `clock` | `now`, optional `set_back` and `jump` | Sets the time. Only this does, and all polls are open until the first one. Going back needs `"set_back": true`. Going more than 12 hours past the closing time of any district that's still open needs `"jump": true`, even for the first clock. Neither stands in for the other |
| `polls_close` | `race`, `district`, `at`, optional `earlier` | Moves a closing time, as when a court extends voting. Bringing it forward needs `"earlier": true` |
| `count` | `race`, `district`, `votes`, optional `uncounted` | Replaces the district's count. `votes` has to list every candidate |
| `estimate` | `race`, `district`, `uncounted` | Replaces the district's estimate. A count without `uncounted` leaves it as it was |
| `sign_off` | `race`, `analyst`, `candidate` | Approves a projection. It's refused unless the candidate meets `project`, and the analyst has `any_role` or a role that the race's policy asks for. It lapses if the candidate falls below `keep` |
| `withdraw_sign_off` | `race`, `analyst` | Takes that analyst's sign-off back |
| `recount` | `race` | Starts a recount. It's refused while the race has polls open or a recount under way |
| `end_recount` | `race` | Ends the race's recount. Nothing else does |
| `confirm` | `race`, `analyst`, `candidate` | Says that the analyst has seen the final, official result. It's refused if they have neither `any_role` nor a role that the race's policy asks for, or they have one standing in that race |
| `withdraw_confirmation` | `race`, `analyst` | Takes that analyst's confirmation back |
| `retract` | `race`, `analyst` | Puts the race under review, whether or not it was projected or certified |
| `correction_aired` | `race` | Says that the race's correction has been read on air |
| `end_review` | `race`, `analyst` | Ends the review, once no correction is owed |
| `control_correction_aired` | | Says that the correction about control has been read |

A flag does no harm where it isn't needed, and `false` is the same as leaving it out.

An estimate belongs to the count that stood when it was given: the one on the same line if it came with one, and no votes for `expected_votes`. While the district's count totals fewer votes than that one, the **shortfall** is uncounted too, on top of the estimate, for every margin. A higher count never uses up the estimate.

### How a race is called

A race is **too early** until its last polls close. After that it's **leaning** while someone meets `lean`, and **projected** once someone meets `project` and has the sign-offs. It goes **under review** if it's retracted, or if a projection loses `keep`, its sign-offs or its closed polls. That clears the sign-offs, and a withdrawn projection owes a correction.

Control needs no sign-offs of its own. It's projected when a party's holdovers and its projected and certified seats are a majority, or when no party can reach one. That supposes that any party could win any other seat, even where it has no candidate, so the projection can come late but never early. If it stops holding, a correction is owed, and control isn't projected again until it has been aired.

### Close races, recounts and certified results

A race that would be too early is **too close** once its polls have closed, some vote is counted, and at least `too_close` percent of its counted and uncounted votes is counted. But it stays too early if its leader meets `lean`'s `lead_votes` and `lead_points`, and a tie has no leader. A race that's too close counts for no party. Control is too close to call, and not too early to say, when every race is projected, certified or too close.

During a **recount**, the race's permitted words end with "A recount is under way." It neither leans nor is newly projected. Unless it's already projected, is under review or has polls open again, it's too close, whatever its figures. Counts and sign-offs go on as usual, and a projection stands or falls by the usual rules, so ending a recount can project the race at once.

A **confirmation** needs no margin. It needs closed polls, no review, no recount, nothing uncounted, and nobody ahead of the candidate, since officials may settle a tie by lot. It lapses for good once any of those stops being so, or a count changes any candidate's votes in that race. A district with no count has no votes, and the same count again changes nothing. A race with no vote counted and nothing uncounted can be confirmed, since officials sometimes declare a winner without a count. Confirmations and sign-offs never count for each other.

A race is **certified** once one candidate has confirmations from as many people in each role as `sign_offs` asks for. Its seat counts as a projected one in the tally's words and for control, and going from projected to certified owes no correction. It then refuses every line that names it except `retract`, so that a stale count can't undo it. To change its figures or recount it, retract it first. A retraction, or a clock that's set back so that its polls reopen, puts it under review and owes one correction.

## Restarting

The command saves nothing, so keep the feed in a file. To restart, send the whole feed again, and say how many lines the last run had taken:

    tail -n +1 -f feed.jsonl | tmp/calldesk setup.json --resume 6

With `--resume N`, the first N lines, blank ones included, are applied without printing any script. Then it prints `== Resumed after line N`, a notice for each of those lines that was refused, and the whole script, with any correction that's still owed. The feed goes on as usual, with the same line numbers. Refused lines are reported on standard error and give exit code 1, as they did the first time. If the feed ends before line N, the restart is refused, and prints no script.

A restart is also how to change the roster or a policy. Keep the setup that those N lines ran under, and name it with `--was`:

    tail -n +1 -f feed.jsonl | tmp/calldesk setup.json --resume 6 --was old-setup.json

The restart is then refused if one of those lines is accepted under one setup and refused under the other, and the message names the first. Otherwise it's refused if the whole script after line N differs between the two, even by a lean or a name. It's also refused if the old setup is wrong or can't be read, or if there's no `--resume`. Any other restart goes on under the new setup. If the new setup would accept a line that was refused, as when its analyst gets `any_role`, make that line blank in the feed, and send it again.

## The library

Add this folder to a Stet project with `stet add DIR news/calldesk`, or a scope of your own. [calldesk.stet](calldesk.stet) lists what it offers. It reads no clock and no files. This program prints what a retraction changes:

```stet
import io
import json
import news/calldesk { Decision, Desk, Setup }

fn main() {
  var desk = Desk.new(json.decode_strict<Setup>(io.read_stdin()))
  for subject in desk.apply(:retract(Decision { race: "North", analyst: "Ed" })) {
    words = calldesk.about(desk, subject)
    if words.correction is some(correction) { Console.print(correction) }
    Console.print(words.permitted)
  }
}
```

`desk.subjects()` lists everything that has wording. For graphics, read `desk.races`, `desk.chamber.tally()` and `desk.chamber.control`.

- `desk.roles` has each analyst's own role, and `desk.any_role` has the names of those whose `Analyst` has that flag in the `Setup`. Each standing sign-off and confirmation shows both too.
- A race shows its recount in `is_recounting`, and its standing `confirmations` by analyst.
- The tally counts `too_close` seats, and each party's `certified` seats apart from its `projected` ones. So certifying a projected race returns the tally as changed, though its words are the same.
- A race's `figures.uncounted` and `figures.uncounted_in(district)` include shortfalls, and `figures.estimates` has the estimates as they were given.
- `ClockReading` and `ClosingTime` have the same flags as the feed.

## Limits

**Restarts**
- Without `--was`, an edited setup goes unnoticed. Every old line is judged again, so a projection or an owed correction can vanish without a word, and a sign-off that was refused can count.
- The command believes N, and that the feed and the old setup are the ones that ran. Without `--resume`, or with too low an N, old lines are printed as new, even a projection that was later withdrawn.
- `--was` compares which lines are accepted, and the script. It doesn't see other differences, such as a sign-off that lapsed under the old `keep` and still stands under the new one.

**Refused lines**
- A notice holds back no call. After a mistyped `retract` the projection stands, and after a mistyped extension a race can be called while people are voting. Someone has to read why on standard error, and send the line again.
- A line that's added after one that was cut short, as by a crash, joins it and is refused with it. End the short line first.
- A certified race refuses even a court's extension, until it's retracted.
- If standard error is a pipe that nobody reads, the script stops once that's full, until someone does.

**Slips in the setup that are believed**
- A wrong closing time, such as one with `Z` for the local offset, can call a race while people are voting. The command never shows the times that it read.
- `expected_votes` that are too low can let a race be projected on too few.
- A misspelled role in a policy is accepted if a stand-in can fill it. It only shows on the night, when the people in that role are refused.
- A name that's listed again with a look-alike letter from another alphabet is a second person. With `any_role` on both, one person can call a race alone.

**Slips in the feed that are believed**
- A wrong clock is believed unless the 12-hour rule catches it. It can call a race while people are voting, and the true time then needs `set_back`. Districts that have closed don't matter to that rule, so once they all have, any later time is believed. After a wrong year, an extension reopens nothing.
- Wrong figures can let analysts sign off for the wrong candidate.
  - A wrong count is believed if it brings its own estimate. So is an old count that's sent again, if it's the one that the estimate came with.
  - A count is believed if it's too high, or if it falls no lower than it was at the last estimate. So send an estimate with its count or after it. One that's sent before it belongs to the previous count.
- Events have no ids, so the feed mustn't deliver a decision twice. A sign-off or a confirmation that comes again after its withdrawal counts as a new one, and a second `correction_aired` clears a later correction.

**Write-ins**
- A count with votes for someone who isn't listed is refused whole, so the district's previous count stands, and so does any projection that rests on it.
- To count write-ins, list "Write-in" as a candidate. It then counts as one person, so it can lead on air, and block a sign-off or a confirmation for the true winner.

[NOTES.md](NOTES.md) has the rules that must always hold, and the finer rules that aren't given here.
