// What the team supplies before the night begins, and the checks on it.
import json { Json }
import unicode
import ./chamber { Party }
import ./figures { Votes }
import ./policy { Policy }

pub data Setup {
  chamber: Text,  // as it's said on air, such as "the Senate"
  seats: Size,
  parties: List<Party>,
  analysts: List<Analyst>,
  policy: Policy,
  races: List<RaceSetup>,  // Each fills one seat.
}

// Someone with `any_role` can stand in for any role that a policy asks for.
pub data Analyst { name: Text, role: Text, any_role: Bool = false }

pub data RaceSetup {
  name: Text,
  candidates: List<CandidateSetup>,
  districts: List<DistrictSetup>,
  policy: Policy? = none,  // replaces the setup's policy for this race
}

pub data CandidateSetup { name: Text, party: Text }
pub data DistrictSetup { name: Text, polls_close: Moment, expected_votes: Votes }

pub Setup is Json

pub type Problem =
  | unreadable_name(Text)
  | repeated_name(Text)
  | unknown_party(Text)
  | empty_race(Text)
  | too_few_analysts(role: Text)
  | several_tie_breakers
  | seats_do_not_add_up

pub Problem is Shown {
  fn text(self) -> Text {
    match self {
      :unreadable_name(name) => "the name {json.quote(name)} is blank, or has a control character"
      :repeated_name(name) => "{json.quote(name)} is listed twice"
      :unknown_party(name) => "there's no party {json.quote(name)}"
      :empty_race(name) => "the race {json.quote(name)} needs a candidate and a district"
      :too_few_analysts(role) => "too few people have the role {json.quote(role)} to sign off"
      :several_tie_breakers => "only one party can break ties"
      :seats_do_not_add_up => "the holdovers and the races don't add up to the chamber's seats"
    }
  }
}

pub spec fn are_distinct(names: [Text]) -> Bool {
  every at, name in names {
    every earlier in 0..at { names[earlier] != name }
  }
}

pub fn Setup.check(self) fails Problem {
  claim if succeeds {
    are_distinct(@parties.map(party => party.name))
      and are_distinct(@analysts.map(analyst => analyst.name))
      and are_distinct(@races.map(race => race.name))
      and @parties.count(party => party.breaks_ties) <= 1
  }

  claim if succeeds {
    every race in @races {
      race.candidates.size > 0
        and race.districts.size > 0
        and are_distinct(race.candidates.map(candidate => candidate.name))
        and are_distinct(race.districts.map(district => district.name))
    }
  }

  check_names([@chamber])
  check_names(@parties.map(party => party.name))
  check_names(@analysts.map(analyst => analyst.name))
  check_names(@races.map(race => race.name))
  if @parties.count(party => party.breaks_ties) > 1 { fail :several_tie_breakers }
  check_roles(@policy, @analysts)

  for race in @races {
    if race.candidates.is_empty() or race.districts.is_empty() { fail :empty_race(race.name) }
    check_names(race.candidates.map(candidate => candidate.name))
    check_names(race.districts.map(district => district.name))
    if race.policy is some(policy) { check_roles(policy, @analysts) }
  }
}

// A line break in a name could forge a line of the script. Names are compared as people read them,
// so that one person can't be on the roster as both "Ann" and "ann", and sign off twice.
fn check_names(names: [Text]) fails Problem {
  claim if succeeds { are_distinct(names) }

  var seen = Set<Text>()
  for at, name in names {
    invariant every earlier in 0..at { seen.has(reading_key(names[earlier])) }

    key = reading_key(name)
    if key.is_blank() or name.chars.any(c => c.is_unsafe_to_print() or c is '\n' | '\t') {
      fail :unreadable_name(name)
    }

    if seen.has(key) { fail :repeated_name(name) }
    seen.add(key)
  }
}

// What's left of a name without the differences that come from pasting or retyping it.
fn reading_key(name: Str) -> Text {
  // The acute accent goes first, since NFKC would make a space of it.
  var plain = ""
  for c in unicode.nfkc(name.replace("´", "'")).chars {
    match c {
      '\u{2800}' => plain.push(' ')  // Braille's blank, which Unicode doesn't call a space
      '‘' | '’' | 'ʼ' | '`' => plain.push('\'')
      _ if unicode.category(c) is :dash_punctuation => plain.push('-')
      _ if unicode.category(c) is :format or unicode.is_default_ignorable(c) => {}
      else => plain.push_char(c)
    }
  }

  // Turkish pairs I with ı and İ with i, so the four have to count as one letter.
  key = unicode.name_key(plain).replace("ı", "i").replace("i\u{307}", "i")
  unicode.words(key).join(" ")
}

// A policy that the whole roster can't meet would let no race be called. This only catches a
// misspelled role if there's no stand-in to fill it.
fn check_roles(policy: Policy, roster: [Analyst]) fails Problem {
  short = policy.first_short_role(
    roster.count(analyst => analyst.any_role),
    role => roster.count(analyst => not analyst.any_role and analyst.role == role),
  )
  if short is some(role) { fail :too_few_analysts(role) }
}
