import ./samples { demo_setup }

test "the demo's setup passes" { demo_setup().check() }

test "one person can't be on the roster twice, however it's spelled" {
  var setup = demo_setup()
  name: Text = each("Ann", "ANN", " ann ", "A\u{200B}nn")
  setup.analysts.push(Analyst { name, role: "editor" })
  expect setup.check() fails Problem.repeated_name(name)
}

test "a pasted space, a curly apostrophe or Turkish capitals don't make a second person" {
  var setup = demo_setup()
  (first, second) = each(
    ("Ann Lee", "Ann  Lee"),
    ("Ann Lee", "Ann\u{A0}Lee"),
    ("Ann Lee", "Ann Lee\u{2800}"),
    ("Ann O'Neil", "Ann O\u{2019}Neil"),
    ("Işık", "IŞIK"),
  )
  setup.analysts[0].name = first
  setup.analysts[1].name = second
  expect setup.check() fails Problem.repeated_name(second)
}

test "parties, races, candidates and districts can't share a name" {
  var setup = demo_setup()
  match each(0..4) {
    0 => setup.parties[0].name = setup.parties[1].name
    1 => setup.races[0].name = setup.races[1].name
    2 => setup.races[1].candidates[0].name = "Eng"
    else => setup.races[0].districts[0].name = "Hills"
  }

  expect setup.check() fails :repeated_name(_)
}

type Listing = parties | analysts | races | candidates | districts

// What's wrong with the setup, once these two names are added to one of its lists.
fn problem_with(take setup: Setup, listing: Listing, first: Str, second: Str) -> Problem? {
  for name in [first, second] {
    edit race = setup.races[0]
    match listing {
      :parties => setup.parties.push(Party { name })
      :analysts => setup.analysts.push(Analyst { name, role: "analyst" })
      :races => setup.races.push(RaceSetup { ..race, name })
      :candidates => race.candidates.push(CandidateSetup { name, party: "Harbor" })
      :districts => race.districts.push(DistrictSetup { ..race.districts[0], name })
    }
  }

  setup.check() catch problem { return problem }
  none
}

// The characters that have one of Unicode's properties, and that a name may hold.
fn chars_with(property: Str) -> List<Char> {
  ranges = unicode.property_ranges(property) else panic("Unicode has that property")
  var chars = List<Char>()
  for range in ranges.chunks(2) {
    for code in range[0]..=range[1] {
      if Char.of(u32(code)) is some(c) and not c.is_unsafe_to_print() { chars.push(c) }
    }
  }

  chars
}

// Pairs of spellings that a reader takes for one name.
fn respellings() -> List<(Text, Text)> {
  var pairs = List<(Text, Text)>()
  for blank in chars_with("White_Space") + ['\u{2800}'] {
    for spaced in ["X{blank}Y", "X {blank}Y", "{blank}X Y", "X Y{blank}"] {
      pairs.push(("X Y", spaced))
    }
  }

  for unseen in chars_with("Default_Ignorable_Code_Point") + chars_with("Format") {
    pairs.push(("X Y", "X {unseen} Y{unseen}"))
  }

  for dash in chars_with("Dash_Punctuation") { pairs.push(("X-Y", "X{dash}Y")) }
  for apostrophe in "‘’ʼ`´＇".chars { pairs.push(("X'Y", "X{apostrophe}Y")) }
  for letter in chars_with("Cased_Letter") {
    name = "X{letter}Y"
    for form in [unicode.upper(name), unicode.lower(name), unicode.nfd(name), unicode.nfkc(name)] {
      if form != name { pairs.push((name, form)) }
    }
  }

  pairs + [("Işık", "IŞIK"), ("ipek", "İPEK"), ("ipek", unicode.nfd("İPEK"))]
}

test "no list takes one name in two spellings" {
  setup = demo_setup()
  listing = each(Listing.all)
  missed = respellings().filter(((first, second)) => {
    problem_with(setup, listing, first, second) != Problem.repeated_name(second)
  })

  expect missed == []
}

test "names that differ in a letter, an accent, a digit or a break are all accepted" {
  setup = demo_setup()
  listing = each(Listing.all)
  endings = ["", "e", "é", "ee", "i", "í", "1", "12", "1 2", "1-2", "1.2", "'e", " e", "李", "ж"]
  for at, first in endings {
    for second in endings[..at] {
      expect problem_with(setup, listing, "X{first}", "X{second}") is none
    }
  }
}

test "a name has to be fit to read on air" {
  var setup = demo_setup()
  name: Text =
    each("", " ", "Ames\nWe project", "Ames\r", "Ames\u{1B}[2J", "Ames\u{2028}We project")
  setup.races[0].candidates[0].name = name
  expect setup.check() fails Problem.unreadable_name(name)
}

test "no kind of name can forge a line of the script" {
  var setup = demo_setup()
  name: Text = each("X\nWe project", "X\tWe project")
  match each(0..6) {
    0 => setup.chamber = name
    1 => setup.parties[2].name = name
    2 => setup.analysts[2].name = name
    3 => setup.races[1].name = name
    4 => setup.races[1].candidates[2].name = name
    else => setup.races[1].districts[0].name = name
  }

  expect setup.check() fails Problem.unreadable_name(name)
}

test "a race needs a candidate and a district" {
  var setup = demo_setup()
  if each(true, false) {
    setup.races[1].candidates.clear()
  } else {
    setup.races[1].districts.clear()
  }

  expect setup.check() fails :empty_race("South")
}

test "the roster has to be able to meet every policy" {
  var setup = demo_setup()
  policy = Policy { ..setup.policy, sign_offs: Map.of_pairs([("editor", 2)]) }
  if each(true, false) { setup.policy = policy } else { setup.races[1].policy = policy }
  expect setup.check() fails :too_few_analysts("editor")
}

test "only one party breaks ties" {
  var setup = demo_setup()
  for edit party in setup.parties { party.breaks_ties = true }
  expect setup.check() fails :several_tie_breakers
}

test "one party may break ties, but not two" {
  var setup = demo_setup()
  setup.parties[1].breaks_ties = true
  expect setup.check() succeeds
  setup.parties[0].breaks_ties = true
  expect setup.check() fails :several_tie_breakers
}
