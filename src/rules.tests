import ./fixtures { Gap, example_rules, spaced }

// Returns why the example is refused once it's been edited.
fn refusal_after(from: Str, to: Str) -> Text {
  _ = parse(example_rules.replace(from, to)) catch e { return e.reason }
  "accepted"
}

test "the example's members and majorities are read" {
  rules = parse(example_rules)
  expect holder(rules.members, Card(each(101, 201))) == 0
  expect holder(rules.members, Card(107)) == 6
  expect holder(rules.members, Card(108)) is none
  expect "{rules.majorities["land"].needs}" == "at least 2/3"
  expect rules.majorities["land"].of == :present
}

test "a card or a name can't stand for two members" {
  expect refusal_after("102", "201") == "card 201 is listed twice"
  expect refusal_after("Ben Hartley", "ADA OKAFOR") == "two members are named ADA OKAFOR"
}

fn members_named(names: [Text]) -> List<Member> { names.map(name => Member { name, cards: [] }) }

test "a name can't be listed twice, however wide its spaces are" (one: [Gap; 2], other: [Gap; 2]) {
  names = [spaced(["Zoë", "de", "Wit"], one), " " + spaced(["ZOE\u{308}", "De", "wit"], other)]
  expect check_members(members_named(names)) fails InvalidRules { .. }
}

test "where a name has its spaces still counts, and so do invisible characters" {
  other = each("DevPatel", "De vPatel", "Dev\u{200b}Patel", "Dev \u{200b}Patel", "Dév Patel")
  expect check_members(members_named(["Dev Patel", other])) succeeds
}

test "a council has members" { expect check_members([]) fails InvalidRules { .. } }

test "a rule that's missing, misspelled or impossible is refused" {
  expect refusal_after(`, "counts_recused": false`, "") == `"quorum.counts_recused": is needed`
  expect refusal_after(`"quorum"`, `"chair": 1, "quorum"`)
    == "line 12: the name at column 3 isn't allowed here"
  expect refusal_after("votes_cast", "votes")
    == `"majorities.*.of, line 14": must be votes_cast, present, eligible_members or all_members`
  expect refusal_after("3/4", "5/4").contains("must be a share that can be met")
  expect refusal_after("charter", "land").ends_with("appears twice")
}

test "a name is one line that can be printed" {
  expect refusal_after("Grace Lin", each("", " ", `a\nb`, `\u001b`))
    == `"members[6].name": must be one line of text, and not blank`
}
