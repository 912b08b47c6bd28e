const example: [u8] = embed "../example/catalog.json"

// The example, with one piece of its text replaced.
fn edited(from: Str, to: Str) -> Catalog {
  text = example.utf8_lossy()
  expect text.contains(from)
  parse(text.replace(from, to))
}

fn mistake(from: Str, to: Str) -> Text {
  _ = edited(from, to) catch e { return e.message }
  "it was accepted"
}

fn dead_ends_after(from: Str, to: Str) -> Text {
  edited(from, to).dead_ends().map(each => "{each.skill.id}").join(" ")
}

test "a skill's own number of successes overrides the school's" {
  catalog = parse(example.utf8_lossy())
  expect catalog.skills.map(skill => Int(catalog.required(skill))) == [2, 3, 3, 2, 3, 2]
  expect catalog.dead_ends().is_empty()
}

test "a mistake in the catalog is named" {
  expect mistake(`"id": "handoff"`, `"id": "scanning"`) == "there are two skills called scanning"
  expect mistake(`"B2"`, `"B1"`) == "there are two exercises called B1"
  expect mistake(`"skills": ["phraseology"]`, `"skills": []`) == "exercise B1 tests no skills"
  expect mistake(`["scanning", "handoff"]`, `["handoff", "handoff"]`)
    == "exercise S1 lists handoff twice"
  expect mistake(`["separation"]`, `["B1"]`) == "exercise A1 names B1, which isn't a skill"
  expect mistake(`"successes": 3`, `"successes": 0`).starts_with("line 2: ")
  expect mistake(`"heavy"`, `"rush"`).starts_with("line 28: ")
  expect parse(`{"successes": 1, "skills": [], "exercises": []}`) fails InvalidCatalog {
    message: "it has no skills",
  }
}

// If it were skipped, the exercise would be open to everyone.
expect mistake(`"prerequisites": ["separation"]`, `"prerequisite": ["separation"]`)
  .contains("prerequisite")

// The places in the example where a standard can go.
const top = `"successes": 3,`
const first_skill = `readbacks", "successes": 2`

fn standard_json(traffic: Traffic, successes: Int) -> Text {
  "\"standard\": \{\"traffic\": \"{traffic}\", \"successes\": {successes}}"
}

test "a skill's own standard overrides the school's, and a light one acts as none" {
  var catalog = edited(top, "{top} {standard_json(:heavy, 2)},")
  catalog.skills[0].standard = Standard { traffic: :light, successes: 1 }
  catalog.skills[1].standard = Standard { traffic: :moderate, successes: 3 }
  expect catalog.standard_for(catalog.skills[0]) is none
  expect catalog.standard_for(catalog.skills[1]) == Standard { traffic: :moderate, successes: 3 }
  expect catalog.standard_for(catalog.skills[2]) == Standard { traffic: :heavy, successes: 2 }
}

test "a standard's number is from 1 to the successes of each skill that takes it" {
  traffic = each(Traffic.all)
  (from, to) = each((top, "{top} STANDARD,"), (first_skill, "{first_skill}, STANDARD"))
  found = [0, 1, 2, 3].map(n => mistake(from, to.replace("STANDARD", standard_json(traffic, n))))
  expect found[0].contains(`standard.successes": must be`)
  expect found[1] == "it was accepted" and found[2] == "it was accepted"
  expect found[3] == "phraseology's standard has 3 successes, but it only needs 2"
}

test "the school's standard isn't held against a skill that has its own" {
  skill = `{"id": "a", "title": "A", ` + "{standard_json(:heavy, 1)}}"
  text = `{"successes": 1, "exercises": [], ` + "{standard_json(:heavy, 2)}, \"skills\": [{skill}]}"
  expect parse(text) succeeds
}

test "a standard has both of its fields, and no others" {
  (fields, complaint) = each(
    (`"traffic": "heavy"`, `"standard.successes": is needed`),
    (`"successes": 1`, `"standard.traffic": is needed`),
    (`"traffic": "heavy", "successes": 1, "days": 2`, "isn't allowed here"),
  )

  expect mistake(top, top + ` "standard": {` + "{fields}},").contains(complaint)
}

test "a skill with too few exercises is a dead end, and so is what waits for it" {
  expect dead_ends_after(`arrivals", "successes": 2`, `arrivals", "successes": 3`) == "sequencing"
  expect dead_ends_after(`conflicts"`, `conflicts", "successes": 4`) == "separation sequencing"
}

// Vectoring's only heavy exercise is A2, which comes after its own sign-off.
test "a standard that too few open exercises meet is a dead end, and so is what waits for it" {
  skill = `"Radar vectoring"`
  expect dead_ends_after(skill, "{skill}, {standard_json(:moderate, 2)}") == ""
  expect dead_ends_after(skill, "{skill}, {standard_json(:heavy, 1)}")
    == "vectoring separation sequencing"
}

test "prerequisites in a circle are dead ends" {
  expect dead_ends_after(`["scanning", "vectoring"]}`, `["sequencing"]}`) == "separation sequencing"
}

test "a damaged catalog is read or refused, and never panics" (position: u16, new_byte: u8?) {
  var damaged = copy example
  at = Int(position) % damaged.size
  if new_byte is some(byte) { damaged[at] = byte } else { damaged.truncate(at) }
  catalog = parse(damaged.utf8_lossy()) catch _ { return }
  expect catalog.dead_ends().size <= catalog.skills.size
}
