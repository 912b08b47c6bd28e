const example: [u8] = embed "../example/catalog.json"

// The example, with one piece of its text replaced.
fn edited(from: Str, to: Str) -> Catalog {
  text = example.utf8_lossy()
  expect text.contains(from)
  parse(text.replace(from, to))
}

fn mistake(from: Str, to: Str) -> Text {
  _ = edited(from, to) catch e { return e.message }
  "it was accepted"
}

fn dead_ends_after(from: Str, to: Str) -> Text {
  edited(from, to).dead_ends().map(skill => "{skill.id}").join(" ")
}

test "a skill's own number of successes overrides the school's" {
  catalog = parse(example.utf8_lossy())
  expect catalog.skills.map(skill => Int(catalog.required(skill))) == [2, 3, 3, 2, 3, 2]
  expect catalog.dead_ends().is_empty()
}

test "a mistake in the catalog is named" {
  expect mistake(`"id": "handoff"`, `"id": "scanning"`) == "there are two skills called scanning"
  expect mistake(`"B2"`, `"B1"`) == "there are two exercises called B1"
  expect mistake(`"skills": ["phraseology"]`, `"skills": []`) == "exercise B1 tests no skills"
  expect mistake(`["scanning", "handoff"]`, `["handoff", "handoff"]`)
    == "exercise S1 lists handoff twice"
  expect mistake(`["separation"]`, `["B1"]`) == "exercise A1 names B1, which isn't a skill"
  expect mistake(`"successes": 3`, `"successes": 0`).starts_with("line 2: ")
  expect mistake(`"heavy"`, `"rush"`).starts_with("line 28: ")
  expect parse(`{"successes": 1, "skills": [], "exercises": []}`) fails InvalidCatalog {
    message: "it has no skills",
  }
}

// If it were skipped, the exercise would be open to everyone.
expect mistake(`"prerequisites": ["separation"]`, `"prerequisite": ["separation"]`)
  .contains("prerequisite")

test "a skill with too few exercises is a dead end, and so is what waits for it" {
  expect dead_ends_after(`arrivals", "successes": 2`, `arrivals", "successes": 3`) == "sequencing"
  expect dead_ends_after(`conflicts"`, `conflicts", "successes": 4`) == "separation sequencing"
}

test "prerequisites in a circle are dead ends" {
  expect dead_ends_after(`["scanning", "vectoring"]}`, `["sequencing"]}`) == "separation sequencing"
}

test "a damaged catalog is read or refused, and never panics" (position: u16, new_byte: u8?) {
  var damaged = copy example
  at = Int(position) % damaged.size
  if new_byte is some(byte) { damaged[at] = byte } else { damaged.truncate(at) }
  catalog = parse(damaged.utf8_lossy()) catch _ { return }
  expect catalog.dead_ends().size <= catalog.skills.size
}
