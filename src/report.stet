// The wording of all that the commands print. Each function returns whole lines.
import ./catalog { Catalog }

pub fn catalog_check(catalog: Catalog) -> Text {
  skills = catalog.skills.size.with_noun("skill")
  var text = "The catalog has {skills} and {catalog.exercises.size.with_noun("exercise")}.\n"
  for skill in catalog.dead_ends() {
    needed = catalog.required(skill).with_noun("exercise")
    text.add("Warning: {skill.id} needs passes on {needed}, but not that many will ever open.\n")
  }

  text
}
