// The guard on corrections: none may cost a sign-off a pass that it needs.
import ./catalog { Catalog, Required, Traffic }
import ./progress { any_traffic, is_on_record, unprompted_successes }
import ./record { Record, SignOff }
import ./successes { Success }

// These passes count together, and are among those that the sign-off rests on, up to its own day.
spec fn backs(
  evidence: [Success],
  sign_off: SignOff,
  skill: Str,
  lightest: Traffic,
  record: Record,
) -> Bool {
  successes.are_independent(evidence) and every success in evidence {
    sign_off.sessions.has(success.session)
      and success.date <= sign_off.date
      and is_on_record(success, skill, lightest, record)
  }
}

// However many passes backed the sign-off, up to the number that's required, as many still do.
spec fn stays_backed(
  sign_off: SignOff,
  skill: Str,
  lightest: Traffic,
  required: Required,
  before: Record,
  after: Record,
) -> Bool {
  every was: List<Success> {
    if backs(was, sign_off, skill, lightest, before) {
      any now: List<Success> {
        backs(now, sign_off, skill, lightest, after) and now.size >= min(was.size, required)
      }
    }
  }
}

// That holds for the skill's successes, and for any standard.
pub spec fn keeps_its_passes(
  sign_off: SignOff,
  skill: Str,
  catalog: Catalog,
  before: Record,
  after: Record,
) -> Bool {
  listed = catalog.skills.first_where(each => each.id == skill)
  stays_backed(sign_off, skill, :light, listed?.successes else catalog.successes, before, after)
    and match listed?.standard else catalog.standard {
      some(standard) =>
        stays_backed(sign_off, skill, standard.traffic, standard.successes, before, after)
      none => true
    }
}

// Whether a change to the record costs the sign-off a pass that it needs. The catalog may ask for
// more than it did, so one that's already short only mustn't get shorter.
pub fn loses_a_pass(
  sign_off: SignOff,
  skill: Str,
  catalog: Catalog,
  before: Record,
  after: Record,
) -> Bool {
  claim result != keeps_its_passes(sign_off, skill, catalog, before, after)

  // A sign-off stands even if its skill leaves the catalog, and it then takes the school's numbers.
  // That leaves no Skill to give to `Catalog.required` or `standard_for`.
  listed = catalog.skills.first_where(each => each.id == skill)
  required = listed?.successes else catalog.successes
  if backing_falls(sign_off, skill, any_traffic, required, before, after) { return true }

  // Unlike `standard_for`, this keeps a light standard. That only matters for a skill that has
  // left, since no other's standard can ask for more than its required successes.
  standard = (listed?.standard else catalog.standard) else return false
  backing_falls(sign_off, skill, standard.traffic, standard.successes, before, after)
}

fn backing_falls(
  sign_off: SignOff,
  skill: Str,
  lightest: Traffic,
  required: Required,
  before: Record,
  after: Record,
) -> Bool {
  claim result != stays_backed(sign_off, skill, lightest, required, before, after)

  backing(sign_off, skill, lightest, required, after).size
    < backing(sign_off, skill, lightest, required, before).size
}

fn backing(
  sign_off: SignOff,
  skill: Str,
  lightest: Traffic,
  required: Required,
  record: Record,
) -> List<Success> {
  claim backs(result, sign_off, skill, lightest, record) and result.size <= required
  claim every other: List<Success> {
    if backs(other, sign_off, skill, lightest, record) { result.size >= min(other.size, required) }
  }

  passes = unprompted_successes(record, skill, lightest)
    .filter(success => sign_off.sessions.has(success.session) and success.date <= sign_off.date)
  successes.counted(passes, required)
}
