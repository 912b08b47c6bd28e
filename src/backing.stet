// The guard on corrections: none may cost a sign-off a pass that it needs.
import ./catalog { Catalog, Standard, Traffic }
import ./progress { is_on_record, unprompted_successes }
import ./record { Record, SignOff }
import ./successes { Success }

// These passes count together, and are among those that the sign-off rests on, up to its own day.
spec fn backs(
  evidence: [Success],
  sign_off: SignOff,
  skill: Str,
  lightest: Traffic,
  record: Record,
) -> Bool {
  successes.are_independent(evidence) and every success in evidence {
    sign_off.sessions.has(success.session)
      and success.date <= sign_off.date
      and is_on_record(success, skill, lightest, record)
  }
}

// However many passes backed the sign-off, up to the number that's needed, as many still do.
spec fn stays_backed(
  sign_off: SignOff,
  skill: Str,
  needed: Standard,
  before: Record,
  after: Record,
) -> Bool {
  every was: List<Success> {
    if backs(was, sign_off, skill, needed.traffic, before) {
      any now: List<Success> {
        backs(now, sign_off, skill, needed.traffic, after)
          and now.size >= min(was.size, needed.successes)
      }
    }
  }
}

// That holds for the skill's successes, and for any standard.
pub spec fn keeps_its_passes(
  sign_off: SignOff,
  skill: Str,
  catalog: Catalog,
  before: Record,
  after: Record,
) -> Bool {
  listed = catalog.skills.first_where(each => each.id == skill)
  overall = Standard { traffic: :light, successes: listed?.successes else catalog.successes }
  stays_backed(sign_off, skill, overall, before, after)
    and match listed?.standard else catalog.standard {
      some(standard) => stays_backed(sign_off, skill, standard, before, after)
      none => true
    }
}

// Whether a change to the record costs the sign-off a pass that it needs. The catalog may ask for
// more than it did, so one that's already short only mustn't get shorter.
pub fn loses_a_pass(
  sign_off: SignOff,
  skill: Str,
  catalog: Catalog,
  before: Record,
  after: Record,
) -> Bool {
  claim result != keeps_its_passes(sign_off, skill, catalog, before, after)

  listed = catalog.skills.first_where(each => each.id == skill)
  overall = Standard { traffic: :light, successes: listed?.successes else catalog.successes }
  if backing_falls(sign_off, skill, overall, before, after) { return true }
  standard = (listed?.standard else catalog.standard) else return false
  backing_falls(sign_off, skill, standard, before, after)
}

fn backing_falls(
  sign_off: SignOff,
  skill: Str,
  needed: Standard,
  before: Record,
  after: Record,
) -> Bool {
  claim result != stays_backed(sign_off, skill, needed, before, after)

  backing(sign_off, skill, needed, after).size < backing(sign_off, skill, needed, before).size
}

fn backing(sign_off: SignOff, skill: Str, needed: Standard, record: Record) -> List<Success> {
  claim backs(result, sign_off, skill, needed.traffic, record) and result.size <= needed.successes
  claim every other: List<Success> {
    if backs(other, sign_off, skill, needed.traffic, record) {
      result.size >= min(other.size, needed.successes)
    }
  }

  passes = unprompted_successes(record, skill, needed.traffic)
    .filter(success => sign_off.sessions.has(success.session) and success.date <= sign_off.date)
  successes.counted(passes, needed.successes)
}
