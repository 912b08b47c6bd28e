// Where each skill stands today, and whether it's put forward for sign-off.
import time { Date }
import ./catalog { Catalog, Exercise, Required, Skill, Traffic }
import ./estimate { Estimate }
import ./names { Id }
import ./record {
  Observation, Record, Session, SignOff, estimate_by, latest_of, observed, staying_away_never_helps,
}
import ./successes { Success }

// A skill isn't put forward with an estimate under this.
pub const secure_percent = 85

// For this many days after a skill's latest mark, fading doesn't count against its sign-off.
const grace_days = 7

// Passes are counted in some traffic or heavier, and the required successes are counted in this.
pub const any_traffic = Traffic.light

pub type Stage =
  | not_tested
  | in_doubt    // its latest mark was a prompt or a failure
  | short       // it has too few successes, or too few for its standard
  | not_secure  // it has the successes, but its estimate is low
  | ready
  | signed_off(SignOff)

// A skill's successes in this traffic or heavier, against the number that it needs.
pub data Tally {
  traffic: Traffic,
  required: Required,
  successes: List<Success>,  // every unprompted one
  counted: List<Success>,    // those that count toward the sign-off
}

pub data Standing {
  skill: Skill,
  stage: Stage,
  estimate: Estimate,
  latest: Observation?,
  poor_marks: List<Date>,  // of each prompt and failure, shared or its own
  overall: Tally,
  standard: Tally?,
}

pub fn Tally.missing(self) -> Int { @required - @counted.size }

// Whether a pass of this exercise on this day would leave fewer missing.
pub fn Tally.would_gain(self, exercise: Id, date: Date) -> Bool {
  imagined = @successes + [Success { session: 0, exercise, date }]
  successes.counted(imagined, @required).size > @counted.size
}

// The standard's tally, while the skill lacks passes for it.
pub fn Standing.unmet_standard(self) -> read Tally? { unmet(@standard) }

fn unmet(standard: Tally?) -> read Tally? {
  if standard is some(tallied) and tallied.missing() > 0 { tallied } else { none }
}

// What a sign-off would rest on. A pass that's in both tallies is given once.
pub fn Standing.evidence(self) -> List<Success> {
  claim every success: Success {
    result.has(success)
      == (@overall.counted.has(success)
        or (@standard is some(tallied) and tallied.counted.has(success)))
  }

  standard = @standard else return @overall.counted
  @overall.counted + standard.counted.filter(success => not @overall.counted.has(success))
}

spec fn is_heavy_enough(traffic: Traffic, lightest: Traffic) -> Bool {
  match lightest {
    :light => true
    :moderate => traffic is :moderate | :heavy
    :heavy => traffic is :heavy
  }
}

pub spec fn is_on_record(success: Success, skill: Str, lightest: Traffic, record: Record) -> Bool {
  any session in record.sessions {
    session.number == success.session
      and session.exercise == success.exercise
      and session.date == success.date
      and is_heavy_enough(session.traffic, lightest)
      and session.findings.get(skill) is some(finding)
      and finding.mark is :pass
  }
}

// These are enough unprompted successes at the skill, and no two share an exercise or a day.
pub spec fn earns_sign_off(
  evidence: [Success],
  skill: Skill,
  catalog: Catalog,
  record: Record,
) -> Bool {
  evidence.size >= (skill.successes else catalog.successes)
    and successes.are_independent(evidence)
    and every success in evidence { is_on_record(success, skill.id, :light, record) }
}

// The same for the skill's standard, if it has one, in that traffic or heavier.
pub spec fn meets_standard(
  evidence: [Success],
  skill: Skill,
  catalog: Catalog,
  record: Record,
) -> Bool {
  standard = (skill.standard else catalog.standard) else return true
  if standard.traffic is :light { return true }
  evidence.size >= standard.successes
    and successes.are_independent(evidence)
    and every success in evidence { is_on_record(success, skill.id, standard.traffic, record) }
}

// The passes that count are enough for the sign-off, and for any standard.
pub spec fn has_its_passes(found: Standing, catalog: Catalog, record: Record) -> Bool {
  earns_sign_off(found.overall.counted, found.skill, catalog, record) and match found.standard {
    some(standard) => meets_standard(standard.counted, found.skill, catalog, record)
    none => meets_standard([], found.skill, catalog, record)
  }
}

// All that it takes to be put forward, from the sessions and the sign-offs alone.
pub spec fn is_due(catalog: Catalog, record: Record, skill: Skill, today: Date) -> Bool {
  marks = observed(record.sessions, skill.id)
  latest = latest_of(marks) else return false
  is_recent = time.epoch_day(today) <= time.epoch_day(latest.date) + 7
  not record.sign_offs.has(skill.id)
    and latest.finding.mark is :pass
    and estimate_by(time.epoch_day(if is_recent { latest.date } else { today }), marks) >= 850_000
    and (any evidence: List<Success> { earns_sign_off(evidence, skill, catalog, record) })
    and any evidence: List<Success> { meets_standard(evidence, skill, catalog, record) }
}

pub fn standing(catalog: Catalog, record: Record, skill: Skill, today: Date) -> Standing {
  claim result.skill == skill
  claim result.estimate == estimate_by(time.epoch_day(today), observed(record.sessions, skill.id))
  claim (result.stage is :ready) == is_due(catalog, record, skill, today)
  claim if result.stage is :ready { has_its_passes(result, catalog, record) }

  overall = tally(record, skill.id, any_traffic, catalog.required(skill))
  standard = catalog.standard_for(skill)
    .map(needed => tally(record, skill.id, needed.traffic, needed.successes))

  estimate = record.estimate_on(skill.id, today)
  history = record.history(skill.id)
  latest = history.last()
  poor_marks = history.filter_map(seen => if seen.finding.mark is :pass { none } else { seen.date })
  stage: Stage = match latest {
    _ if record.sign_offs.get(skill.id) is some(sign_off) => :signed_off(sign_off)
    none => :not_tested
    some(seen) if seen.finding.mark is not :pass => :in_doubt
    some(_) if overall.missing() > 0 or unmet(standard) is not none => :short
    some(seen) => {
      judged_on = if time.days_between(seen.date, today) <= grace_days { seen.date } else { today }
      if is_secure(record.estimate_on(skill.id, judged_on)) { :ready } else { :not_secure }
    }
  }

  Standing { skill, stage, estimate, latest, poor_marks, overall, standard }
}

// In the catalog's order.
pub fn standings(catalog: Catalog, record: Record, today: Date) -> List<Standing> {
  claim result.size == catalog.skills.size and every at, each in result {
    each.skill == catalog.skills[at]
      and each.estimate
        == estimate_by(time.epoch_day(today), observed(record.sessions, each.skill.id))
      and (each.stage is :ready) == is_due(catalog, record, each.skill, today)
  }

  claim every each in result {
    if each.stage is :ready { has_its_passes(each, catalog, record) }
  }

  catalog.skills.map(skill => standing(catalog, record, skill, today))
}

// `after` is what `Record.enter` leaves, for a session with no unprompted pass at this skill.
pub proof fn only_a_pass_puts_forward(
  catalog: Catalog,
  before: Record,
  added: Session,
  after: Record,
  skill: Skill,
  today: Date,
) {
  require identical(after.sessions, before.sessions + [added])
  require identical(after.sign_offs, before.sign_offs)
  require added.findings.get(skill.id)?.mark != :pass
  claim if is_due(catalog, after, skill, today) { is_due(catalog, before, skill, today) }

  time.epoch_day_round_trip(today)
  record.session_pushes_one_way(before.sessions, added)
  prove every evidence: List<Success> {
    if earns_sign_off(evidence, skill, catalog, after) {
      earns_sign_off(evidence, skill, catalog, before)
    }
  }

  prove every evidence: List<Success> {
    if meets_standard(evidence, skill, catalog, after) {
      meets_standard(evidence, skill, catalog, before)
    }
  }
}

// `Record.sign_off` succeeds exactly when a skill is due, so the instructor has a week to sign.
pub proof fn stays_due_for_a_week(
  catalog: Catalog,
  record: Record,
  skill: Skill,
  today: Date,
  later: Date,
) {
  require latest_of(observed(record.sessions, skill.id)) is some(latest)
    and latest.date <= today <= later
    and time.epoch_day(later) <= time.epoch_day(latest.date) + 7
  claim if is_due(catalog, record, skill, today) { is_due(catalog, record, skill, later) }
}

pub proof fn waiting_never_puts_forward(
  catalog: Catalog,
  record: Record,
  skill: Skill,
  today: Date,
  later: Date,
) {
  require latest_of(observed(record.sessions, skill.id)) is some(latest)
    and latest.date <= today <= later
  claim if is_due(catalog, record, skill, later) { is_due(catalog, record, skill, today) }

  if latest_of(observed(record.sessions, skill.id)) is some(latest) {
    staying_away_never_helps(record, skill.id, latest.date, later)
    staying_away_never_helps(record, skill.id, today, later)
  }
}

pub fn is_open(exercise: Exercise, record: Record, date: Date) -> Bool {
  exercise.prerequisites.all(skill => is_signed_off_by(date, skill, record))
}

pub fn is_signed_off_by(date: Date, skill: Str, record: Record) -> Bool {
  record.sign_offs.get(skill) is some(sign_off) and sign_off.date <= date
}

pub fn is_secure(chance: Estimate) -> Bool { estimate.percent(chance) >= secure_percent }

fn tally(record: Record, skill: Str, traffic: Traffic, required: Required) -> Tally {
  all = unprompted_successes(record, skill, traffic)
  Tally { traffic, required, successes: all, counted: successes.counted(all, required) }
}

pub fn unprompted_successes(record: Record, skill: Str, lightest: Traffic) -> List<Success> {
  claim every success in result { is_on_record(success, skill, lightest, record) }
  claim every success: Success {
    if is_on_record(success, skill, lightest, record) { result.has(success) }
  }

  record.sessions.filter_map(session => {
    finding = try session.findings.get(skill)
    if finding.mark is not :pass or not session.traffic.is_at_least(lightest) { return none }
    Success { session: session.number, exercise: session.exercise, date: session.date }
  })
}
