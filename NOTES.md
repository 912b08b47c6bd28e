# Notes

## Open questions
There are none.

## Rules that must always hold
1. A skill is put forward only after its required number of unprompted successes, and any standard's
   number of passes in that traffic or heavier. Within each set, no two share an exercise or a day.
2. No exercise is recommended before all of its prerequisites are signed off.
3. Entering, correcting or removing a session never moves a skill that the session didn't test.
4. Failing, being prompted or staying away never makes a trainee look better. A session that's entered
   as prompted or failed never gives every tested skill an unprompted success.
5. Only an instructor signs a skill off, and only when it has been put forward, even for a trainee who
   transfers in.
6. A skill that's put forward can be signed off through the seventh day after its latest mark, if the
   record and the catalog haven't changed.
7. Marks that were accepted are never lost or altered, even by a correction, in a crash or when two
   instructors enter them at once. A command that's refused changes nothing.
8. A correction never costs a standing sign-off a pass that it needs.
9. Isolating with an inconclusive exercise never comes ahead of isolating with one that isn't.
10. Refreshing never comes ahead of a confirmation that needn't wait, or, straight after a refresh,
    ahead of a new skill.
11. A trainee who passes the recommended exercise at least every 30 days, and is signed off when ready,
    finishes any catalog that `check` doesn't warn of.

## Other rules that a user would notice
These are the ones that neither SPEC.md nor README.md gives.

### The catalog
- `check` only warns of a skill that could never be signed off, and names its standard only if enough
  of its exercises will open otherwise. Any other mistake in the catalog, even an unknown field, stops
  every command that reads it.
- A skill's own `light` standard lets it off the catalog's, but its number still can't be above the
  skill's required successes. The catalog's standard is held to that for each skill that takes it.
- Editing the catalog doesn't rewrite a session, which keeps its skills and its traffic.
- Ids are case-sensitive, and have only letters, digits and `- _ .`, starting with a letter or digit.
  A combining mark isn't a letter, so most names in Hindi or Thai need an id in other letters.

### Marks and estimates
- A poor result counts as explained if any skill is marked `--fail`, or if the result is `prompted`
  and any skill is marked `--prompted`. The unmarked skills then get no mark at all.
- A skill's own mark stands even if it disagrees with the exercise's result, unless that has the
  session refused under rule 4. Sessions that are already saved aren't checked for it.
- A session's blame is shared by what was known on its own day, and is never shared out again, since
  that would break rule 3. A skill that falls less because another is known to be weak hasn't been
  given credit: rules 3 and 4 are about what entering a session does.
- An exercise that was run before its prerequisites were signed off counts, and is recorded with a
  note. That goes by the session's date, even if it's entered late. `correct` gives no such note.
- An estimate under 30% doesn't fade. Percentages are rounded down.

### The advice
- Between skills that tie on their estimates, the one whose exercise has the least else to go wrong is
  first, and then the one that's first in the catalog.
- Between a skill's exercises that tie on what else could go wrong, a confirmation takes the heaviest
  traffic, and any other purpose the lightest. Then it's one that has never been run, or else the one
  that was run longest ago.
- An exercise is inconclusive whichever of its skills had the shared marks, and however long ago.
  Inconclusive exercises whose latest sessions share a date go by the lowest estimate.
- A confirmation that couldn't count until another day says so. One that could never count isn't
  recommended.
- A pass that would count both as a success and toward the standard is described by the standard's
  numbers. Once a skill is signed off, the advice ignores its standard.
- The seven days are only about readiness. After a poor mark, a skill is isolated as soon as today's
  estimate is under 85%.
- A session was a refresh whatever its marks, and whether or not it was recommended. That goes by the
  sign-offs that still stand, and by the estimate on the session's day, just before the session.
- `next` and `record` name every signed-off skill that's under 60% today, in the catalog's order, on
  a line above the ready list. That includes one that's being isolated, or has no open exercise.
- When `next` has nothing to recommend, each skill that it names is followed by its standard's traffic
  if it lacks passes for that standard, even if it hasn't been tested.

### Sign-offs and corrections
- A standard's passes are counted by themselves, so one may share a day or an exercise with a required
  success. A sign-off rests on both sets as they were chosen when it was made. If it falls short of a
  later standard, only `status` says so.
- A sign-off lasts until it's withdrawn, however the estimate falls. Withdrawing one closes the
  exercises that need it.
- For rule 8, a skill that has left the catalog takes the school's successes and its standard, even a
  `light` one. What a correction does to an estimate doesn't matter.
- `correct` refuses a `--date` before 2000 or after today even if the session already has it.

### The record
- Today is the machine's local date. If a record has a session or a sign-off that's dated after it,
  `record`, `next`, `status` and `sign-off` refuse until that's taken out, the session is corrected or
  its day comes.
- A new session's number is above every one in the record, even if the file's `last_number` was set
  back by hand. A removed session's number isn't used again, unless that was done.
- A record in which two sessions have one number counts as damaged, until one is renumbered by hand.
- There are no accounts. `--by` is taken on trust, and the folder's permissions decide who may write.
