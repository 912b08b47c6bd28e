# Notes

## Open questions
- **Should `--today` be held to 2000 too?** The limit was given for `--date`, and `--today` is trusted.
  So `record ann B1 pass --today 0027-01-04` is still saved, if the record has nothing later in it.

## Rules that must always hold
1. A skill is put forward only after the required number of unprompted successes, each on a
   different exercise and a different day.
2. No exercise is recommended before all of its prerequisites are signed off.
3. A skill that a session didn't test gains nothing from it, and loses nothing.
4. Failing, being prompted or staying away never makes a trainee look better.
5. Only an instructor signs a skill off, and only when it has been put forward.
6. Marks that were accepted are never lost, even in a crash or when two instructors enter them at
   once, and a command that's refused changes nothing.
7. Refreshing never comes ahead of a confirmation that needn't wait, or, straight after a refresh,
   ahead of a new skill.
8. A session entered as prompted or failed never gives every tested skill an unprompted success.
9. A skill that's put forward can be signed off through the seventh day after its latest mark, if the
   record and the catalog haven't changed.
10. No skill is put forward or signed off without its standard's passes, on different exercises and
    days.
11. A trainee who passes the recommended exercise at least every 30 days, and is signed off when ready,
    finishes any catalog that `check` doesn't warn of.
12. Standards play no part in how a catalog without any is judged and advised on.
13. A correction never loses or alters a mark, moves the estimate of a skill that the session didn't
    test, or costs a standing sign-off a pass that it needs.
14. Isolating with an inconclusive exercise never comes ahead of isolating with one that isn't.

## Other rules that a user would notice
- No two of the successes that count share an exercise, and no two share a day. Passing A, B and C on
  Monday, and C again on Tuesday and Wednesday, makes two successes and not three.
- The required successes aren't enough by themselves. A poor latest mark or a low estimate holds a
  skill back.
- A standard's passes are counted by themselves, and may also be among the required successes. They go
  by the traffic that each session was recorded with, and the advice goes by the catalog's.
- A skill's own standard replaces the catalog's, even a `light` one, which acts as none. Its number
  still can't be above the skill's required successes. The catalog's standard is held to that for each
  skill that takes it.
- A sign-off rests on the required successes and on the standard's passes, as they were chosen when it
  was made. A standard that's added or raised later leaves it standing, and only `status` says that
  it's short of the standard.
- While a skill that isn't signed off lacks passes for its standard, the advice counts a pass that adds
  one of those. It counts another success only while more of those are missing than of the standard's.
  A pass that would count either way is described by the standard's numbers.
- When `next` has nothing to recommend, each skill that it names is followed by its standard's traffic
  if it lacks passes for that standard, even if it hasn't been tested.
- For a correction, a sign-off's passes are counted among the sessions that it rests on, up to its own
  day. Neither the successes nor the standard's passes may fall, if that leaves fewer than today's
  catalog asks for. So `correct` reads the catalog, and a skill that has left it takes the school's
  numbers. Other passes can't stand in, and what a correction does to an estimate doesn't matter.
- `correct` refuses a `--date` before 2000 or after today even if the session already has it, and gives
  no note about prerequisites.
- Only a skill that's put forward can be signed off, even for a trainee who transfers in.
- An exercise that was run before its prerequisites were signed off counts, and is recorded with a note.
- A known weakness takes more of the blame for a later mixed failure, so the other skills fall less.
  That isn't credit for them: rules 3 and 4 are about what entering a session does.
- Whoever may write to the folder is trusted. `sign-off --today` with an old date is judged on that day
  and backdated, and a sign-off that's written into the file by hand is believed.
- The model's numbers, in src/estimate.stet, stay as they are. They haven't been fitted to any trainees'
  results, and README.md has to say so.
- A session keeps the skills and the traffic that it had when it was entered. Only `correct` changes
  its traffic. Editing the catalog doesn't rewrite it, but an exercise that's given a new id counts as
  a different exercise.
- A skill's share of the blame is fixed when the session is entered, from what was known on that
  session's day. Entering, correcting or removing another session doesn't share it out again, since
  that would move skills which the other session didn't test. Nor does correcting the session itself.
- Sessions count in the order of their dates, and within a day in the order they were first entered.
- Today is the machine's local date. A session can't be dated after it. If a record already has such a
  session or sign-off, `record`, `next`, `status` and `sign-off` refuse until it's taken out, the
  session is corrected or its day comes.
- A sign-off opens exercises from its own day on. A session that's entered late has the note about
  prerequisites if it was run before that day.
- A poor result counts as explained if any skill is marked `--fail`, or if the result is `prompted`
  and any skill is marked `--prompted`. The unmarked skills then get no mark at all.
- A skill's own mark stands even if it disagrees with the exercise's result, unless that has the
  session refused under rule 8. Sessions that are already saved aren't checked for it.
- Between skills that tie on their estimates, the one whose exercise has the least else to go wrong is
  first, and then the one that's first in the catalog.
- An exercise is inconclusive whichever of its skills had the shared marks, and however long ago.
  Inconclusive exercises whose latest sessions share a date go by the lowest estimate.
- A confirmation that couldn't count until another day is recommended last, and says so. One that
  could never count isn't recommended.
- The seven days are only about readiness. After a poor mark, a skill is isolated as soon as today's
  estimate is under 85%.
- A session was a refresh if it gave any mark to a skill whose standing sign-off is dated before that
  session's day, and whose estimate on that day, just before the session, was under 60%. Whether it
  was recommended doesn't matter.
- `next` and `record` name every signed-off skill that's under 60% today, in the catalog's order, on
  a line above the ready list. That includes one that's being isolated, or has no open exercise.
- A sign-off lasts until it's withdrawn, however the estimate falls. Withdrawing one closes the
  exercises that need it, and leaves the other sign-offs alone.
- An estimate under 30% doesn't fade. Percentages are rounded down.
- Saved estimates are worked out again from the sessions whenever a record is read.
- A new session's number is above every one in the record, even if the file's `last_number` was set
  back by hand. A removed session's number isn't used again, unless that was done.
- A record in which two sessions have one number counts as damaged, until one is renumbered by hand.
- `check` only warns of a skill that could never be signed off, and names its standard only if enough
  of its exercises will open otherwise. Any other mistake in the catalog, even an unknown field, stops
  every command that reads it.
- Ids are case-sensitive, and have only letters, digits and `- _ .`, starting with a letter or digit.
  A combining mark isn't a letter, so most names in Hindi or Thai need an id in other letters.
- There are no accounts. `--by` is taken on trust, and the folder's permissions decide who may write.
