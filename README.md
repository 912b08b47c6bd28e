# trainee

Builds a picture of a trainee controller's separate skills from mixed simulator exercises. After each
session it updates the estimates, recommends the next exercise with its reasons, and lists the skills
that are ready for an instructor's sign-off.

## Running it
Build it with `stet release -o out/trainee`, and put out/ on your PATH. Run it in a folder that has
the school's catalog.json, or name that folder with `--school`. It keeps a file for each trainee in
trainees/ there. To try it, copy [example/catalog.json](example/catalog.json) to an empty folder:

    $ trainee enroll ann
    Enrolled ann.
    $ trainee record ann B4 fail --pass phraseology --today 2027-01-05
    Recorded session 1: B4 on 2027-01-05, moderate traffic
      phraseology  pass           30%  ->  68%
      scanning     fail (shared)  30%  ->  23%
      vectoring    fail (shared)  30%  ->  23%

    Next: B2, Quiet overflights (light traffic), to isolate scanning
      scanning is at 23%: it may be what went wrong in B4 on 2027-01-05.
      Of the open exercises that test it, B2 has the least else to go wrong: phraseology (68%).
      An unprompted pass would be success 1 of 3.
    Or: B3, Headings to the localizer (light traffic), to isolate vectoring
    Or, on another day: B1, Radio drill (light traffic), to confirm phraseology

    Ready for sign-off: none
    $ trainee record ann B2 pass --today 2027-01-06 | tail -n 2
    Ready for sign-off:
      phraseology (85%): passed B4 on 2027-01-05, B2 on 2027-01-06
    $ trainee sign-off ann phraseology --by "J. Ruiz" --today 2027-01-06
    Signed off phraseology. This opens S1, S2.

`--today` is only there so that you get the same answers. Leave it out in daily use. It's trusted, and
isn't held to 2000 as `--date` is, so a slip in its year can be saved. With an old date, a sign-off is
judged on that day and backdated.

| Command | What it does |
|-|-|
| `check` | Looks for mistakes in the catalog, and for skills that could never be signed off |
| `enroll TRAINEE` | Starts a record |
| `record TRAINEE EXERCISE RESULT` | Enters a session. The result is `pass` (unprompted), `prompted` or `fail` |
| `next TRAINEE` | Recommends an exercise, and lists the skills that are due for a refresh or ready for sign-off |
| `status TRAINEE` | Shows each skill's estimate and successes |
| `sign-off TRAINEE SKILL --by NAME` | Signs off a skill that's ready. `withdraw TRAINEE SKILL` takes that back |
| `history TRAINEE` | Lists the sessions. `remove TRAINEE SESSION` takes out one that was a mistake |
| `correct TRAINEE SESSION` | Gives a session a new `--date`, a new `--traffic`, or both |

**Marks.** Give a skill its own mark with `--pass`, `--prompted` or `--fail`, or say that it never
came up with `--untested`. The exercise's other skills take its result. They share the blame for a
poor one, unless a skill's own mark already explains it. A poor result is refused if every tested
skill is marked `--pass`. `record` also takes `--date`, `--traffic`, `--by`, and `--again` for a second
run of an exercise on one day. A `--date` has to be from 2000-01-01 to today.

Enter late sessions oldest first. A session's blame is shared out when it's entered, from the sessions
that are already there, so another order can give other estimates.

**Corrections.** If you forgot `--date` or `--traffic`, mend the session by its number:

    $ trainee correct ann 1 --date 2027-01-04 --traffic heavy --today 2027-01-06
    Corrected session 1: B4 on 2027-01-04, heavy traffic

It keeps its number, exercise, instructor, marks and shares of the blame, and its place within a day
goes by when it was first entered. As in `record`, the new date can't be before 2000 or after today, and
a move to a day that already has that exercise needs `--again`. A correction is also refused if a sign-off
would lose a pass that it needs, as when the pass would share a day with another, come after the
sign-off, or be too light for the standard. Withdraw the sign-off first. A record that already has a
date before 2000 still opens, and can be corrected.

**The catalog** gives the `successes` that a skill needs, which a skill may override. Each exercise
has its `traffic` (`light`, `moderate` or `heavy`), the `skills` that it tests, and any
`prerequisites`, which are skills.

**A standard** has a skill seen under load before it's put forward. Give one to a skill, or at the
catalog's top for the skills without their own:

    {"id": "scanning", "title": "Scanning", "standard": {"traffic": "heavy", "successes": 1}}

The skill then also needs that many unprompted passes in that traffic or heavier, no two sharing an
exercise or a day. They go by the traffic that was recorded, and may also be among its required
successes. Both fields are needed, and the number is from 1 to the skill's required successes. A
standard of `light` acts as none. The ready list gives both sets of passes, and a sign-off rests on both:

    scanning (95%): passed R2 on 2027-01-04, S2 on 2027-01-05; in heavy traffic, S1 on 2027-01-08

`check` warns if too few exercises in that traffic will ever open. If you add or raise a standard
mid-course, sign-offs stand, and `status` marks those that are `short of the standard`.

**The ready list** also counts a skill's prompts and failures, shared or its own, that are dated on or
after the earliest pass on its line. They're there for whoever signs, and don't keep it off the list:

    phraseology (89%): passed B1 on 2027-01-04, B2 on 2027-01-05
      Poor marks since 2027-01-04: 30, the latest on 2027-02-04

It exits with 1 if it refuses a request, 2 for a bad command line or file, and 3 if the work was done
but the report couldn't be printed.

## How it decides
- An estimate is the chance that the skill is mastered. It starts at 30%, never passes 95%, and each
  mark revises it by Bayes' rule. Heavy traffic makes a pass count for more and a failure for less.
  A prompt counts as half a failure. Shared blame falls mostly on the skills that were already weak.
- Without practice, an estimate fades halfway back to 30% every 90 days.
- A skill is ready once it has its successes and any standard's passes, its latest mark is an
  unprompted pass, and its estimate is at least 85%. Through the seventh day after that mark's session,
  this goes by the estimate that the mark left on its own day, and after that by today's. Printed
  percentages are always today's, so a skill can be ready at 82%.
- It recommends, in this order: isolating a skill that's under 85% after a poor mark, confirming
  progress, refreshing a skill that's signed off but under 60%, introducing a new skill, and a
  confirmation that has to wait for another day. If the latest session was a refresh, introducing
  comes before refreshing. The lowest estimate goes first, except as below. For each skill, it picks the
  open exercise whose other skills are likeliest to go well.
- An exercise is inconclusive if its latest two sessions, by date and then order of entry, each have a
  mark that `history` shows as shared. Among the skills to isolate, those whose exercise is inconclusive
  go last, beginning with the exercise whose latest session has the earliest date. **This won't find
  every weakness.** Two skills that are only tested together can't be told apart by overall results, and
  an inconclusive exercise is still recommended while there's nothing else to isolate. If you saw which
  skill went wrong, mark it with `--fail` or `--prompted`.
- While a skill lacks passes for its standard, it's confirmed with an exercise that would add one, by
  the catalog's traffic. Another success will do only while more of those are missing than of the
  standard's passes.
- Among the confirmations that needn't wait, the skills that still lack a pass come first, whether it's
  a required success or their standard's, with the lowest estimate first. Then come those that have all
  their passes, with the highest first, so that each gets to 85% before it fades.

## What's proved, and what's tested
Proved, for the functions that make these decisions and for any record that has been read:
- **Being put forward.** A skill is ready exactly when all of these hold:
  - It isn't signed off, and its latest mark is an unprompted pass.
  - It has its required number of unprompted passes, no two sharing an exercise or a day.
  - If it has a standard, it has the standard's number of such passes, recorded in that traffic or heavier.
  - Its estimate is at least 85%. For seven days after its latest mark, this goes by the estimate on
    that mark's day. So it stays ready through the seventh day, if the record and the catalog don't change.
- **Prerequisites.** Every exercise that's recommended is in the catalog, and all its prerequisites
  were signed off on or before that day.
- **Isolating.** Isolating with an inconclusive exercise is never recommended ahead of isolating with
  one that isn't.
- **Refreshing.** No refresh is recommended ahead of a confirmation, unless that confirmation is marked
  for another day. Refreshes come before new skills, but after them if the latest session was a refresh.
  A session counts as one if it marked a skill that was signed off on an earlier day and was under 60%.
- **Estimates.** A skill's estimate is what its own marks give, by date and then in the order they were
  entered, with a night's fading between days. That holds after every change and every read, whatever
  estimates the file had. Entering, correcting or removing a session doesn't move a skill that it
  didn't test.
- **Setbacks.** Entering a session, however late, can only raise a skill's estimate or make it ready by
  giving that skill an unprompted pass. Such a pass never lowers the estimate. Staying away never raises
  an estimate, or makes a skill ready.
- **Marks.** A session that's entered has the mark that the instructor gave each skill, and none for a
  skill that it didn't test. Its overall result is only kept as the marks of the skills that take it, but
  a prompted or failed session always has a prompt or a failure for some skill. Each session gets a new
  number, and no two share one. Only removing takes a session out, and it takes just the one asked for.
  Only correcting alters a session, and nothing changes the order in which they were entered.
- **Corrections.** A correction sets the date and the traffic that were given, on the session that was
  asked for. Its marks and shares of the blame, the other sessions and the sign-offs stay as they were.
  It fails, and changes nothing, exactly when there's no such session or a sign-off would lose a pass
  that it needs. That means being left with fewer successes, or fewer passes for the standard, than it
  had and than today's catalog asks for. Only the sessions that the sign-off rests on count, up to its day.
- **Sign-offs.** Signing off succeeds exactly when the skill is ready, and stores the instructor, the
  day and the sessions that earned it, including its standard's passes. Those can't be removed while it
  stands. Nothing else makes a sign-off, and only withdrawing that skill's takes one away.

It's also proved that `record`, `remove`, `correct`, `sign-off` and `withdraw` never make one another's
changes, and that `check`, `next`, `status` and `history` write nothing. The compiler checks that files
are only written by enrolling a trainee or saving a changed record.

Where the proofs stop:
- They show that a skill was ready when it was signed off, by the record as it was then. The sign-off
  stands even if a correction, a removal or a late entry shows that its estimate was under 85% that day,
  or that its latest mark was poor.
- They tell exercises apart by their ids, so one that's renamed in the catalog can count twice.
- They take a skill's share of the blame as it was stored. It comes from the other skills' estimates
  when the session was entered, so a skill that's known to be weak spares the others in later failures.
- They use the program's own arithmetic for one mark. They show that it moves an estimate the right
  way, and not that it moves it by the right amount.
- They believe the sessions and sign-offs in the file, so a mark or a sign-off that's written there by
  hand isn't questioned, unless it repeats a session's number.
- They say nothing of a call that panics, as asking for an estimate before the skill's latest session
  would. The commands refuse such a day first, which is only tested.

Only tested:
- The estimates' values and the sharing of blame. They're compared, along with every skill's standing,
  with a plain model in src/model.tests that shares no code with them, as sessions are entered,
  corrected and removed.
- The choice of the recommendations and their purposes, which must wait for another day, the rest of
  their order, and that there is one whenever it would help. The orders of isolating and of
  confirming, and what a pass would add to a standard, are compared with the plain model.
- That trainees finish, and `check`'s warnings. Simulated trainees who pass the recommended exercise at
  least every 30 days, and are signed off when ready, get just the skills that `check` doesn't warn of, in
  generated catalogs of up to eight skills. They also finish the example, and catalogs of up to 12 skills
  that are tested one at a time. Daily ones finish catalogs of up to 60 skills that are all to be confirmed
  at once, with standards and without. **With more than 30 days between sessions, a trainee may never
  reach 85%,** even with nothing but passes. Light passes that are seven weeks apart never get there.
- That a hidden weakness is found in the example catalog. A simulated trainee who does poorly in every
  exercise of one skill, from any point of the course, is sent to isolate it within six poor sessions,
  unless the course ends first.
- That a `--date` before 2000 or after today, a repeated exercise without `--again`, and enrolling a
  trainee twice are refused.
- Reading the command line and the catalog, passing them to the functions above, turning a record into
  JSON and back, today's date, and all that's printed. The ready list's poor marks are compared with the
  plain model.
- That a change is saved whole or not at all through a crash, a power cut or a disk failure, that a
  refused command saves nothing, and that commands which run at once lose nothing.

The model's numbers haven't been validated on real trainees. [NOTES.md](NOTES.md) has the rules
that must always hold, and the finer points.
