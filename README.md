# trainee

`trainee` is a command for instructors who train air traffic controllers. A simulator exercise tests
several skills at once, so a poor result rarely says which one is weak. You enter the marks after each
session, and the program keeps an estimate for each separate skill. It recommends the next exercise
with its reasons, and lists the skills that are ready for your sign-off.

## Getting started
Build it with `stet release -o out/trainee`, and put out/ on your PATH. Run it in a folder that has
the school's catalog.json, or name that folder with `--school`. It keeps a file for each trainee in
trainees/ there.

To try it, copy [example/catalog.json](example/catalog.json) to an empty folder. The examples on this
page follow on from one another there. In the first, Ann fails exercise B4, though her phraseology was good:

    $ trainee enroll ann
    Enrolled ann.
    $ trainee record ann B4 fail --pass phraseology --today 2027-01-05
    Recorded session 1: B4 on 2027-01-05, moderate traffic
      phraseology  pass           30%  ->  68%
      scanning     fail (shared)  30%  ->  23%
      vectoring    fail (shared)  30%  ->  23%

    Next: B2, Quiet overflights (light traffic), to isolate scanning
      scanning is at 23%: it may be what went wrong in B4 on 2027-01-05.
      Of the open exercises that test it, B2 has the least else to go wrong: phraseology (68%).
      An unprompted pass would be success 1 of 3.
    Or: B3, Headings to the localizer (light traffic), to isolate vectoring
    Or, on another day: B1, Radio drill (light traffic), to confirm phraseology

    Ready for sign-off: none

She passes the recommended exercise the next day, and that puts a skill forward for you to sign:

    $ trainee record ann B2 pass --today 2027-01-06 | tail -n 2
    Ready for sign-off:
      phraseology (85%): passed B4 on 2027-01-05, B2 on 2027-01-06
    $ trainee sign-off ann phraseology --by "J. Ruiz" --today 2027-01-06
    Signed off phraseology. This opens S1, S2.

`--today` is only there so that you get the same answers. Leave it out in daily use. It's trusted, and
isn't held to 2000 as `--date` is, so a slip in its year can be saved. With an old date, a sign-off is
judged on that day and backdated.

## How a skill is judged
### Successes
A success is an unprompted pass at a skill. Each skill needs the number that the catalog gives, and no
two of those may share an exercise or a day. So passing A, B and C on Monday, and C again on Tuesday and
Wednesday, makes two successes and not three. A school can also set a [standard](#standards), which asks
for passes in heavier traffic.

### Estimates
An estimate is the chance that the skill is mastered. It starts at 30%, never passes 95%, and each mark
revises it by Bayes' rule. Heavy traffic makes a pass count for more and a failure for less. A prompt
counts as half a failure. When several skills share the blame for a poor result, it falls mostly on
those that were already weak. Without practice, an estimate fades halfway back to 30% every 90 days.

**These numbers haven't been fitted to real trainees' results, or validated on them.**

### Being ready for sign-off
A skill is ready once it has its successes and any standard's passes, its latest mark is an unprompted
pass, and its estimate is at least 85%. Through the seventh day after that mark's session, this goes by
the estimate that the mark left on its own day, and after that by today's. Printed percentages are always
today's, so a skill can be ready at 82%.

The ready list gives the passes that a sign-off would rest on. It also counts the skill's prompts and
failures, shared or its own, that are dated on or after the earliest of those passes. That count is
there for whoever signs, and doesn't keep the skill off the list.

## How the next exercise is chosen
An exercise is open once all its prerequisites are signed off. For each skill that needs work, the
program picks the open exercise whose other skills are likeliest to go well. A confirmation is picked
from those that would count soonest. It recommends them in this order, and within each step the lowest
estimate goes first, unless the step says otherwise:

1. It isolates a skill that's under 85% after a poor mark.
2. It isolates such a skill whose exercise is inconclusive, beginning with the exercise whose latest
   session has the earliest date.
3. It confirms a skill that still lacks a pass, whether that's a required success or its standard's.
4. It confirms a skill that has all its passes. Here the highest estimate goes first, so that each gets
   to 85% before it fades.
5. It refreshes a skill that's signed off but under 60%, and then introduces a new skill. If the latest
   session was a refresh, introducing comes before refreshing.
6. Last comes a confirmation that has to wait for another day.

While a skill lacks passes for its standard, it's confirmed with an exercise that would add one, by the
catalog's traffic. Another success will do only while more of those are missing than of the standard's
passes.

An exercise is inconclusive if its latest two sessions, by date and then order of entry, each have a mark
that `history` shows as shared. **This won't find every weakness.** Two skills that are only tested
together can't be told apart by overall results, and an inconclusive exercise is still recommended while
there's nothing else to isolate. If you saw which skill went wrong, mark it with `--fail` or `--prompted`.

**With more than 30 days between sessions, a trainee may never reach 85%,** even with nothing but passes.
Light passes that are seven weeks apart never get there.

## Commands
| Command | What it does |
|-|-|
| `check` | Looks for mistakes in the catalog, and for skills that could never be signed off |
| `enroll TRAINEE` | Starts a record |
| `record TRAINEE EXERCISE RESULT` | Enters a session. The result is `pass` (unprompted), `prompted` or `fail` |
| `next TRAINEE` | Recommends an exercise, and lists the skills that are due for a refresh or ready for sign-off |
| `status TRAINEE` | Shows each skill's estimate and successes |
| `sign-off TRAINEE SKILL --by NAME` | Signs off a skill that's ready. `withdraw TRAINEE SKILL` takes that back |
| `history TRAINEE` | Lists the sessions. `remove TRAINEE SESSION` takes out one that was a mistake |
| `correct TRAINEE SESSION` | Gives a session a new `--date`, a new `--traffic`, or both |

A command exits with 1 if it refuses a request, 2 for a bad command line or file, and 3 if the work was
done but the report couldn't be printed.

### Entering a session
Give a skill its own mark with `--pass`, `--prompted` or `--fail`, or say that it never came up with
`--untested`. The exercise's other skills take its result. They share the blame for a poor one, unless a
skill's own mark already explains it. A poor result is refused if every tested skill is marked `--pass`.

`record` also takes `--date`, `--traffic`, `--by`, and `--again` for a second run of an exercise on one
day. A `--date` has to be from 2000-01-01 to today.

Enter late sessions oldest first. A session's blame is shared out when it's entered, from the sessions
that are already there, so another order can give other estimates.

### Correcting a session
If you forgot `--date` or `--traffic`, mend the session by its number:

    $ trainee correct ann 1 --date 2027-01-04 --traffic heavy --today 2027-01-06
    Corrected session 1: B4 on 2027-01-04, heavy traffic

It keeps its number, exercise, instructor, marks and shares of the blame, and its place within a day
goes by when it was first entered. As in `record`, the new date can't be before 2000 or after today, and
a move to a day that already has that exercise needs `--again`. A correction is also refused if a sign-off
would lose a pass that it needs, as when the pass would share a day with another, come after the
sign-off, or be too light for the standard. Withdraw the sign-off first. A record that already has a
date before 2000 still opens, and can be corrected.

## The catalog
The catalog lists the school's `skills` and `exercises`. It gives the `successes` that a skill needs,
which a skill may override. Each exercise has its `traffic` (`light`, `moderate` or `heavy`), the
`skills` that it tests, and any `prerequisites`, which are skills.

### Standards
A standard has a skill seen under load before it's put forward. Give one to a skill, or at the catalog's
top for the skills without their own. To try it, put this in place of scanning's entry in your copy:

    {"id": "scanning", "title": "Scanning", "standard": {"traffic": "moderate", "successes": 1}}

The skill then also needs that many unprompted passes in that traffic or heavier, no two sharing an
exercise or a day. They go by the traffic that was recorded, and may also be among its required
successes. Both fields are needed, and the number is from 1 to the skill's required successes. A
standard of `light` acts as none.

The ready list gives both sets of passes, and a sign-off rests on both. Here Ann needs a prompt along
the way, so the list counts that too:

    $ trainee record ann S1 prompted --today 2027-01-07 > /dev/null
    $ trainee record ann S1 pass --today 2027-01-08 > /dev/null
    $ trainee record ann B4 pass --today 2027-01-09 | tail -n 3
    Ready for sign-off:
      scanning (94%): passed B2 on 2027-01-06, S1 on 2027-01-08, B4 on 2027-01-09; in moderate or heavy traffic, S1 on 2027-01-08
        Poor marks since 2027-01-06: 1, the latest on 2027-01-07

`check` warns if too few exercises in that traffic will ever open. If you add or raise a standard
mid-course, sign-offs stand, and `status` marks those that are `short of the standard`.

## What's proved
These rules are proved for the functions that make the decisions, and for any record that has been read.
- **Being put forward.** A skill is ready exactly when all of these hold:
  - It isn't signed off, and its latest mark is an unprompted pass.
  - It has its required number of unprompted passes, no two sharing an exercise or a day.
  - If it has a standard, it has the standard's number of such passes, recorded in that traffic or heavier.
  - Its estimate is at least 85%. For seven days after its latest mark, this goes by the estimate on
    that mark's day. So it stays ready through the seventh day, if the record and the catalog don't change.
- **Prerequisites.** Every exercise that's recommended is in the catalog, and all its prerequisites
  were signed off on or before that day.
- **Isolating.** Isolating with an inconclusive exercise is never recommended ahead of isolating with
  one that isn't.
- **Refreshing.** No refresh is recommended ahead of a confirmation, unless that confirmation is marked
  for another day. Refreshes come before new skills, but after them if the latest session was a refresh.
  A session counts as one if it marked a skill that was signed off on an earlier day and was under 60%.
- **Estimates.** A skill's estimate is what its own marks give, by date and then in the order they were
  entered, with a night's fading between days. That holds after every change and every read, whatever
  estimates the file had. Entering, correcting or removing a session doesn't move a skill that it
  didn't test.
- **Setbacks.** Entering a session, however late, can only raise a skill's estimate or make it ready by
  giving that skill an unprompted pass. Such a pass never lowers the estimate. Staying away never raises
  an estimate, or makes a skill ready.
- **Marks.** A session that's entered has the mark that the instructor gave each skill, and none for a
  skill that it didn't test. Its overall result is only kept as the marks of the skills that take it, but
  a prompted or failed session always has a prompt or a failure for some skill. Each session gets a new
  number, and no two share one. Only removing takes a session out, and it takes just the one asked for.
  Only correcting alters a session, and nothing changes the order in which they were entered.
- **Corrections.** A correction sets the date and the traffic that were given, on the session that was
  asked for. Its marks and shares of the blame, the other sessions and the sign-offs stay as they were.
  It fails, and changes nothing, exactly when there's no such session or a sign-off would lose a pass
  that it needs. That means being left with fewer successes, or fewer passes for the standard, than it
  had and than today's catalog asks for. Only the sessions that the sign-off rests on count, up to its day.
- **Sign-offs.** Signing off succeeds exactly when the skill is ready, and stores the instructor, the
  day and the sessions that earned it, including its standard's passes. Those can't be removed while it
  stands. Nothing else makes a sign-off, and only withdrawing that skill's takes one away.

It's also proved that `record`, `remove`, `correct`, `sign-off` and `withdraw` never make one another's
changes, and that `check`, `next`, `status` and `history` write nothing. The compiler checks that files
are only written by enrolling a trainee or saving a changed record.

### Where the proofs stop
- The proofs show that a skill was ready when it was signed off, by the record as it was then. The sign-off
  stands even if a correction, a removal or a late entry shows that its estimate was under 85% that day,
  or that its latest mark was poor.
- They tell exercises apart by their ids, so one that's renamed in the catalog can count twice.
- They take a skill's share of the blame as it was stored. It comes from the other skills' estimates
  when the session was entered, so a skill that's known to be weak spares the others in later failures.
- They use the program's own arithmetic for one mark. They show that it moves an estimate the right
  way, and not that it moves it by the right amount.
- They believe the sessions and sign-offs in the file, so a mark or a sign-off that's written there by
  hand isn't questioned, unless it repeats a session's number.
- They say nothing of a call that panics, as asking for an estimate before the skill's latest session
  would. The commands refuse such a day first, which is only tested.

## What's only tested
- The estimates' values and the sharing of blame are compared with a plain model in src/model.tests,
  which shares no code with them. So is every skill's standing, as sessions are entered, corrected and
  removed.
- Tests check which exercises are recommended and for what purpose, which must wait for another day, the
  rest of their order, and that there's a recommendation whenever one would help. The orders of isolating
  and of confirming, and what a pass would add to a standard, are compared with the plain model.
- Simulations show that trainees finish, and that `check` warns of the right skills. Trainees who pass
  the recommended exercise at least every 30 days, and are signed off when ready, get just the skills that
  `check` doesn't warn of, in generated catalogs of up to eight skills. They also finish the example, and
  catalogs of up to 12 skills that are tested one at a time. Daily trainees finish catalogs of up to 60
  skills that are all to be confirmed at once, with standards and without.
- Simulations also show that a hidden weakness is found in the example catalog. A trainee who does poorly
  in every exercise of one skill, from any point of the course, is sent to isolate it within six poor
  sessions, unless the course ends first.
- Tests check that the commands refuse a `--date` before 2000 or after today, a repeated exercise without
  `--again`, and enrolling a trainee twice.
- Tests cover reading the command line and the catalog, passing them to the proved functions, turning a
  record into JSON and back, finding today's date, and all that's printed. The ready list's poor marks are
  compared with the plain model.
- Tests on a simulated machine check that a change is saved whole or not at all through a crash, a power
  cut or a disk failure, that a refused command saves nothing, and that commands which run at once lose
  nothing.

[NOTES.md](NOTES.md) has the rules that must always hold, and the finer points that this page leaves out.
