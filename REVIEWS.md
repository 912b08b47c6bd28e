# Reviews
Both bugs below have been mended, and so has point 5. For point 8, the ready list now counts the poor
marks. The owner has settled that points 1 to 4, 6 and 7 stay as they are.

## 2027-01-09, at ccda507
One bug, and five things for the owner to decide. All were seen in the built program.

### Bug: a trainee who passes everything, but not daily, can be kept from every sign-off
Take this catalog, which `check` doesn't warn of. It has `"successes": 2`, seven skills k1 to k7, a
light exercise for each skill alone (D1 to D7), and a light exercise M that tests all seven. Enroll a
trainee. Each Monday from 2027-01-04, run `next`, record a `pass` of the exercise that it names (with
`--today`), and sign off whatever is ready.

- **What it did.** It recommended D1, M, D2 to D7, and then D1 to D7 in turn for good. After 156 passes
  in three years, with no poor mark, no skill had been put forward. Each has `2 of 2` and `needs an
  estimate of 85%`, and each pass leaves it at 84%. Nothing warns that this will never end.
- **The right answer.** The trainee finishes. A session a week is enough: passing D1 two weeks running,
  against the advice, made k1 ready at 92%. With six skills, the same trainee finishes in 23 sessions.
- **Other timetables.** The same catalog also gets no sign-off with 2 skills and a session every 30
  days, 4 skills and one every fortnight, 18 skills and one every third day (200 sessions each), or 35
  skills and one every day from Monday to Friday (780 sessions).
- **Why it's a bug.** SPEC.md has the advice confirm progress, and here the advice is what prevents it.
  The owner has had two such stalls mended. Rule 11 only promises that daily trainees finish, and the
  owner accepted that one who trains too seldom may never reach 85%, "as README.md says". But README.md
  said that of one who trains "far less often" than every 30 days, and these trainees train at least
  that often. README.md now warns of it.

### For the owner to decide
NOTES.md or a ticket allows each of these, but they could hurt a user. All but the last use
example/catalog.json.

1. **A correction is refused though the skill has passes to spare, and the way round can cost the
   sign-off.** Pass B1, B2 and B3 on January 4, 5 and 6, and sign off phraseology on the 6th. On February
   1, pass S1. `correct ann 2 --date 2027-01-04` says "withdraw it first", though B1 and B3 would still
   be the two successes. After withdrawing and correcting, `sign-off` refuses, since the estimate has
   faded, and so does backdating it. S1 and S2 are closed again. In random records, 91 of 125 such
   refusals had other passes that could have stood in. This bears on the open question in NOTES.md.
2. **A correction can show that a skill wasn't ready when it was signed off, and nothing says so.** Pass
   B4 on January 4 and B1 on the 5th, and sign off phraseology. `correct ann 1 --traffic light` leaves
   it signed off at 77% that same day. Moving an earlier failure to the sign-off's day left another at
   58%. Moving S1 to before its prerequisite's sign-off doesn't get the note that `record` would give.
3. **A failed exercise can leave no failure on the record.** `record ann B2 fail --prompted phraseology
   --prompted scanning` is saved, and shown by `history`, as two prompts.
4. **Renaming an exercise lets it count twice.** Pass B4, rename it B4a in the catalog, and pass it the
   next day. Phraseology is put forward on that one exercise.
5. **The advice can say that a pass adds no success when it would.** Take a skill at `1 of 2` whose
   standard needs a heavy exercise that isn't open yet. `next` says "No open exercise would add a
   success", though an open light one would make it `2 of 2`. It doesn't mention the standard, or the
   sign-off that would open the heavy exercise.

### What else was tried, and held
- 28,000 random commands in 400 catalogs, with standards, late entries, corrections, removals and
  withdrawals, against a model written apart from the program. It compared estimates, successes,
  readiness, refusals, prerequisites and what a pass would add. No refused command changed the file.
- Daily trainees who always pass: 160 random catalogs of up to 110 skills, following either `next` or
  the advice that `record` prints, and 14 crowded ones of 47 to 230 skills in each traffic. All got just
  the skills that `check` doesn't warn of. Weekly trainees finished 112 random catalogs of 12 skills.
- A record cut short at 406 places, doubled, with a repeated field, or replaced by the catalog. Each is
  refused with exit 2. A linked school works. A record that's itself a link can't be changed, and is
  refused with exit 2.
- 90 corrections and entries at once. None was lost, and of 30 moves of one exercise to the same day,
  just one went through.
- Odd ids, names, dates, options and time zones, a catalog saved on Windows, and output to a full disk.
  All of test/large.sh, with 20,000 sessions, takes under 3 s.

## 2027-01-09, at d1b22ef
The review above followed trainees who pass, so this one followed trainees who don't. One more bug, and
three more things for the owner to decide. All were seen in the built program, with example/catalog.json.
The code hasn't changed, so the bug above is still open.

### Bug: the advice repeats one mixed exercise for weeks, and doesn't isolate the weak skill
Take a trainee who is weak only at phraseology, but passes B1 on 2027-01-04. Each day after that, run
`next` and record a plain `fail` of the exercise that it names (with `--today`, and no skill's own mark).

- **What it did.** It recommended B2, which tests phraseology and scanning, 42 days running. From the
  second day, that was "to isolate scanning". After the tenth failure it still said "B2 has the least
  else to go wrong: phraseology (3%)". Scanning, which has nothing wrong with it, is at 0% by then. B1
  is open throughout and tests phraseology alone, but is only an `Or:` until February 16. With `prompted`
  in place of `fail`, it's B2 for 85 days.
- **The right answer.** B1 is next within a few sessions. Failing B2 again can't tell the two skills
  apart, and one run of B1 would.
- **Later in the course.** Pass the first nine recommendations, a day apart from January 4 (B1, B2, B4,
  B3, S2, S1, C1, C2, C3), signing off whatever is ready. Then fail whatever tests vectoring. It
  recommends A1 100 days running, all but the first "to isolate sequencing", even with vectoring at 0%.
  B3 would test vectoring without sequencing.
- **It doesn't take a trainee who always fails.** From those same nine passes, 200 simulated trainees
  who were weak only at vectoring passed and failed at the rates in src/estimate.stet. For 137 of them,
  100 more sessions went by without the course ending or "to isolate vectoring" ever being next.
- **Why it's a bug.** SPEC.md's point is that a poor result rarely says which skill is weak, so the next
  exercise is chosen to isolate the weakness. README.md says that in this catalog a hidden weakness is
  found, and here one lucky pass undoes that. It also says that the lowest estimate goes first, and the
  owner accepted that a known weakness takes more of the blame. But neither is a reason to want 42 or
  100 failures of one exercise, aimed at the wrong skill. An instructor who can see the cause and marks
  it (`--fail phraseology`) gets B1 the next day.

### For the owner to decide
NOTES.md allows each of these, but each puts a skill forward, and lets it be signed off, on doubtful grounds.

6. **The same sessions give a different answer if they're typed in another order.** Take a pass of B4 on
   January 4, a pass of B1 on the 5th, a failure of B2 on the 6th and a pass of B1 on the 7th. Entered
   oldest first, phraseology is at 84% and isn't ready. Entered newest first with `--date`, as from a
   pile of sheets, it's at 89% and is ready, and scanning is at 55% in place of 36%. Nothing warns of it.
7. **A removed mistake still counts.** Enter those four oldest first, but after B4 also enter someone
   else's `B2 fail --fail scanning` on the 4th. Remove it after the failure on the 6th. Phraseology ends
   at 90% and is ready, where it would have been 84%. `remove` doesn't say that a later session's blame
   was shared by the mistake.
8. **One day's reruns of a drill wipe out a month of failures.** Pass B1 on January 4 and B2 on the 5th,
   and fail B1 on each of the next 30 days. On February 5, pass B1 five times with `--again`. Phraseology
   goes from 0% to 89%, and is ready. The ready list gives only January's two passes, though every pass
   since the failures was on one exercise and one day.

### What else was tried, and held
- 600 random catalogs, each starting from a record of failures, prompts, long gaps, other traffic and
  withdrawals, and with standards changed mid-course. A trainee who then passed the advice once or three
  times a day got every skill that `check` doesn't warn of. Each promised "success N of M" came true
  (the lines for a standard's passes weren't compared).
- Each of the example's six skills as the hidden weakness, starting at each point of the course. Apart
  from phraseology after 1 to 3 passes and vectoring after 8 to 10, which are the bug, the weak skill
  was isolated within eight sessions, unless the course had no exercise of it left.
- 600 entries that were sent a kill signal at a random moment, and a save past the file size limit. No
  record was damaged, no accepted session was lost, and no stray file remained. A save keeps the
  record's permissions under another umask.
- A catalog with a repeated, null or misspelled `prerequisites` is refused. Renaming a skill keeps its
  marks and sign-off under the old id, though `status` just shows the new one as not tested.
- Options without their values, abbreviated or with too many, ids at the limit of a file's name,
  and trainees called `help` and `check`.
- `next` with one skill in all of 300 to 2,000 exercises, one short of 20 to 100 successes, on 2,000
  sessions. Each took under 0.3 s.
