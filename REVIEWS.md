# Reviews

## 2027-01-09, at ccda507
One bug, and five things for the owner to decide. All were seen in the built program.

### Bug: a trainee who passes everything, but not daily, can be kept from every sign-off
Take this catalog, which `check` doesn't warn of. It has `"successes": 2`, seven skills k1 to k7, a
light exercise for each skill alone (D1 to D7), and a light exercise M that tests all seven. Enroll a
trainee. Each Monday from 2027-01-04, run `next`, record a `pass` of the exercise that it names (with
`--today`), and sign off whatever is ready.

- **What it did.** It recommended D1, M, D2 to D7, and then D1 to D7 in turn for good. After 156 passes
  in three years, with no poor mark, no skill had been put forward. Each has `2 of 2` and `needs an
  estimate of 85%`, and each pass leaves it at 84%. Nothing warns that this will never end.
- **The right answer.** The trainee finishes. A session a week is enough: passing D1 two weeks running,
  against the advice, made k1 ready at 92%. With six skills, the same trainee finishes in 23 sessions.
- **Other timetables.** The same catalog also gets no sign-off with 2 skills and a session every 30
  days, 4 skills and one every fortnight, 18 skills and one every third day (200 sessions each), or 35
  skills and one every day from Monday to Friday (780 sessions).
- **Why it's a bug.** SPEC.md has the advice confirm progress, and here the advice is what prevents it.
  The owner has had two such stalls mended. Rule 11 only promises that daily trainees finish, and the
  owner accepted that one who trains too seldom may never reach 85%, "as README.md says". But README.md
  said that of one who trains "far less often" than every 30 days, and these trainees train at least
  that often. README.md now warns of it.

### For the owner to decide
NOTES.md or a ticket allows each of these, but they could hurt a user. All but the last use
example/catalog.json.

1. **A correction is refused though the skill has passes to spare, and the way round can cost the
   sign-off.** Pass B1, B2 and B3 on January 4, 5 and 6, and sign off phraseology on the 6th. On February
   1, pass S1. `correct ann 2 --date 2027-01-04` says "withdraw it first", though B1 and B3 would still
   be the two successes. After withdrawing and correcting, `sign-off` refuses, since the estimate has
   faded, and so does backdating it. S1 and S2 are closed again. In random records, 91 of 125 such
   refusals had other passes that could have stood in. This bears on the open question in NOTES.md.
2. **A correction can show that a skill wasn't ready when it was signed off, and nothing says so.** Pass
   B4 on January 4 and B1 on the 5th, and sign off phraseology. `correct ann 1 --traffic light` leaves
   it signed off at 77% that same day. Moving an earlier failure to the sign-off's day left another at
   58%. Moving S1 to before its prerequisite's sign-off doesn't get the note that `record` would give.
3. **A failed exercise can leave no failure on the record.** `record ann B2 fail --prompted phraseology
   --prompted scanning` is saved, and shown by `history`, as two prompts.
4. **Renaming an exercise lets it count twice.** Pass B4, rename it B4a in the catalog, and pass it the
   next day. Phraseology is put forward on that one exercise.
5. **The advice can say that a pass adds no success when it would.** Take a skill at `1 of 2` whose
   standard needs a heavy exercise that isn't open yet. `next` says "No open exercise would add a
   success", though an open light one would make it `2 of 2`. It doesn't mention the standard, or the
   sign-off that would open the heavy exercise.

### What else was tried, and held
- 28,000 random commands in 400 catalogs, with standards, late entries, corrections, removals and
  withdrawals, against a model written apart from the program. It compared estimates, successes,
  readiness, refusals, prerequisites and what a pass would add. No refused command changed the file.
- Daily trainees who always pass: 160 random catalogs of up to 110 skills, following either `next` or
  the advice that `record` prints, and 14 crowded ones of 47 to 230 skills in each traffic. All got just
  the skills that `check` doesn't warn of. Weekly trainees finished 112 random catalogs of 12 skills.
- A record cut short at 406 places, doubled, with a repeated field, or replaced by the catalog. Each is
  refused with exit 2. A linked school works. A record that's itself a link can't be changed, and is
  refused with exit 2.
- 90 corrections and entries at once. None was lost, and of 30 moves of one exercise to the same day,
  just one went through.
- Odd ids, names, dates, options and time zones, a catalog saved on Windows, and output to a full disk.
  All of test/large.sh, with 20,000 sessions, takes under 3 s.
