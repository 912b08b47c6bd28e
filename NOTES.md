# Notes

## Open questions
- **What does "on different exercises and days" mean?** We take the strict reading: no two of the
  successes that count share an exercise, and no two share a day. Passing A, B and C on Monday, and
  C again on Tuesday and Wednesday, makes two successes and not three.
- **Are the required successes enough by themselves?** The brief only says that they're needed. We
  also hold a skill back if its latest mark is poor or its estimate is under 85%, so that old
  successes don't put forward a skill that has since been failed or has faded.
- **May an instructor sign off a skill that hasn't been put forward,** say for a trainee who
  transfers in? We refuse it.
- **Does an exercise count if it was run before its prerequisites were signed off?** It's never
  recommended, but it did happen, so we record it with a note, and it counts.
- **Are the model's numbers right for this school?** The brief gives none. Those in
  src/estimate.stet are our judgment, and haven't been fitted to any trainees' results.

## Rules that must always hold
1. A skill is put forward only after the required number of unprompted successes, each on a
   different exercise and a different day.
2. No exercise is recommended before all of its prerequisites are signed off.
3. A skill that a session didn't test gains nothing from it, and loses nothing.
4. Failing, being prompted or staying away never makes a trainee look better.
5. Only an instructor signs a skill off, and only when it has been put forward.
6. Marks that were accepted are never lost, even in a crash or when two instructors enter them at
   once, and a command that's refused changes nothing.
