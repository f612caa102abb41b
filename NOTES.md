# Notes

## Open questions
1. Should every route refuse a query parameter that it doesn't take? That was asked only of the four that take a safety. So `GET /jobs/1?safety=90` still shows the job at its own safety, and `GET /jobs?closd=true` lists the running jobs.

## Rules that must always hold
1. Counts convert exactly through cutting and gathering: no machine is credited with more than reached it.
2. The scarcest section limits the number of books.
3. Sheet requirements always round up: every estimate fills the order if every machine spoils its safe loss. It gives the fewest sheets that do so and keep rules 4 and 13.
4. With the same runs, neither a higher safety nor a larger order ever gets a smaller estimate for any section.
5. A running job is warned exactly when it no longer has enough by the ordinary losses. The warning names each section to reprint, and the fewest sheets that make it enough.
6. A pallet is never lost or counted twice, even if operators report at once, or one account retries within a day under the same `Idempotency-Key`. A key belongs to one account, so another account's retry is a new pallet.
7. More than half of the fitted runs spoiled no more than the two ordinary losses together allow. Unless more than half spoiled nothing, each loss is also limited by all that they spoiled. At least half of them spoiled as many pieces as the setup loss. At least half spoiled as large a percentage of their good pieces, rounded up to four places, as the running loss. So where three or more such runs are fitted, no one run takes either loss past what another bears out. Nothing keeps the split between the two: one run that's learned from can move the whole setup into the running loss, so that small orders run short, or the whole running loss into the setup, so that large ones do.
8. Every loss, margin, estimate, reprint and top-up uses the fit that the other runs give without the wreck, however bad it was. With no wreck, all of the latest 30 runs are fitted. README.md says what a wreck is.
9. A correction never ends or reopens a run unless it says so.
10. No request gives a paper or a machine a new name that another of its kind has, even if several arrive at once. README.md says when two names are the same.
11. Issuing a top-up clears it, and that section's shortage.
12. Changing a job's safety never changes its status or shortages.
13. At a safety above 0, every section of an estimate for 250 or fewer has at least 10 spare sheets.
14. A loss that starts above nothing falls to nothing only if its fitted runs made at least 1,000 good pieces and spoiled none.
15. Nobody but account 1 is ever handed another account's token.
16. A token that has been replaced never gets a new one, even by a request that was already under way. That request gets 401.

## Other rules
- A `safety` that's null or empty isn't one that was left out, so it gets 400.
- A small order's ten spare sheets are issued with its job, and are there to be used up. Shortages and top-ups have no minimum.
- A binder's loss is filed under one of the book's papers, which the estimator names. It's usually that of the text.
- The estimator gives each machine a starting loss, which is its loss on a paper until it has run it. Every figure says whether it was learned.
- Everyone who has a token sees everything. Estimators can do everything, except that only account 1 hands out another account's token.
- A pallet with more than is waiting at its step gets 409. So record pallets in the order that they moved, and issue more paper before a press goes over its sheets.
- When a section's first step ends its run, its blank sheets go back to stock, so that they can't hide a reprint. Pieces at later steps stay in the job.
- A machine stays set up from its first good piece until its run ends. A reprint allows for a new setup at each machine whose run has ended.
- A running job is forecast with today's losses, so one job's runs can put another short, or give it a top-up. An open run's spoilage so far is counted, but isn't assumed to continue at that rate. If it's just what's expected, the run's loss is rounded up once, as a whole. Otherwise the running loss of the rest is rounded up afresh.
- Runs that are open, or that made no good piece, aren't learned from. Closing a job ends its open runs, and reopening it undoes that. A run is as recent as its last pallet, whenever it's corrected or its job is closed.
- Two runs give a running loss only if the longer has at least 500 more good pieces, and half as many again. If no two do, or the longer runs spoiled less, the starting loss is scaled to fit. Where most runs are clean, that only decides whether the `basis` is `scaled` or `fitted`.
- Of two middle runs, the fit takes the worse. So until three of a machine's runs on a paper are fitted, one bad run does set its loss.
- Entries are corrected and never deleted, so a mistaken one is corrected to zero. It then counts for nothing, even in how recent a run is, unless it still has `ends_run`. A correction gets 409 if a later pallet has used what it takes away, or if it uses pieces or paper that only came after it. A closed job takes corrections, but no new entries.
- A job's quantity and layout can't be changed. Close it and start another.
- No two of a job's sections have the same name, and each is referred to by its exact spelling.
- An order has up to 100 sections. A section or the binding has up to 10 steps, which together cut a piece into at most 1,000. `per_book` is at most 1,000, and a job has at most 20,000 entries.
- A quantity, a count or an issue of paper is at most 100,000,000, and an order that needs more sheets than that for a section gets 422. That counts the sheets added for rules 4 and 13, so if a small order is refused, so is every larger one. A larger shortage or top-up is issued in several entries. Its `sheets` is null only if that section's own reprint would need more pieces than 64 bits can count, which for a top-up is by either the ordinary or the safe losses.
- A starting loss has a setup of at most 1,000,000, and a running loss of at most 100%, to four places.
