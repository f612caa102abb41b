# Notes

## Rules that must always hold
1. Counts convert exactly through cutting and gathering: no machine is credited with more than reached it.
2. The scarcest section limits the number of books.
3. An estimate gives each section the fewest sheets that keep all of these:
   - Sheet requirements always round up, so the order is filled if every machine spoils its safe loss.
   - At a safety above 0, every section of an order for 250 or fewer has at least 10 spare sheets.
   - With the same runs, neither a higher safety nor a larger order ever gets a section fewer sheets.
4. A running job is warned exactly when it no longer has enough by the ordinary losses, so changing its safety never changes its status or shortages. The warning names each section to reprint, and the fewest sheets that make it enough.
5. Issuing a top-up clears it, and that section's shortage.
6. A pallet is never lost or counted twice, even if operators report at once, or one account retries within a day under the same `Idempotency-Key`.
7. A machine's ordinary loss agrees with its fitted runs:
   - More than half of them spoiled no more than its setup and running losses together allow.
   - Unless more than half spoiled nothing, at least half spoiled as many pieces as the setup loss, and at least half spoiled as large a percentage of their good pieces, rounded up to four places, as the running loss. So among three or more such runs, no one run takes either loss past what another bears out.
   - A loss that starts above nothing falls to nothing only if they made at least 1,000 good pieces and spoiled none.
8. Every loss, margin, estimate, reprint and top-up uses the fit that the other runs give without the wreck, however bad it was. With no wreck, all of the latest 30 runs are fitted. README.md says what a wreck is.
9. A correction never ends or reopens a run unless it says so.
10. No request gives a paper or a machine a new name that another of its kind has, even if several arrive at once. README.md says when two names are the same.
11. Nobody but account 1 is ever handed another account's token, and a token that has been replaced never gets a new one. A request for one gets 401, even if it was already under way when its token was replaced.

## Other rules
- A `safety` that's null or empty isn't one that was left out, so it gets 400.
- A pallet with more than is waiting at its step gets 409. So record pallets in the order that they moved, and issue more paper before a press goes over its sheets.
- When a section's first step ends its run, its blank sheets go back to stock, so that they can't hide a reprint. Pieces at later steps stay in the job.
- A machine stays set up from its first good piece until its run ends. A reprint allows for a new setup at each machine whose run has ended.
- A running job is forecast with today's losses, so one job's runs can put another short, or give it a top-up. An open run's spoilage so far is counted, but isn't assumed to continue at that rate. If it's just what's expected, the run's loss is rounded up once, as a whole. Otherwise the running loss of the rest is rounded up afresh.
- Entries are corrected and never deleted, so a mistaken one is corrected to zero. It then counts for nothing, even in how recent a run is, unless it still has `ends_run`. A correction gets 409 if a later pallet has used what it takes away, or if it uses pieces or paper that only came after it. A closed job takes corrections, but no new entries.
- A job's quantity and layout can't be changed. Close it and start another.
- Paper is issued to a section by the exact spelling of its name.
- An order has up to 100 sections. A section or the binding has up to 10 steps, which together cut a piece into at most 1,000. `per_book` is at most 1,000, and a job has at most 20,000 entries.
- A quantity, a count or an issue of paper is at most 100,000,000, and an order that needs more sheets than that for a section gets 422. That counts all the sheets that rule 3 adds, so if a small order is refused, so is every larger one. A larger shortage or top-up is issued in several entries. Its `sheets` is null only if that section's own reprint would need more pieces than 64 bits can count, which for a top-up is by either the ordinary or the safe losses.
- A starting loss has a setup of at most 1,000,000, and a running loss of at most 100%, to four places.
