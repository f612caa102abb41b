# Notes

## Open questions
- **Should an estimate have a safety margin?** The spec asks for fitted losses, so it has none. It allows for a typical run, and a job that does worse gets a warning. An estimator who wants a margin issues more paper to the job.
- **Which paper is a binder's loss filed under, when a book has several?** The estimator names one of the book's papers, usually that of the text.
- **What is a machine's loss before it has run a paper?** The estimator gives each machine a starting loss, and every figure says whether it was learned.
- **Who may do what?** The service is for one shop, where everyone who has a token sees everything. Operators record and correct counts. Estimators can do everything, which includes handing out anyone's token.

## Rules that must always hold
1. Counts convert exactly through cutting and gathering: no machine is credited with more than reached it.
2. The scarcest section limits the number of books.
3. Sheet requirements always round up: if the machines spoil what's expected, the estimate fills the order.
4. A larger order never gets a smaller estimate.
5. A running job is warned exactly when it no longer has enough. The warning names each section to reprint, and the fewest sheets that make it enough.
6. A pallet is never lost or counted twice, even if operators report at once or retry.
7. One wrecked run among ordinary ones doesn't set a machine's loss.
