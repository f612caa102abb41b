# Reviews

## 2027-01-08, at ed8dade
A run is written good/spoiled, and is one pallet with `ends_run`, in a job of its own with enough paper. Flyers are one section with one step, and no binding. The press starts at 0 and 1% unless it says otherwise.

### Bug: clean short runs erase the loss that every long run shows
- **Input:** record 14 runs of 10,000/100, and 16 of 25/0. Then estimate 10,000 flyers. A shorter case is 10,000/100, 20,000/200 and three of 25/0.
- **Right answer:** about 1%, and about 10,100 sheets. SPEC.md says that spoilage is learned from the counts. Every long run spoiled exactly 1%, which is also the starting loss, and a 1% press usually spoils nothing in 25 sheets.
- **What it did:** the loss is 0 and 0%, `fitted`, from 30 runs. The order gets 10,000 sheets at safety 0, 90 and 100. A job of it at safety 100 starts as `enough`, and ends 100 short when it goes like the other 14. With 15 runs of each kind, the order gets 10,100.
- **How likely:** I drew 40 histories of 30 runs, in which each sheet had a 1% chance of spoiling. About four runs in five were of 25 or 50, and the rest of 2,000 to 10,000. The running loss came to 0% in 32 of them.

README.md's limits speak of one odd run, and not of this. But rule 7 in NOTES.md requires this answer, and it's proved, so that rule is in question too.

### Gaps for the owner to decide
These look deliberate, or follow from the written rules, but each could leave a job short or waste paper.
1. **One clean run sets a loss to nothing, and no safety adds to that.** After just 25/0, 10,000 flyers get 10,000 sheets at safety 100, even on a press that starts at 100 and 2%. After 25/0 twice, an ordinary 10,000/100 is taken for a wreck, so the answer is the same.
2. **The ten spare sheets don't reach later machines if the press follows the estimate.** With a folder at 0 and 1%, 50 flyers at safety 90 get 62 sheets, and the press's `good` is 51. Record 51/1 and end the run, and all ten go back to stock. The folder's 49/2 then needs a reprint.
3. **A short run of a large order can have no spare.** At 20 to a sheet, 500 cards at safety 90 get 26 sheets, and 1,000 at safety 100 get 51, both with `spare` 0.
4. **Rounding alone can tilt a fit.** On a press at 100 and 2%, 501/111 and 1,050/121 are just what's expected. They give 101 and 1.8215%, so 100,000 flyers get 101,923 sheets in place of 102,100.
5. **Turkish capitals make a second paper.** "IŞIK" and "Işık" are both accepted, since case goes by Unicode's default rules. README.md doesn't give that exception.

These are settled already, and are still so on a press at 100 and 2%:
- After 29 runs of 500/110 and one of 1,000/110, 100,000 flyers get 100,110 sheets, even at safety 100.
- After 1,000/120, 2,000/140, 5,000/200, 10,000/3,000 and 10,000/2,900, 100 flyers get 112 sheets, or 130 at safety 100, where they need 202.
- After only 1,000/120 and 1,000/3,000, 1,000 flyers get 4,000 sheets.

### Tried, with nothing wrong
- 250 drawn orders, on both sides of 250 books, and 7,500 states of their jobs, against a separate model that took its losses from the server. They had cuts, bindings, overdrawn pallets, corrections, changes of safety, closing and reopening.
- Misspelled, repeated, null and out-of-range fields, odd names, totals over 2^53, and paging through 1,623 jobs.
- A stranger and an operator on each estimator's route, and a replaced token.
- One idempotency key sent 16 times at once, on another job, after a refusal and with a new token.
- Killing the server while 12 callers sent 1,100 pallets, which they retried after a restart. None was lost or counted twice.
- The largest job, and two copies of the server, by test/largest.py.
