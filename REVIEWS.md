# Reviews

## 2027-01-08, at ed8dade
A run is written good/spoiled, and is one pallet with `ends_run`, in a job of its own with enough paper. Flyers are one section with one step, and no binding. The press starts at 0 and 1% unless it says otherwise.

### Bug: clean short runs erase the loss that every long run shows
- **Input:** record 14 runs of 10,000/100, and 16 of 25/0. Then estimate 10,000 flyers. A shorter case is 10,000/100, 20,000/200 and three of 25/0.
- **Right answer:** about 1%, and about 10,100 sheets. SPEC.md says that spoilage is learned from the counts. Every long run spoiled exactly 1%, which is also the starting loss, and a 1% press usually spoils nothing in 25 sheets.
- **What it did:** the loss is 0 and 0%, `fitted`, from 30 runs. The order gets 10,000 sheets at safety 0, 90 and 100. A job of it at safety 100 starts as `enough`, and ends 100 short when it goes like the other 14. With 15 runs of each kind, the order gets 10,100.
- **How likely:** I drew 40 histories of 30 runs, in which each sheet had a 1% chance of spoiling. About four runs in five were of 25 or 50, and the rest of 2,000 to 10,000. The running loss came to 0% in 32 of them.

README.md's limits speak of one odd run, and not of this. But rule 7 in NOTES.md requires this answer, and it's proved, so that rule is in question too.

### Gaps for the owner to decide
These look deliberate, or follow from the written rules, but each could leave a job short or waste paper.
1. **One clean run sets a loss to nothing, and no safety adds to that.** After just 25/0, 10,000 flyers get 10,000 sheets at safety 100, even on a press that starts at 100 and 2%. After 25/0 twice, an ordinary 10,000/100 is taken for a wreck, so the answer is the same.
2. **The ten spare sheets don't reach later machines if the press follows the estimate.** With a folder at 0 and 1%, 50 flyers at safety 90 get 62 sheets, and the press's `good` is 51. Record 51/1 and end the run, and all ten go back to stock. The folder's 49/2 then needs a reprint.
3. **A short run of a large order can have no spare.** At 20 to a sheet, 500 cards at safety 90 get 26 sheets, and 1,000 at safety 100 get 51, both with `spare` 0.
4. **Rounding alone can tilt a fit.** On a press at 100 and 2%, 501/111 and 1,050/121 are just what's expected. They give 101 and 1.8215%, so 100,000 flyers get 101,923 sheets in place of 102,100.
5. **Turkish capitals make a second paper.** "IŞIK" and "Işık" are both accepted, since case goes by Unicode's default rules. README.md doesn't give that exception.

These are settled already, and are still so on a press at 100 and 2%:
- After 29 runs of 500/110 and one of 1,000/110, 100,000 flyers get 100,110 sheets, even at safety 100.
- After 1,000/120, 2,000/140, 5,000/200, 10,000/3,000 and 10,000/2,900, 100 flyers get 112 sheets, or 130 at safety 100, where they need 202.
- After only 1,000/120 and 1,000/3,000, 1,000 flyers get 4,000 sheets.

### Tried, with nothing wrong
- 250 drawn orders, on both sides of 250 books, and 7,500 states of their jobs, against a separate model that took its losses from the server. They had cuts, bindings, overdrawn pallets, corrections, changes of safety, closing and reopening.
- Misspelled, repeated, null and out-of-range fields, odd names, totals over 2^53, and paging through 1,623 jobs.
- A stranger and an operator on each estimator's route, and a replaced token.
- One idempotency key sent 16 times at once, on another job, after a refusal and with a new token.
- Killing the server while 12 callers sent 1,100 pallets, which they retried after a restart. None was lost or counted twice.
- The largest job, and two copies of the server, by test/largest.py.

## 2027-01-08, second review, at 31d59d7
The code is the same as in the review above, and so are the terms. Its findings aren't repeated.

### Bug: short runs teach only a fraction of their running loss
- **Input:** record 30 runs of 50/2. Then estimate 10,000 flyers.
- **Right answer:** about 0 and 4%, and about 10,400 sheets. Every run spoiled 4%, and NOTES.md says that the starting loss, which has no setup, is scaled to fit. The program does answer that after 30 runs of 100/4, or after the same runs of 50/2 on a press that starts at 0 and 2%.
- **What it did:** the loss is 1 and 2%, `scaled`, from 30 runs. No scaling of 0 and 1% gives that. The order gets 10,201 sheets at safety 0, 90 and 100. A job of it at safety 100 starts as `enough`, and ends 192 short when it spoils 4%.
- **Other cases:** on a press at 0 and 0.1%, 30 runs of 200/4 give 3 and 0.4%, so the order gets 10,043 sheets in place of about 10,200. And 30 runs of 101/1 halve a correct 1%, so it gets 10,050, where runs of 100/1 give 10,100. No safety adds to either.
- **How likely:** I drew 40 histories of 30 runs of 25 or 50, in which each sheet had a 4% chance of spoiling. Each history spoiled 3.1% to 5.2% in all, but the running loss was never over 2%, and was usually still 1%. With runs of 25 to 250 its median was 3%, and with runs of 100 or 200 it was 4%.

Unlike the bug above, this needs no clean run and no long one, and rule 7 doesn't require it.

### Gaps for the owner to decide
1. **An estimator who leaves can keep their access.** They call `POST /accounts/1/token` beforehand. Replacing their own token, as README.md advises, ends only that one. The other still works, as the admin, and nothing lists the accounts or says which have tokens.
2. **Runs that are all of 500 or fewer can't teach a setup.** Record six runs each of 25, 50, 100, 250 and 500 good, all with 30 spoiled. The loss is 0 and 30%. So 25 flyers get 33 sheets, or 54 at safety 100, though every such run used 55. And 500 get 650, or 1,063 at safety 90, where they need 530.
3. **A press that starts at 0% stays there while its runs are alike.** On one at 0 and 0%, five runs of 10,000 to 14,000 that each spoil 2% give 240 and 0%. Then 100,000 flyers get 100,281 sheets at safety 100, and 50 get 290 at safety 0.
4. **A pallet that's recorded after its run ended is learned from as a run with no setup.** On a folder at 20 and 1%, record 6,000/80, then 2,000/20 with `ends_run`, and then a late 2,000/20. Together they're just what's expected. Closing the job makes the loss 0 and 1.25%.
5. **A safety in the wrong place is silently taken as 0.** The loss route takes `?safety=90`, but `POST /estimates?safety=90` and `POST /jobs?safety=90` succeed and ignore it. The loss route ignores a misspelled `?safty=90` too.
6. **An idempotency key belongs to one account.** If a second operator retries a pallet under the first one's key, it's counted twice. Rule 6 and README.md don't give that exception.
7. **A correction erases the earlier counts.** Any operator may correct anyone's entry, and the entries then show only the latest figures and the last corrector.
8. **Names that look alike make separate papers.** "Silk 150" is accepted again with a no-break space in the middle, U+200B at the end, or U+FEFF at the start. Each would learn its own losses.

### Tried, with nothing wrong
- Upgrading a database from the build at 8929c7b, with a short job in it, and retrying a pallet across the upgrade.
- Cutting all database connections 60 times while 12 callers sent 3,000 pallets, and retried each 503. None was lost or counted twice.
- Holding one job's lock for 12 seconds. Its six waiting pallets were each counted once, and other jobs weren't held up.
- A page of 20 of the largest jobs, each with nearly 20,000 ended runs. It took under 2 seconds, or under 3 for eight callers at once. Also paging through one's 19,992 entries, and retrying the start of one whose section names are nearly all emoji.
- Four books that went just as estimated while their own runs changed the fit, and a press that spoiled double through a long open run.
- 40 drawn histories of runs of 500 to 10,000, on a press that starts at 100 and 2% but really loses about 150 and 3%. An order of 10,000 always came within 20 sheets of 10,450.
- Broken encodings, exponents and long fractions, bad cursors and limits, empty and long keys, a key with another body, and a retry after the job was closed.
