# How Many Extra Sheets

A print shop spoils sheets in setting up and running each press, folder and binder, so every job needs extra paper. This HTTP service tells one shop how much.

Operators record good and spoiled counts as pallets move between machines. From those, the service learns what each machine loses on each paper. It works backward from an order to the sheets that the order needs, and can allow for a worse run than usual. It also warns when a running job no longer has enough, and says what to reprint.

## Running it
The service keeps its data in Postgres 14 or later, and creates its own tables. These commands build it, start it on a development database, and wait until it's up.

    stet build
    export ADMIN_TOKEN=$(openssl rand -hex 16)
    kit/bin/with-database tmp/main &
    curl -s --retry 60 --retry-delay 1 --retry-connrefused 127.0.0.1:8080/healthz; echo

It now serves http://127.0.0.1:8080, until you stop it with `kill $!`. `ADMIN_TOKEN` signs in the first estimator, and has to have at least 16 bytes.

To use a real database, set `DATABASE_URL` and run the program by itself. `HOST` and `PORT` say where it listens, and `HOSTS` lists the names that it answers to.

## An example
This sets up a shop, estimates 1,000 books, and follows their job until it needs a reprint. Paste it into the same shell, while the database is still empty.

    post() { curl -s "127.0.0.1:8080$1" -H "Authorization: Bearer $ADMIN_TOKEN" --json "$2"; echo; }

    post /papers '{"name": "Board"}'
    post /papers '{"name": "Silk"}'
    post /machines '{"name": "Press", "starting_loss": {"setup": 100, "running_percent": 2}}'
    post /machines '{"name": "Folder", "starting_loss": {"setup": 20, "running_percent": 1}}'
    post /machines '{"name": "Binder", "starting_loss": {"setup": 10, "running_percent": 1}}'

    # Covers are printed four to a sheet, and each book has two folded sheets of text.
    order='"quantity": 1000,
      "sections": [
        {"name": "cover", "paper_id": 1, "steps": [{"machine_id": 1, "cut_into": 4}]},
        {"name": "text", "paper_id": 2, "per_book": 2, "steps": [{"machine_id": 1}, {"machine_id": 2}]}],
      "binding": {"paper_id": 2, "steps": [{"machine_id": 3}]}'

    post /estimates "{$order}"    # 361 sheets of board and 2223 of silk
    post /jobs "{\"name\": \"Annual report\", $order}"

    # The text is printed as planned, and then the folder has a bad day.
    post /jobs/1/pallets '{"step": 2, "good": 2081, "spoiled": 142, "ends_run": true}'
    post /jobs/1/pallets '{"step": 3, "good": 1980, "spoiled": 101}'
    # … "status":"short", … "shortages":[{"section":"text","sheets":163,"enough_for":970}]

    post /jobs/1/paper '{"section": "text", "sheets": 163}'    # "status":"enough"

    # The same book, allowing for 90% of each machine's runs.
    post /estimates "{\"safety\": 90, $order}"
    # "papers":[{"paper_id":1,"sheets":389,"spare":28},{"paper_id":2,"sheets":2281,"spare":58}]
    post /jobs "{\"name\": \"Second edition\", \"safety\": 90, $order}"

    # The press does a little worse than that, which eats into the binder's spare covers.
    post /jobs/2/pallets '{"step": 1, "good": 100, "spoiled": 130}'
    # … "status":"enough", … "shortages":[],"top_ups":[{"section":"cover","sheets":2}]

## Machines and their losses
A *run* is all that a machine does from one setup. Its *loss* has two parts: `setup` is the pieces that it spoils before the first good one, and `running_percent` is how many more it spoils for each hundred good ones. So to make 1,000 good pieces, a press "at 100 and 2%" is expected to spoil 120. That figure, rounded up to whole pieces, is the run's *allowance*.

The estimator gives each machine a *starting loss*, which is their own guess at those two figures. It's the machine's loss on every paper, until there are runs on that paper to learn from.

## Orders
An order is for a number of books. Each book is gathered from sections, such as a cover and its text, which are printed separately. A flyer is a book with one section and no binding.

| Field | What it means |
|-|-|
| `quantity` | How many finished books are wanted |
| `sections` | The parts of the book. Each has a `name` of its own, the `paper_id` that it's printed on, and its `steps` |
| A section's `per_book` | How many of its pieces go into each gathered set. Leaving it out means 1 |
| `steps` | The machines that the pieces go through, in order, each given by its `machine_id` |
| A step's `cut_into` | How many pieces each of its good ones then becomes. Leaving it out means 1 |
| `binding` | The `steps` that the gathered sets go through. Their losses are filed under its `paper_id`, which has to be a section's, and is usually the text's. Without a binding, each whole set is a finished book |
| `safety` | How bad a run to allow for, as "Safety" explains |

An estimate starts from the `quantity` and works back through the steps, adding each one's allowance, until it reaches each section's blank sheets. A *job* is an order that has been started under a `name`, and issued those sheets.

## How it counts
A job's steps are numbered from 1, through each section in turn and then the binding. For each pallet that leaves a step, an operator records its `good` and `spoiled` pieces, and sets `ends_run` if it's the last of its run.
- A step's counts are of what was fed to it, so a cutter that makes 400 covers from 100 sheets reports 100 good.
- The binding is counted in sets. Each set, good or spoiled, takes `per_book` pieces from every section.

A job's `status` is `enough`, `short`, `complete` or `closed`. `finished` is the books that are done, and `expected` is how many there will be with no more paper. Its `shortages` name each section that isn't enough. A shortage's `sheets` are blank ones, and include the spoilage of the reprint itself.

## How a loss is learned
A machine's loss on a paper is worked out afresh whenever it's needed, so a new run, a correction or a changed starting loss counts at once. Its `basis` is `starting` while the starting loss stands, `scaled` while the runs can't tell the two losses apart, and `fitted` when they can.

Each percentage below is rounded up to four places. The median of an even number of values is the higher of the middle two, since running short costs more than spare paper.

1. **Take the latest 30 runs** of that machine on that paper, among those that have ended and made a good piece. Closing a job ends its open runs, and reopening it undoes that. A run is as recent as its last pallet, whenever it's corrected or its job is closed. If there are no runs, the starting loss stands.
2. **Leave out a wreck.** A run's *score* is what it spoiled, divided by its allowance at the starting loss. A *wreck* scores more than twice as much as every other run. Scores are compared exactly, and exactly twice isn't a wreck. There's no wreck with fewer than three runs, or when both starting losses are zero.

   The other runs are the *fitted runs*, which `runs` counts. No older run takes the wreck's place, and its pallets still count in full in their own job.
3. **If most runs are clean, go by their totals, and stop.** A run is *clean* if it spoiled nothing. Where more than half of the fitted runs are clean, their median says nothing about the loss.
   - If the fitted runs made fewer than 1,000 good pieces in all, the starting loss stands. They still count for `runs`, and for the margin in "Safety".
   - Otherwise there's no setup, and the running loss is all that they spoiled, as a percentage of all their good pieces. So 14 runs of 10,000 good and 100 spoiled, with 16 clean runs of 25, give 0 and 0.9972%. The `basis` is `fitted` if step 4 would find a running loss, and `scaled` if it wouldn't.
4. **Find the running loss by comparing long runs with short ones.** Two runs are compared only if the longer has at least 500 more good pieces, and half as many again. Each such pair gives the extra pieces that the longer one spoiled, as a percentage of its extra good ones. The running loss is the median of those.
5. **If no two runs can be compared, or that median is below zero, scale the starting percentage instead.**
   - Usually it's multiplied by the runs' median score.
   - Pieces are spoiled whole, so a short run's score says little. If more than half of the runs have a starting allowance of under ten pieces, the percentage is multiplied by all that the runs spoiled, and divided by their joint allowance. That's a starting setup for each run, plus the starting percentage of all their good pieces, rounded up once. So on a press that starts at 0 and 1%, 30 runs of 50 good and 2 spoiled give 0 and 4%.
6. **Cap the running loss, and find the setup.** A run's *share* is all that it spoiled, as a percentage of its good pieces. The running loss is at most the median share. The setup is the median of what each run spoiled beyond that running loss.

## Safety
`safety` is the percentage of a machine's runs to allow for, a whole number from 0 to 100. Leaving it out means 0, which allows for a typical run. At each safety, a machine and paper have a `margin_percent`, which comes from the fitted runs, so never from a wreck.
- A margin *covers* a run that spoiled at most that percentage more than its allowance at the learned loss.
- The margin is the smallest whole percentage that covers at least `safety` percent of those runs. With fewer than five of them, it's at least 25.
- It's always 0 at safety 0, or where the setup and running losses are both zero.

The learned loss is also called the *ordinary loss*. The *safe loss* has both parts raised by the margin, and rounded up: the setup to a whole piece, and the running percentage to four places. An estimate's `sheets`, `good` and `spoiled` use the safe losses, but the `loss` that it shows is the ordinary one. `spare` is how many of the sheets are beyond what safety 0 would give.

A *small order* has a `quantity` of 250 or less. At any safety above 0, each of its sections gets at least 10 spare sheets, even if the machines lose nothing. So on a press at 0 and 1%, 50 flyers get 51 sheets at safety 0, and 61 at 90.
- They're blank sheets, whatever the cuts and `per_book`. They count in `sheets` and `spare`, and toward the limit on a section's sheets, but not in any step's `good` or `spoiled`.
- A new job is issued them, and they're there to be used up. Shortages and top-ups have no minimum.
- A larger order needn't have ten spare, but no section gets fewer sheets than it would for 250. On that press at safety 90, every order from 250 to 259 gets 263 sheets, and 1,000 get 1,013, with 3 spare.

A job's `status`, `expected` and `shortages` use the ordinary losses. Its `top_ups` list each section that isn't enough by those, or isn't enough by today's safe ones, so a section can need one without being short. A top-up's `sheets` are the fewest that make the section enough by both, or null if that's too many to count. Issue them in place of the shortage's sheets. A closed job has none.

## Routes
Every route but `GET /healthz` takes a bearer token, and "everyone" below means everyone who has one. `ADMIN_TOKEN` is that of account 1, and works until that setting is changed. A write that one account repeats within a day with the same `Idempotency-Key` header is done once, except that each request for a token makes a new one. A list takes `limit`, and `after` set to the last page's `next`.

| Route | Who | What it does |
|-|-|-|
| `POST /accounts` | Estimators | Adds `{name, role}`, where the role is `operator` or `estimator` |
| `POST /accounts/:id/token` | Account 1, or an estimator for their own | Gives the account a new token, which ends the last one from this route. It never ends `ADMIN_TOKEN`. Anyone else gets 403, even if there's no such account |
| `POST /papers`, `POST /machines`, `PUT /machines/:id` | Estimators | Adds a paper, or adds or changes a machine |
| `GET /papers`, `GET /machines` | Everyone | Lists them |
| `GET /machines/:id/losses/:paper_id` | Everyone | Shows the loss to expect, its `basis`, how many runs it's from, and its `margin_percent` at `?safety=` |
| `POST /estimates` | Everyone | Gives an order's sheets by paper and by section, and each step's spoilage. It takes `safety` |
| `POST /jobs` | Estimators | Starts a job, and issues it the paper of its estimate. It takes `safety`, which the job keeps |
| `GET /jobs` | Everyone | Lists running jobs with their shortages and top-ups, or with `?closed=true` the closed ones |
| `GET /jobs/:id` | Everyone | Shows a job, its step numbers, and what's waiting at each step |
| `POST /jobs/:id/pallets` | Everyone | Records `{step, good, spoiled, ends_run}`. Leaving out `ends_run` means false |
| `POST /jobs/:id/paper` | Everyone | Issues more blank sheets to a section, as for a reprint |
| `GET /jobs/:id/entries` | Everyone | Lists the job's pallets and paper, and who recorded them |
| `PUT /jobs/:id/pallets/:entry_id`, `PUT /jobs/:id/paper/:entry_id` | Everyone | Replaces all of an entry. One that leaves out a field, even `ends_run`, gets 400 |
| `PUT /jobs/:id/safety` | Estimators | Sets `{safety}`, which is required, and shows the job. It issues no paper, and takes none back. A closed job gets 409 `job_closed` |
| `POST /jobs/:id/close`, `POST /jobs/:id/reopen` | Estimators | Closes a job that's delivered or canceled, or undoes that |
| `GET /healthz` | Anyone | Says that the server is up, without asking the database |

The loss route takes `safety` in its query, and `POST /estimates`, `POST /jobs` and `PUT /jobs/:id/safety` take it in their bodies. These four give 400 for any query parameter that they don't take, name it as the `field`, and change nothing. Other routes ignore one.

## Names
Two names are the same if they differ only in case, in white space at either end, or in how an accented letter was encoded. So "Crème" is " CRÈME", but isn't "Creme". A name is stored and shown as it was typed.

Adding a paper, or adding or renaming a machine, gets 409 `name_taken` if another of its kind has the same name, and changes nothing. A machine may take another spelling of its own name, if no other machine has that name.

An older database may hold twins, such as "Silk" and "Silk ". They stay apart, each with its own number, name and losses. To change the starting loss of a machine that has a twin, send its name exactly as it's stored.

## Limits
- **A loss from few pieces or runs is rough.** Until three runs are fitted, one bad run sets the loss. Where most runs are clean, a bad one that isn't a wreck counts in full.
- **Runs that are alike, or all of 500 or fewer, can't tell the two losses apart.**
- **One run can decide the split between the two losses,** if few others are of its length. A bad long one can raise the running loss and wipe out the setup, so that small orders run short. A long one that went a little better than the rest can wipe out the running loss, so that large orders do. After 29 runs of 500 good and 110 spoiled, a press has 100 and 2%. One run of 1,000 and 110 makes that 110 and 0%, so an order of 100,000 gets 100,110 sheets in place of 102,100. The counts can't tell that run's luck from a real running loss, and holding to the starting proportions is worse when those are wrong.
- **A wreck is judged by the starting loss.** If that has the setup and the running loss out of proportion, an ordinary run that's much shorter or longer than the rest can be taken for a wreck, or a wrecked one for ordinary.
- **At most one run is left out.** Two similarly bad runs are both learned from, since neither scores more than twice the other.
- **Safety applies to each step,** so it isn't the chance that a job finishes.
- **A high safety allows for any bad run that's learned from.** If five runs of 1,000 spoil 108 to 143, and two spoil 500 and 600, the margin is 9 at safety 70, and 279 at 80.
- **The margin can be too small for an order far longer than any run.** It's learned from all that each run spoiled, which in a short run is mostly setup.
- **A margin can add nothing to a very short run or reprint.** It's measured against whole pieces, but raises the loss before that's rounded. After five runs of 50 good that spoil 1, 1, 1, 2 and 2, a press that started at 0 and 1% has 0 and 2%, and a margin of 100 at safety 100, yet a run of 25 is still allowed one spoiled sheet. A new order of 25 has its ten spare, and gets 36 sheets, but a top-up to reprint 25 is only 26.
- **An order is small by its quantity, not its sheets.** Its ten spare reach later machines only if the press prints them.
- **A pallet that's recorded after its run ended starts another run,** until `ends_run` is corrected.
- **A correction keeps no earlier counts.**
- **Names that look alike can differ,** by invisible characters, other inner spaces or Turkish capitals.
- **An idempotency key belongs to one account.** A pallet that another account retries is counted again.
- **Accounts aren't listed or shut off.** To end someone's token, have account 1 replace it with `POST /accounts/:id/token`, so keep a note of each account's number. In an older database, any estimator may hold another account's token, even account 1's. It works until that account's is replaced.
- **One caller's load isn't limited,** since everyone with a token works in the shop. With a page of the largest jobs, 40 listings at once held up a pallet for about 6 seconds.

## What's proved
An estimate never leaves you short, as long as each step takes one run and spoils what the estimate allowed. With the same runs to learn from, ordering more books or asking for more safety never gets you fewer sheets. A running job is called short exactly when its counts and the learned losses say that it won't finish, and the warning gives the fewest sheets that will finish it. A wreck has no say in what's learned.

The compiler proves those rules for every input, where a test only tries some. It can't prove that your next run will go like the earlier ones. Saving the counts and reading them back are only tested, as is the rest of "What's only tested". To check both kinds, run `stet prove --thorough` and then `stet test --thorough --scripts`.

The rest of this part says exactly what's proved. A *fit* is the loss that's learned for a machine on a paper, with the runs that it's from.

**Estimates,** from an order to the figures in its reply, given the fits:
- Each section's sheets fill the order if every step takes one run, and spoils its safe loss. At a safety above 0, each section of a small order has at least 10 spare.
- A section gets the fewest sheets that fill the order that way. At a safety above 0, it gets its *minimum* if that's more. The minimum is 10 more than safety 0 gives for the order, or for 250 if the order is larger.
- A section's `spare` is its sheets beyond what safety 0 gives. Each paper is listed once, with the totals of its sections' sheets and spares.
- Each step makes the fewest good pieces that supply the next. Its spoilage is rounded up, by less than one piece.
- With the same fits, neither a higher safety nor a larger order ever gets a smaller estimate for any section.
- A well-formed order can be planned unless its binding names a paper that no section has, or a section would get over 100,000,000 sheets. Those orders are refused.

**Jobs,** from a list of entries to the job's figures, given the fits. Saving each entry as it was sent, putting them all on that list, and copying the figures into the reply are only tested.
- Each entry on the list is counted once, in order. A machine's counts are the totals of its pallets, and a section's sheets are those that it was issued and didn't return.
- A pallet is counted exactly when at least that many pieces are waiting at its step. So no machine has used more than reached it through the cuts before it, and every gathered set had its full share of every section.
- The finished books are those that came off the binding, or without one, the whole sets that the scarcest section allows.
- A run's counts are those of a step's pallets, up to one that ends it or to the job's closing. No piece is in two runs, or in none.
- An entry of zero that doesn't end a run changes neither the job's counts nor its runs.
- A forecast counts each waiting piece once, where it is. It allows each step the loss of its own machine and paper, less the setup that its open run has been through. A run that has spoiled just what's expected so far is rounded up once, and not again for what's left of it.
- A running job's `expected` is the books that its scarcest section is enough for, and is never less than the number finished. It's `short` exactly when it's expected to miss its quantity, and `complete` exactly when that many are finished.
- A section of a running job is named in a shortage exactly when it isn't enough for the order. The shortage has the books that it's enough for, and the fewest sheets that make it enough. Those are null only if that reprint is too large to count.
- A section of a running job has a top-up exactly when it isn't enough by the ordinary losses, or by the safe ones at the job's safety. That's the fewest sheets that make it enough by both, and is null only if they're too many to count by one of them. A closed job has none.
- With the same entries, a job's status, expected books and shortages are the same at any safety.
- Recording or correcting a pallet or more paper locks the job first, and only succeeds after recounting the job and storing its runs. Runs are only stored from a recount under that lock, and every forecast uses its own job's latest recount. This proves which functions are called, and not what their SQL does.

**Losses,** given a machine's latest runs and its starting loss:
- The fit is exactly the one that the other runs give without the wreck, however bad that was. With no wreck, every run is fitted.
- More than half of the fitted runs spoiled no more than the loss allows them.
- A loss that starts above nothing falls to nothing only if its fitted runs made at least 1,000 good pieces and spoiled none.
- Where more than half of the fitted runs are clean, the loss is the one in step 3 of "How a loss is learned".
- Otherwise, at least half spoiled as many pieces as the setup loss, and at least half spoiled as large a share as the running loss, rounded up to four places. So among three or more such runs, one bad run can't raise either loss past what another bears out.
- It isn't proved that the loss suits an order of any particular size.

**Margins,** given a fit:
- The margin is the one that "Safety" describes, from the fitted runs alone. A higher safety never lowers it. Where both losses are zero it's 0, so even safety 100 then allows for no spoilage.
- The safe loss is the fitted one raised by that margin, and rounded up as "Safety" says. It's never less than the ordinary loss, and at safety 0 it's the same.

**Names:** no route writes a paper or a machine without first taking the lock on names, in the same transaction. That's a proof of which functions are called. The lock's SQL, and comparing the names, are only tested.

**Tokens:** the token route makes one only if its caller is account 1, or is the account that it's for. Signing the caller in, and storing the token under that account, are only tested.

The proofs cover the answers that are given, and don't rule out a request that fails with a server error. That totals don't overflow follows from the limits in NOTES.md, and is checked at run time.

## What's only tested
The tests check these things, and no proof does.
- The SQL: saving entries, reading them in order, the lock, and that the stored runs agree with the entries. Drawn sequences of pallets, paper, corrections, changes of safety, closing and reopening are compared with the model in src/model.tests.
- Finding a machine's latest 30 runs on a paper, filing their fit under that machine and paper, its `basis`, the running loss of steps 4 and 5, and how close a fit is.
- That a whole job at safety 0 that goes as estimated is never warned, while the losses stay the same. At a higher safety it can be, since the ordinary loss rounds the rest of an open run up afresh.
- That issuing a top-up clears it and its section's shortage, that top-ups are shown in the job's order, and that setting a job's safety leaves its entries alone.
- That a new job is issued the paper of its estimate, with its spare sheets, which jobs are listed, the steps and sections that `GET /jobs/:id` shows, and the loss and margin that are shown by their route and beside each step of an estimate.
- Refusing a malformed order or safety, an unknown query parameter, machine, paper, step or section, an entry for a closed or full job, and a safety for a closed one.
- That the close route closes a job, and that the reopen route reopens it.
- That a correction which leaves out a field is refused, and changes nothing.
- That a name is refused just when it's taken, even if requests arrive at once, and that stored twins stay apart.
- That replacing a token locks its holder out, even if they're renewing it at that moment.
- The JSON, roles, retries, paging, starting up, and operators who act at once.
