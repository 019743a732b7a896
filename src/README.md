# Inside kin
This page is for someone who changes kin. [README.md](../README.md) says how to use it, and
[NOTES.md](../NOTES.md) has the rules that it must keep.

## Where things are
| Job | Files |
|-|-|
| The commands, and what they print | main.stet, warning.stet and failures.stet |
| The records | names.stet, records.stet and records_csv.stet. loops.stet finds who is their own ancestor |
| The rules | syntax.stet parses them and rules.stet checks them. self_denial.stet refuses a circle through a `not` |
| The graph search behind both loops and circles | reachability.stet |
| Renaming | renaming.stet works out the change, and unfinished_rename.stet saves one that touches both files |
| Planning the joins | plan.stet, with join_order.stet, indexing.stet, steps.stet and stages.stet. plan_spec.stet says what a plan has to be |
| Running a round | rounds.stet and joins.stet, with sieve.stet and matches.stet, which leave out needless work |
| Going from round to round, and answering | evaluation.stet, progress.stet, inputs.stet, people.stet and query.stet |
| The files | store.stet has the small ones. runs.stet, cursor.stet, merge.stet and sorter.stet have the facts |

proofs/ has the lemmas. A module's own tests are beside it, and model.tests is the slow model that
answers are compared with. end_to_end/ tests whole commands, with a file for each subject and the
shared helpers in main.tests. The scripts in [test/](../test) try the built program, and
slow/speed.sh repeats test/speed.py at a size that takes minutes.

A change has to pass `stet prove --thorough`, and then `stet test --thorough --scripts`.

## How it works
A relation is kept as a few sorted, checksummed files for each order of columns that a rule looks it
up by. A round joins the previous round's new facts with those, sorts what it derives, drops what's
known, and writes the rest as new files. It's complete once a small progress file, which lists them,
has replaced the last one. That file also has a SHA-256 of the records, the rules and the build of
kin that wrote it, and if they no longer match it, everything derived is thrown away. A build is
known by the linker's hash of its code, so there is no version to raise. After any upgrade a store
keeps its records and rules, and starts its evaluation over once, saying "the program has changed".

A rename that changes both the records and the rules takes effect by saving both in rules.bin. It then
writes records.bin, and rules.bin again with only the rules. If it's stopped in between, the records
are read from rules.bin, and the next command that takes the lock finishes the job.

Memory holds the records, a few buffers of `--buffer` rows each, and a bit for each person and each
variable of the rule that's being joined.

## What's proved and what's tested
The proofs cover which steps a command takes, and in what order. **That the answers are right is only
tested**, against a brute-force model on random records and rules. No proof below covers:
- reading the command line, a CSV file or the text of the rules, or warning of slips in them
- sorting, merging, searching and joining facts, or picking out and printing those that a query asks for
- that the records, the rules and the progress each go to the right file, and come back from it. Where
  a proof says "saved", it means that those bytes were written to disk so as to survive a power loss.

### Loops
- **Proved:** two people are found to share a loop exactly if each is the other's ancestor, so
  someone is in one exactly if they are their own. A library finds the loops. Its answer is checked
  on every call, and the program stops if it's wrong.
- **Proved:** a `run` or `query` can't take rounds without end. This rests on a check in every round,
  which stops the program if a relation has more facts than its people could make. That limit is huge
  for a large dynasty, so it says nothing of how long a query takes.
- **Only tested:** that each single round ends, that neither check ever fails, the records that
  `loops` lists, and that the warnings name everyone who was found.

### Rounds
- **Proved:** a round keeps every file of known facts, or else a merge of it. The number of facts in
  each merge is checked as it's made.
- **Proved:** a fact is only written as new after a search of its relation's known facts has missed
  it, and every fact that the search misses is written. Each other sorted copy of the relation gains
  as many, which is checked as they're copied.
- **Proved:** for each rule that has begun and can still add facts, a round runs joins that are planned
  to cover every combination with a new fact. They're given the facts that the round before left.
- **Proved:** the way that facts are split into old and new gives each such combination to just one of
  a rule's joins, and gives none a combination of old facts alone.
- **Only tested:** that the joins keep to that split, and so do no work twice, and that all they derive
  reaches the search. For rules without `not`, each round's count of new facts is compared with the
  model's.
- **Only tested:** that no answer is lost when a join leaves out a fact that's like another, or someone
  whom a later condition would turn down.

### Not
- **Proved:** rules are refused as a circle exactly if one of them denies its own relation, or one that
  depends on it, and no such rules are ever accepted. This rests on the same check as loops do.
- **Proved:** a `not` is only judged on a relation whose stage is over, and no round adds a fact to such
  a relation. Its stage isn't over until its rules have begun, and ends no earlier than the stage of
  anything that they read.
- **Proved:** no stage is skipped, or left while a fact is new. A stage's first round runs each rule
  that waited for it, on all the facts, and answers are only read once no rule is waiting.
- **Only tested:** that a `not` is judged only once its variables are known, and that working out the
  stages ends. So are the other refusals, the line and relations that a circle's message gives, and
  the warnings of unknown names.

### Resuming, and changed inputs
- **Proved:** `run` and `query` only work with progress whose fingerprint is current. That's a SHA-256
  over the running build's id, all the records and the rules' whole text, as just read.
- **Proved:** the bytes that are saved as progress read back as the same progress. If its fingerprint
  is current, an evaluation that begins goes on from just that progress, unless you ask it to restart.
  Answers are only read once no fact is still new.
- **Proved:** each file of facts is synced to disk as it's finished, apart from a sort's scratch files,
  and their folder is synced before the progress is saved. Old files are only cleared away once the
  progress is safely on disk or removed for good, and never a file that the progress lists.
- **Only tested:** that a change makes evaluation start over with none of the old facts, that `status`
  notices it, that the reason given is the true one, and that an edit to the code changes the build's
  id. So is that a file of facts from other records or rules is refused, by 32 bits of the fingerprint
  that go into its checksums.
- **Only tested:** that a resumed run does the same rounds and gives the same answers as an unbroken
  one. That's tried after every round on random rules, after simulated kills, power losses and disk
  failures at each file operation, after a kill followed by a power loss, and after real kills.
  So is that a round that fills the disk gives the room back.

### Renaming
- **Proved:** a rename is refused exactly if the old name is nowhere or the new one is somewhere, and
  then none of it is saved. Otherwise people who had different names still do, the old name is left
  nowhere, and the records are just those from before with the new name in its place.
- **Checked on every rename:** the new rules have the same names in the same order, with the new one
  in place of the old. The program stops if they don't.
- **Proved:** a rename is only confirmed once all that it changes is saved. If that's both the records
  and the rules, they're saved together before either is saved alone. A command that takes the lock
  and finds them together separates them before it goes on.
- **Only tested:** that all the names in a rule are found, which the lines above rely on. So are the
  counts, that the rest of the rules' text is kept, and that every answer is as before, renamed and
  sorted. So is that no command sees half a rename, whether it runs beside one or after a kill, a
  power loss or a disk failure at any file operation.

### Changing the store
- **Checked by the compiler:** a command has to hold the store's lock to change its files, or to open
  a query's answers.
- **Proved:** a command that takes the lock reads no records, rules or progress before it. `status`,
  `records`, `loops` and printing the rules never take it.
- **Proved:** apart from finishing a stopped rename, `load`, `add` and `remove` save the records that
  they read with just the change asked for. They and `rules FILE` only confirm once they have saved.
- **Proved:** `rules FILE` only makes a store or saves rules if they have more than white space.
- **Proved:** a missing records.bin or rules.bin only reads as empty if its marker, had-records or
  had-rules, was missing too. No progress is thrown away until the records and rules have been read.
- **Only tested:** that the records and rules read back as they were saved, that each confirmed change
  leaves the markers, and that a stopped first save isn't taken for damage.
- **Only tested:** that the lock keeps other commands waiting, that a query lets go of it before it
  prints, and that a change is all or nothing whatever fails.

That memory stays small is only tested, on 22 million facts, and on 31 million that are denied. So are
the order of a rule's joins, that the order of rules and conditions never changes the answers, and
that a sort writes each row only a few times. The checksum of each file or block is checked as it's
read, and indexes and arithmetic are checked at run time too.
