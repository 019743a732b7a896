# kin

Keeps the parentage records of an invented dynasty in a folder, and answers questions about them by
rules that may refer to themselves and each other. Derived facts live in files, so they can outgrow
memory. It can be killed at any moment, and goes on from its last completed round.

Build it with `stet build -o tmp/kin`, and put `tmp/kin` on your PATH.

```console
$ kin saga load examples/dynasty.csv
the store has 8 records
$ kin saga rules examples/kinship.rules
the store has 8 rules
$ kin saga query 'cousin(x, y)'
Cedric,Corvin the Bold
Corvin the Bold,Cedric
Dagny,Éowyn
Éowyn,Dagny
$ kin saga add Cedric Maud
kin: warning: Berengar, Cedric, Maud are their own ancestors
the store has 9 records
$ kin saga loops
Berengar, Cedric, Maud are their own ancestors:
  Berengar is a parent of Cedric
  Cedric is a parent of Maud
  Maud is a parent of Berengar
$ kin saga query 'ancestor(x, "Maud")'
kin: the records or rules have changed, so evaluation starts over
kin: warning: Berengar, Cedric, Maud are their own ancestors
Aldric,Maud
Berengar,Maud
Cedric,Maud
Maud,Maud
```

## Commands
Each is written `kin STORE COMMAND`, where STORE is a folder. Loading records or rules makes it.

| Command | What it does |
|-|-|
| `load FILE` | Adds the records in a CSV file whose header names the columns `parent` and `child`. With `--replace`, they replace all that the store has |
| `add PARENT CHILD`, `remove PARENT CHILD` | Changes one record |
| `rename OLD NEW` | Changes someone's name in the records and the rules |
| `records` | Prints the records as CSV |
| `rules FILE` | Replaces the rules. With no file, it prints them |
| `query PATTERN` | Finishes the evaluation if need be, and prints the facts that match as CSV, sorted by name. `--count` only counts them |
| `run` | Evaluates, with a line for each round. `--rounds N` pauses after N more, and `--restart` starts over |
| `status` | Says how far evaluation has got, and how many facts each relation has |
| `loops` | Lists the people who are their own ancestors, and the records that make them so |

The store keeps its own copy of the records and rules, so load a file again after you edit it.

- `load` warns of two slips that are valid CSV, and loads the file all the same. "line 3: a quoted cell
  runs on to line 4" may mean that ditto marks (`"`) have swallowed a row, though a real note of
  several lines is warned of too. "line 5: this row repeats the header" means that "parent" is now a
  parent of "child", as happens when two files are joined.
- `rules FILE` refuses a file that's empty or only white space, as a failed pipe gives, and changes
  nothing. To clear the rules, give it a file with only a comment.
- A query over a loop warns of it on standard error, answers from the records as they stand, and
  exits with 0.
- The records have to fit in memory, at about 300 bytes each. Derived facts can outgrow it.
- A query finishes every rule first, for everyone. A loop of n people has n × n ancestors, so a large
  one can make even a small query slow.

The exit code is 1 for a mistake in a record, a rule, a query or the store's name, 2 for a wrong
option or a file that can't be read or written, and 3 for a damaged store. Answers are only complete
if it's 0.

Once records or rules have been saved, even none, a missing records.bin or rules.bin is damage. Each
command that needs the file names it, exits with 3 and changes nothing. `load FILE --replace` mends
the records, and `rules FILE` the rules. The store knows what it had by the empty files had-records
and had-rules, so copy those along with the rest. A store from before they existed opens as it is,
and is protected from its next confirmed `load`, `add`, `remove`, `rename` or `rules FILE` on. A
missing progress.bin only starts evaluation over.

## Renaming a character
`rename` changes a name in the store's records, and wherever its rules have that name in double
quotes. The files that you loaded are left alone, and loading them again would bring the old name
back. So print fresh copies, and work on those.

```console
$ kin draft load examples/dynasty.csv
the store has 8 records
$ kin draft rules examples/kinship.rules
the store has 8 rules
$ kin draft rename Aldric Zoric
changed 2 records and 1 rule
$ kin draft rename Maud Zoric
kin: somebody is already named Zoric
(exit code 1)
$ kin draft records > fresh.csv
$ kin draft rules > fresh.rules
$ grep Zoric fresh.csv fresh.rules
fresh.csv:Zoric,Berengar
fresh.csv:Zoric,Brenna
fresh.rules:lucky("Zoric").
```

Both names are read as `add` reads them, and only whole names match, so Aldric II would keep his. The
rest of the rules' text stays as you wrote it, and that includes a name in a comment. The store only
has a CSV file's `parent` and `child`, so don't print over one whose other columns you want to keep.

A rename is refused, with exit code 1 and no change, if the old name is in no record and no rule, or
else if the new one is in any. If it's killed or the disk fails, both the records and the rules have
been renamed, or neither has. Run it again: "nobody is named Aldric" then means that it had worked.
Evaluation starts over afterward.

## Rules
```
ancestor(a, d) if parent(a, d).
ancestor(a, d) if parent(a, c) and ancestor(c, d).
sibling(x, y) if parent(p, x) and parent(p, y) and x != y.
royal("Aldric").  # A rule with no conditions states a fact.
```
`parent(p, c)` comes from the records. Relations and variables are ASCII words that begin in lower
case, and `_` is anyone. A name goes in double quotes, and a quote inside it is written twice. A
relation takes one or more people. Every variable in a conclusion or beside `!=` has to appear in
one of the rule's plain conditions, which are those without `not` or `!=`. A query is written like
one plain condition.

`rules FILE` warns "line 1: mdi appears only once; write _ for anyone" of each variable that appears
just once in its rule, counting the conclusion, since it may be misspelt. The line is where the rule
begins. The rules are accepted, and such a variable means anyone. A query gets no such warning.

`run` and `query` warn "nobody is named Aldrik" on standard error, once for each name in a rule's
conditions or in the query that's in no record and no rule's conclusion. They answer as usual.

The order of rules and of conditions never changes the answers. Conditions are joined by one rule: of
those that share a variable with the ones already joined, take first one whose people are all known,
then `parent`, and then any other. Those that share none go last. A `not` waits until its variables
are known, and then ranks with the first kind. A tie goes to the one with the most people known, then
to a plain one, and then to the one written first.

A join also leaves out what could add nothing. A condition that only asks whether someone has a fact
stops at the first. And one that has few facts rules people out before its turn comes. So these take
about as long, in any order, as they would if a helper rule did part of the work:

```
inner(a, d) if ancestor(a, d) and ancestor(d, _).
relative(y) if hero(x) and ancestor(a, x) and ancestor(a, y).
```
Among 30 generations of 100 people, with one hero, they took 3 s and 2 s, ancestors included. With
400 people to a generation, they took 24 s and 20 s.

These limits remain:
- A family is taken to be small, so a rule can be slow if one person has thousands of children.
- A condition only rules people out early if its whole relation has few facts: at most four for each
  partial match that the join has so far. With `ancestor("Maud", x)` in place of `hero(x)`, the rule
  above can still take minutes. Give such a condition a helper: `hero(x) if ancestor("Maud", x).`
- It rules out single people, and not pairs. So write one such as `spouse(p, c)` before a pair such as
  `house(p, h) and house(c, h)`, or all the married people in a house are paired with each other.
- A variable that's also in another condition isn't like `_`, so `ancestor(d, z) and z != a` may try
  every z.
- A helper remembers whom it has found, and a single rule may find them again in each round. With
  nearly everyone a hero, `relative` took three times as long as with a helper, and on a single line
  of 1,500 generations, over twice as long.

## Saying "not"
Any of a rule's conditions may begin with `not`. It holds if no fact matches, among all that will ever
follow from the records and rules. Under `not`, `_` means anyone at all, so `not parent(_, p)` says
that p has no parent. Adding a record can therefore take an answer away.

```console
$ cat examples/absence.rules
founder(p) if parent(p, _) and not parent(_, p).
childless(p) if parent(_, p) and not parent(p, _).

# Half-siblings share a parent, and one of them has a parent whom the other doesn't.
sibling(x, y) if parent(p, x) and parent(p, y) and x != y.
half(x, y) if sibling(x, y) and parent(p, x) and not parent(p, y).
half(x, y) if half(y, x).
full(x, y) if not half(x, y) and sibling(x, y).
$ kin line load examples/dynasty.csv
the store has 8 records
$ kin line rules examples/absence.rules
the store has 6 rules
$ kin line query 'founder(p)'
Aldric
Maud
$ kin line query 'full(x, y)'
Berengar,Brenna
Brenna,Berengar
$ kin line add Aldric Wystan
the store has 9 records
$ kin line query 'half("Wystan", y)'
kin: the records or rules have changed, so evaluation starts over
Wystan,Berengar
Wystan,Brenna
$ echo 'heir(x) if parent(_, x) and not spare(x). spare(x) if heir(x).' > circle.rules
$ kin line rules circle.rules
kin: circle.rules: line 1: heir depends on its own absence: heir denies spare, which depends on heir
(exit code 1)
```

Any relation may be denied, even a recursive one or one that itself uses `not`, and a recursive rule
may use `not`. A misspelt name makes `not parent("Aldrik", x)` true of everyone, so heed the warning.
A relation or a variable may still be called `not`, as in `not not(x)`.

These are refused with exit code 1 and a line number, and the store stays as it was:
- A variable under `not` that's in none of the rule's plain conditions. Write `_` to mean anyone.
- A rule that has conditions, but no plain one.
- A relation that depends on its own absence, directly or through other rules, whatever the records
  are. The message has the line of the first `not` on such a circle, and that circle's relations.
- `not` before `!=` or before a second `not`.
- A query that begins with `not` and a relation. Put it in a rule, and ask about that.

A rule waits until all that it denies is complete. So evaluation goes through stages, each of which
ends with a round that finds nothing new, and rules without `not` begin in the first. In its first
round, a rule that has waited tries all the facts so far, beginning with its smallest derived
relation. After that it only tries combinations with a new fact. Rounds are numbered in one sequence,
and can be paused or killed as usual. `run` and `status` only say "finished" once no rule is waiting.

A `not` is looked up on disk as a plain condition is, and takes about as long. Among 30 generations of
400 people, deriving 31 million ancestors took 12 s and 31 MB of memory, and denying them as well
took 11 to 19 s and 31 to 47 MB. But a `not` can only rule people out, and can't find them. So
`royal(x) and royal(y) and not ancestor(x, y)` has to try every pair of royals, and whatever a `not`
lets through still has to meet the rule's other conditions.

## How it works
A relation is kept as a few sorted, checksummed files for each order of columns that a rule looks it
up by. A round joins the previous round's new facts with those, sorts what it derives, drops what's
known, and writes the rest as new files. It's complete once a small progress file, which lists them,
has replaced the last one. That file also has a SHA-256 of the records, the rules and the build of
kin that wrote it, and if they no longer match it, everything derived is thrown away. A build is
known by the linker's hash of its code, so there is no version to raise. After any upgrade a store
keeps its records and rules, and starts its evaluation over once, saying "the program has changed".
Going back to a build from before that message takes `run --restart`, since it can't read the newer
progress file and reports it as damaged.

A rename that changes both the records and the rules takes effect by saving both in rules.bin. It then
writes records.bin, and rules.bin again with only the rules. If it's stopped in between, the records
are read from rules.bin, and the next command that takes the lock finishes the job. Among two million
records and 20,000 rules, a rename took 2 s and 410 MB, which is about what an `add` takes.

Memory holds the records, a few buffers of `--buffer` rows each, and a bit for each person and each
variable of the rule that's being joined. On one machine, 89 million cousins among 16,000 people
took 17 s, 28 MB of memory and 690 MB of disk, and the ancestors of a million people took 3 s and
320 MB of memory. Each round waits for the disk, so a single line of 2,000 generations took 12 s.

## What's proved and what's tested
The proofs cover which steps a command takes, and in what order. **That the answers are right is only
tested**, against a brute-force model on random records and rules. No proof below covers:
- reading the command line, a CSV file or the text of the rules, or warning of slips in them
- sorting, merging, searching and joining facts, or picking out and printing those that a query asks for
- that the records, the rules and the progress each go to the right file, and come back from it. Where
  a proof says "saved", it means that those bytes were written to disk so as to survive a power loss.

### Loops
- **Proved:** two people are found to share a loop exactly if each is the other's ancestor, so
  someone is in one exactly if they are their own. A library finds the loops. Its answer is checked
  on every call, and the program stops if it's wrong.
- **Proved:** a `run` or `query` can't take rounds without end. This rests on a check in every round,
  which stops the program if a relation has more facts than its people could make. That limit is huge
  for a large dynasty, so it says nothing of how long a query takes.
- **Only tested:** that each single round ends, that neither check ever fails, the records that
  `loops` lists, and that the warnings name everyone who was found.

### Rounds
- **Proved:** a round keeps every file of known facts, or else a merge of it. The number of facts in
  each merge is checked as it's made.
- **Proved:** a fact is only written as new after a search of its relation's known facts has missed
  it, and every fact that the search misses is written. Each other sorted copy of the relation gains
  as many, which is checked as they're copied.
- **Proved:** for each rule that has begun and can still add facts, a round runs joins that are planned
  to cover every combination with a new fact. They're given the facts that the round before left.
- **Proved:** the way that facts are split into old and new gives each such combination to just one of
  a rule's joins, and gives none a combination of old facts alone.
- **Only tested:** that the joins keep to that split, and so do no work twice, and that all they derive
  reaches the search. For rules without `not`, each round's count of new facts is compared with the
  model's.
- **Only tested:** that no answer is lost when a join leaves out a fact that's like another, or someone
  whom a later condition would turn down.

### Not
- **Proved:** rules are refused as a circle exactly if one of them denies its own relation, or one that
  depends on it, and no such rules are ever accepted. This rests on the same check as loops do.
- **Proved:** a `not` is only judged on a relation whose stage is over, and no round adds a fact to such
  a relation. Its stage isn't over until its rules have begun, and ends no earlier than the stage of
  anything that they read.
- **Proved:** no stage is skipped, or left while a fact is new. A stage's first round runs each rule
  that waited for it, on all the facts, and answers are only read once no rule is waiting.
- **Only tested:** that a `not` is judged only once its variables are known, and that working out the
  stages ends. So are the other refusals, the line and relations that a circle's message gives, and
  the warnings of unknown names.

### Resuming, and changed inputs
- **Proved:** `run` and `query` only work with progress whose fingerprint is current. That's a SHA-256
  over the running build's id, all the records and the rules' whole text, as just read.
- **Proved:** the bytes that are saved as progress read back as the same progress. If its fingerprint
  is current, an evaluation that begins goes on from just that progress, unless you ask it to restart.
  Answers are only read once no fact is still new.
- **Proved:** each file of facts is synced to disk as it's finished, apart from a sort's scratch files,
  and their folder is synced before the progress is saved. Old files are only cleared away once the
  progress is safely on disk or removed for good, and never a file that the progress lists.
- **Only tested:** that a change makes evaluation start over with none of the old facts, that `status`
  notices it, that the reason given is the true one, and that an edit to the code changes the build's
  id. So is that a file of facts from other records or rules is refused, by 32 bits of the fingerprint
  that go into its checksums.
- **Only tested:** that a resumed run does the same rounds and gives the same answers as an unbroken
  one. That's tried after every round on random rules, after simulated kills, power losses and disk
  failures at each file operation, after a kill followed by a power loss, and after real kills.
  So is that a round that fills the disk gives the room back.

### Renaming
- **Proved:** a rename is refused exactly if the old name is nowhere or the new one is somewhere, and
  then none of it is saved. Otherwise people who had different names still do, the old name is left
  nowhere, and the records are just those from before with the new name in its place.
- **Checked on every rename:** the new rules have the same names in the same order, with the new one
  in place of the old. The program stops if they don't.
- **Proved:** a rename is only confirmed once all that it changes is saved. If that's both the records
  and the rules, they're saved together before either is saved alone. A command that takes the lock
  and finds them together separates them before it goes on.
- **Only tested:** that all the names in a rule are found, which the lines above rely on. So are the
  counts, that the rest of the rules' text is kept, and that every answer is as before, renamed and
  sorted. So is that no command sees half a rename, whether it runs beside one or after a kill, a
  power loss or a disk failure at any file operation.

### Changing the store
- **Checked by the compiler:** a command has to hold the store's lock to change its files, or to open
  a query's answers.
- **Proved:** a command that takes the lock reads no records, rules or progress before it. `status`,
  `records`, `loops` and printing the rules never take it.
- **Proved:** apart from finishing a stopped rename, `load`, `add` and `remove` save the records that
  they read with just the change asked for. They and `rules FILE` only confirm once they have saved.
- **Proved:** `rules FILE` only makes a store or saves rules if they have more than white space.
- **Proved:** a missing records.bin or rules.bin only reads as empty if its marker, had-records or
  had-rules, was missing too. No progress is thrown away until the records and rules have been read.
- **Only tested:** that the records and rules read back as they were saved, that each confirmed change
  leaves the markers, and that a stopped first save isn't taken for damage.
- **Only tested:** that the lock keeps other commands waiting, that a query lets go of it before it
  prints, and that a change is all or nothing whatever fails.

That memory stays small is only tested, on 22 million facts, and on 31 million that are denied. So are
the order of a rule's joins, that the order of rules and conditions never changes the answers, and
that a sort writes each row only a few times. The checksum of each file or block is checked as it's
read, and indexes and arithmetic are checked at run time too.
