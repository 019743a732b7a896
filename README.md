# kin

Keeps the parentage records of an invented dynasty in a folder, and answers questions about them by
rules that may refer to themselves and each other. Derived facts live in files, so they can outgrow
memory. It can be killed at any moment, and goes on from its last completed round.

Build it with `stet build -o tmp/kin`, and put `tmp/kin` on your PATH.

```console
$ kin saga load examples/dynasty.csv
the store has 8 records
$ kin saga rules examples/kinship.rules
the store has 8 rules
$ kin saga query 'cousin(x, y)'
Cedric,Corvin the Bold
Corvin the Bold,Cedric
Dagny,Éowyn
Éowyn,Dagny
$ kin saga add Cedric Maud
kin: warning: Berengar, Cedric, Maud are their own ancestors
the store has 9 records
$ kin saga loops
Berengar, Cedric, Maud are their own ancestors:
  Berengar is a parent of Cedric
  Cedric is a parent of Maud
  Maud is a parent of Berengar
$ kin saga query 'ancestor(x, "Maud")'
kin: the records or rules have changed, so evaluation starts over
kin: warning: Berengar, Cedric, Maud are their own ancestors
Aldric,Maud
Berengar,Maud
Cedric,Maud
Maud,Maud
```

## Commands
Each is written `kin STORE COMMAND`, where STORE is a folder. Loading records or rules makes it.

| Command | What it does |
|-|-|
| `load FILE` | Adds the records in a CSV file whose header names the columns `parent` and `child`. With `--replace`, they replace all that the store has |
| `add PARENT CHILD`, `remove PARENT CHILD` | Changes one record |
| `rename OLD NEW` | Changes someone's name in the records and the rules |
| `records` | Prints the records as CSV |
| `rules FILE` | Replaces the rules. With no file, it prints them |
| `query PATTERN` | Finishes the evaluation if need be, and prints the facts that match as CSV, sorted by name. `--count` only counts them |
| `run` | Evaluates, with a line for each round. `--rounds N` pauses after N more, and `--restart` starts over |
| `status` | Says how far evaluation has got, and how many facts each relation has |
| `loops` | Lists the people who are their own ancestors, and the records that make them so |

The store keeps its own copy of the records and rules, so load a file again after you edit it.

- `load` warns of two slips that are valid CSV, and loads the file all the same. "line 3: a quoted cell
  runs on to line 4" may mean that ditto marks (`"`) have swallowed a row, though a real note of
  several lines is warned of too. "line 5: this row repeats the header" means that "parent" is now a
  parent of "child", as happens when two files are joined.
- `rules FILE` refuses a file that's empty or only white space, as a failed pipe gives, and changes
  nothing. To clear the rules, give it a file with only a comment.
- A query over a loop warns of it on standard error, answers from the records as they stand, and
  exits with 0.
- The records have to fit in memory, at about 300 bytes each. Derived facts can outgrow it.
- A query finishes every rule first, for everyone. A loop of n people has n × n ancestors, so a large
  one can make even a small query slow.

The exit code is 1 for a mistake in a record, a rule, a query or the store's name, 2 for a wrong
option or a file that can't be read or written, and 3 for a damaged store. Answers are only complete
if it's 0.

Once records or rules have been saved, even none, a missing records.bin or rules.bin is damage. Each
command that needs the file names it, exits with 3 and changes nothing. `load FILE --replace` mends
the records, and `rules FILE` the rules. The store knows what it had by the empty files had-records
and had-rules, so copy those along with the rest. A store from before they existed opens as it is,
and is protected from its next confirmed `load`, `add`, `remove`, `rename` or `rules FILE` on. A
missing progress.bin only starts evaluation over.

## Renaming a character
`rename` changes a name in the store's records, and wherever its rules have that name in double
quotes. The files that you loaded are left alone, and loading them again would bring the old name
back. So print fresh copies, and work on those.

```console
$ kin draft load examples/dynasty.csv
the store has 8 records
$ kin draft rules examples/kinship.rules
the store has 8 rules
$ kin draft rename Aldric Zoric
changed 2 records and 1 rule
$ kin draft rename Maud Zoric
kin: somebody is already named Zoric
(exit code 1)
$ kin draft records > fresh.csv
$ kin draft rules > fresh.rules
$ grep Zoric fresh.csv fresh.rules
fresh.csv:Zoric,Berengar
fresh.csv:Zoric,Brenna
fresh.rules:lucky("Zoric").
```

Both names are read as `add` reads them, and only whole names match, so Aldric II would keep his. The
rest of the rules' text stays as you wrote it, and that includes a name in a comment. The store only
has a CSV file's `parent` and `child`, so don't print over one whose other columns you want to keep.

A rename is refused, with exit code 1 and no change, if the old name is in no record and no rule, or
else if the new one is in any. If it's killed or the disk fails, both the records and the rules have
been renamed, or neither has. Run it again: "nobody is named Aldric" then means that it had worked.
Evaluation starts over afterward.

## Rules
```
ancestor(a, d) if parent(a, d).
ancestor(a, d) if parent(a, c) and ancestor(c, d).
sibling(x, y) if parent(p, x) and parent(p, y) and x != y.
royal("Aldric").  # A rule with no conditions states a fact.
```
`parent(p, c)` comes from the records. Relations and variables are ASCII words that begin in lower
case, and `_` is anyone. A name goes in double quotes, and a quote inside it is written twice. A
relation takes one or more people. Every variable in a conclusion or beside `!=` has to appear in
one of the rule's plain conditions, which are those without `not` or `!=`. A query is written like
one plain condition.

`rules FILE` warns "line 1: mdi appears only once; write _ for anyone" of each variable that appears
just once in its rule, counting the conclusion, since it may be misspelt. The line is where the rule
begins. The rules are accepted, and such a variable means anyone. A query gets no such warning.

`run` and `query` warn "nobody is named Aldrik" on standard error, once for each name in a rule's
conditions or in the query that's in no record and no rule's conclusion. They answer as usual.

The order of rules and of conditions never changes the answers. Conditions are joined by one rule: of
those that share a variable with the ones already joined, take first one whose people are all known,
then `parent`, and then any other. Those that share none go last. A `not` waits until its variables
are known, and then ranks with the first kind. A tie goes to the one with the most people known, then
to a plain one, and then to the one written first.

A join also leaves out what could add nothing. A condition that only asks whether someone has a fact
stops at the first. And one that has few facts rules people out before its turn comes. So these take
about as long, in any order, as they would if a helper rule did part of the work:

```
inner(a, d) if ancestor(a, d) and ancestor(d, _).
relative(y) if hero(x) and ancestor(a, x) and ancestor(a, y).
```
Among 30 generations of 100 people, with one hero, they took 3 s and 2 s, ancestors included. With
400 people to a generation, they took 24 s and 20 s.

These limits remain:
- A family is taken to be small, so a rule can be slow if one person has thousands of children.
- A condition only rules people out early if its whole relation has few facts: at most four for each
  partial match that the join has so far. With `ancestor("Maud", x)` in place of `hero(x)`, the rule
  above can still take minutes. Give such a condition a helper: `hero(x) if ancestor("Maud", x).`
- It rules out single people, and not pairs. So write one such as `spouse(p, c)` before a pair such as
  `house(p, h) and house(c, h)`, or all the married people in a house are paired with each other.
- A variable that's also in another condition isn't like `_`, so `ancestor(d, z) and z != a` may try
  every z.
- A helper remembers whom it has found, and a single rule may find them again in each round. With
  nearly everyone a hero, `relative` took three times as long as with a helper, and on a single line
  of 1,500 generations, over twice as long.

## Saying "not"
Any of a rule's conditions may begin with `not`. It holds if no fact matches, among all that will ever
follow from the records and rules. Under `not`, `_` means anyone at all, so `not parent(_, p)` says
that p has no parent. Adding a record can therefore take an answer away.

```console
$ cat examples/absence.rules
founder(p) if parent(p, _) and not parent(_, p).
childless(p) if parent(_, p) and not parent(p, _).

# Half-siblings share a parent, and one of them has a parent whom the other doesn't.
sibling(x, y) if parent(p, x) and parent(p, y) and x != y.
half(x, y) if sibling(x, y) and parent(p, x) and not parent(p, y).
half(x, y) if half(y, x).
full(x, y) if not half(x, y) and sibling(x, y).
$ kin line load examples/dynasty.csv
the store has 8 records
$ kin line rules examples/absence.rules
the store has 6 rules
$ kin line query 'founder(p)'
Aldric
Maud
$ kin line query 'full(x, y)'
Berengar,Brenna
Brenna,Berengar
$ kin line add Aldric Wystan
the store has 9 records
$ kin line query 'half("Wystan", y)'
kin: the records or rules have changed, so evaluation starts over
Wystan,Berengar
Wystan,Brenna
$ echo 'heir(x) if parent(_, x) and not spare(x). spare(x) if heir(x).' > circle.rules
$ kin line rules circle.rules
kin: circle.rules: line 1: heir depends on its own absence: heir denies spare, which depends on heir
(exit code 1)
```

Any relation may be denied, even a recursive one or one that itself uses `not`, and a recursive rule
may use `not`. A misspelt name makes `not parent("Aldrik", x)` true of everyone, so heed the warning.
A relation or a variable may still be called `not`, as in `not not(x)`.

These are refused with exit code 1 and a line number, and the store stays as it was:
- A variable under `not` that's in none of the rule's plain conditions. Write `_` to mean anyone.
- A rule that has conditions, but no plain one.
- A relation that depends on its own absence, directly or through other rules, whatever the records
  are. The message has the line of the first `not` on such a circle, and that circle's relations.
- `not` before `!=` or before a second `not`.
- A query that begins with `not` and a relation. Put it in a rule, and ask about that.

A rule waits until all that it denies is complete. So evaluation goes through stages, each of which
ends with a round that finds nothing new, and rules without `not` begin in the first. In its first
round, a rule that has waited tries all the facts so far, beginning with its smallest derived
relation. After that it only tries combinations with a new fact. Rounds are numbered in one sequence,
and can be paused or killed as usual. `run` and `status` only say "finished" once no rule is waiting.

A `not` is looked up on disk as a plain condition is, and takes about as long. Among 30 generations of
400 people, deriving 31 million ancestors took 12 s and 31 MB of memory, and denying them as well
took 11 to 19 s and 31 to 47 MB. But a `not` can only rule people out, and can't find them. So
`royal(x) and royal(y) and not ancestor(x, y)` has to try every pair of royals, and whatever a `not`
lets through still has to meet the rule's other conditions.

## What's proved and what's tested
**That the answers are right is only tested,** by comparing them with a slow, simple model on random
records and rules. The proofs mostly cover which steps a command takes, and in what order.

These things are proved:
- Two people are found to share a loop exactly if each is the other's ancestor. That the warnings then
  name them all is only tested.
- Rules are refused as a circle exactly if a relation depends on its own absence. This and the search
  for loops both rest on a check that's made on every call, and that stops kin if it fails.
- An evaluation can't take rounds without end. This too rests on a check, in every round. That each
  single round ends is only tested.
- A `not` is only judged on a relation that can gain no more facts.
- `run` and `query` only go on from progress whose fingerprint matches the current records, rules and
  build of kin. That starting over leaves none of the old facts is only tested.
- A change is only confirmed once it has been written to disk. That it reads back the same is only
  tested.
- A rename never gives two people the same name, or leaves the old name in a record. That it leaves
  none in the rules is checked on every rename, but finding the names in a rule is only tested.
- `rules FILE` never saves rules that are empty or only white space.

These things are only tested:
- After a kill, a power loss or a disk failure, a run goes on to give the same answers, and a change
  has either been made whole or not at all.
- Commands that run at the same time act as if they took turns.
- A lost or damaged file is reported, and memory stays small as the derived facts grow.
- CSV files, rules and queries are read as this page says, with the warnings that it describes.

[src/README.md](src/README.md) has the full account, and is the place to start if you want to change kin.
