# kin

kin helps a novelist keep track of an invented dynasty. You give it records of who is whose parent,
and rules that say what an ancestor, a cousin or an heir is. It works out everything that follows, and
answers your questions. If a mistaken record makes someone their own ancestor, it tells you who is in
the loop. It keeps its work in files, so the results can outgrow memory, and it can be stopped at any
moment and go on later.

## Getting started
In the project's top folder, build kin and put it on your PATH.

```sh
stet build -o tmp/kin
export PATH="$PWD/tmp:$PATH"
```

You need two files, and examples/ has one of each. The records are a CSV file, and the rules are
plain text.

```console
$ cat examples/dynasty.csv
parent,child
Aldric,Berengar
Aldric,Brenna
Maud,Berengar
Maud,Brenna
Berengar,Cedric
Brenna,Corvin the Bold
Cedric,Dagny
Corvin the Bold,Éowyn
$ cat examples/kinship.rules
# parent(p, c) comes from the records, and means that p is a parent of c.

ancestor(a, d) if parent(a, d).
ancestor(a, d) if parent(a, c) and ancestor(c, d).

# This includes half-siblings.
sibling(x, y) if parent(p, x) and parent(p, y) and x != y.

# First cousins, second cousins and so on.
cousin(x, y) if parent(p, x) and parent(q, y) and sibling(p, q) and x != y.
cousin(x, y) if parent(p, x) and parent(q, y) and cousin(p, q) and x != y.

# The crown's luck skips a generation. These two rules refer to each other.
lucky("Aldric").
unlucky(c) if lucky(p) and parent(p, c).
lucky(c) if unlucky(p) and parent(p, c).
```

Load them both into a store, which is a folder that kin makes and looks after. This one is called
saga. Then ask who are cousins, and who Cedric's ancestors are.

```console
$ kin saga load examples/dynasty.csv
the store has 8 records
$ kin saga rules examples/kinship.rules
the store has 8 rules
$ kin saga query 'cousin(x, y)'
Cedric,Corvin the Bold
Corvin the Bold,Cedric
Dagny,Éowyn
Éowyn,Dagny
$ kin saga query 'ancestor(x, "Cedric")'
Aldric,Cedric
Berengar,Cedric
Maud,Cedric
```

The store keeps its own copy of the records and rules, so load a file again after you edit it. Use
`load --replace` if you took records out.

## Writing rules
A rule has a conclusion, which holds whenever all the conditions after `if` do. The second of these
says that a is an ancestor of d if a is a parent of someone who is an ancestor of d. Rules may refer to
themselves and to each other, and neither their order nor that of their conditions changes the answers.

```
ancestor(a, d) if parent(a, d).
ancestor(a, d) if parent(a, c) and ancestor(c, d).
sibling(x, y) if parent(p, x) and parent(p, y) and x != y.
royal("Aldric").  # A rule with no conditions states a fact.
```

- The relation `parent(p, c)` comes from the records, and your rules define the others. A relation
  takes one or more people.
- Relations and variables are ASCII words that begin in lower case, and `_` means anyone.
- A name goes in double quotes, and a quote inside it is written twice.
- Every variable in a conclusion or beside `!=` has to appear in one of the rule's plain conditions,
  which are those without `not` or `!=`.
- A query is written like one plain condition.

### Saying "not"
Any of a rule's conditions may begin with `not`. It holds if no fact matches, among all that will ever
follow from the records and rules. Under `not`, `_` means anyone at all, so `not parent(_, p)` says
that p has no parent. Adding a record can therefore take an answer away.

```console
$ cat examples/absence.rules
founder(p) if parent(p, _) and not parent(_, p).
childless(p) if parent(_, p) and not parent(p, _).

# Half-siblings share a parent, and one of them has a parent whom the other doesn't.
sibling(x, y) if parent(p, x) and parent(p, y) and x != y.
half(x, y) if sibling(x, y) and parent(p, x) and not parent(p, y).
half(x, y) if half(y, x).
full(x, y) if not half(x, y) and sibling(x, y).
$ kin line load examples/dynasty.csv
the store has 8 records
$ kin line rules examples/absence.rules
the store has 6 rules
$ kin line query 'founder(p)'
Aldric
Maud
$ kin line query 'full(x, y)'
Berengar,Brenna
Brenna,Berengar
$ kin line add Aldric Wystan
the store has 9 records
$ kin line query 'half("Wystan", y)'
kin: the records or rules have changed, so evaluation starts over
Wystan,Berengar
Wystan,Brenna
$ echo 'heir(x) if parent(_, x) and not spare(x). spare(x) if heir(x).' > circle.rules
$ kin line rules circle.rules
kin: circle.rules: line 1: heir depends on its own absence: heir denies spare, which depends on heir
(exit code 1)
```

Any relation may be denied, even a recursive one or one that itself uses `not`, and a recursive rule
may use `not`. A relation or a variable may also be called `not`, as in `not not(x)`.

kin refuses the following with a line number, and the store stays as it was:
- A variable under `not` is in none of the rule's plain conditions. Write `_` to mean anyone.
- A rule has conditions, but no plain one.
- A relation depends on its own absence, directly or through other rules, whatever the records are.
  The message has the line of the first `not` on such a circle, and that circle's relations.
- A `not` comes before `!=` or before a second `not`.
- A query begins with `not` and a relation. Put it in a rule, and ask about that.

## Commands
Each command is written `kin STORE COMMAND`, and `kin --help` lists them. `load`, `add` and
`rules FILE` make the store if it isn't there.

| Command | What it does |
|-|-|
| `load FILE` | Adds the records in a CSV file whose header names the columns `parent` and `child`. With `--replace`, they replace all that the store has |
| `add PARENT CHILD`, `remove PARENT CHILD` | Changes one record |
| `rename OLD NEW` | Changes someone's name in the records and the rules |
| `records` | Prints the records as CSV |
| `rules FILE` | Replaces the rules. With no file, it prints them |
| `query PATTERN` | Finishes the evaluation if need be, and prints the facts that match as CSV, sorted by name. `--count` only counts them |
| `run` | Evaluates, with a line for each round. `--rounds N` pauses after N more, and `--restart` starts over |
| `status` | Says how far evaluation has got, and how many facts each relation has |
| `loops` | Lists the people who are their own ancestors, and the records that make them so |

`rules FILE` refuses a file that's empty or only white space, as a failed pipe gives, and changes
nothing. To clear the rules, give it a file with only a comment.

The exit code is 1 for a mistake in a record, a rule, a query or the store's name, 2 for a wrong
option or a file that can't be read or written, and 3 for a damaged store. Answers are only complete
if it's 0.

## Loops and other slips
A record that makes someone their own ancestor is accepted with a warning, and `loops` shows the
records that could be at fault. A query still ends, and answers from the records as they stand.

```console
$ kin saga add Cedric Maud
kin: warning: Berengar, Cedric, Maud are their own ancestors
the store has 9 records
$ kin saga loops
Berengar, Cedric, Maud are their own ancestors:
  Berengar is a parent of Cedric
  Cedric is a parent of Maud
  Maud is a parent of Berengar
$ kin saga query 'ancestor(x, "Maud")'
kin: the records or rules have changed, so evaluation starts over
kin: warning: Berengar, Cedric, Maud are their own ancestors
Aldric,Maud
Berengar,Maud
Cedric,Maud
Maud,Maud
$ kin saga remove Cedric Maud
the store has 8 records
```

kin warns of four other likely slips. Every warning goes to standard error, and the command goes on as
usual and can still exit with 0.

- `load` says "line 3: a quoted cell runs on to line 4" because ditto marks (`"`) may have swallowed a
  row. A real note of several lines is warned of too.
- `load` says "line 5: this row repeats the header" because "parent" is now a parent of "child", as
  happens when two files are joined.
- `rules FILE` says "line 1: mdi appears only once; write _ for anyone" of each variable that appears
  just once in its rule, counting the conclusion, since it may be misspelt. The line is where the rule
  begins, and such a variable means anyone.
- `run` and `query` say "nobody is named Aldrik" once for each name in a rule's conditions or in the
  query that's in no record and no rule's conclusion. Heed this one, because a misspelt name makes
  `not parent("Aldrik", x)` true of everyone.

## Stopping and going on
kin evaluates the rules in rounds, each of which follows up the facts that the one before found. A
query does this by itself, and `run` lets you watch. If either is paused or killed, the next goes on
from the last completed round.

```console
$ kin saga run --rounds 2
kin: the records or rules have changed, so evaluation starts over
round 1: 14 derived, 12 new
round 2: 10 derived, 10 new
unfinished after round 2
$ kin saga run
resuming after round 2
round 3: 8 derived, 8 new
round 4: 0 derived, 0 new
finished in round 4
```

If the records or rules have changed, kin throws away all that it derived and starts over. After an
upgrade it keeps the records and rules and starts over once, saying "the program has changed".

A rule with `not` waits until all that it denies is complete. So evaluation goes through stages, each
of which ends with a round that finds nothing new, and rules without `not` begin in the first. Rounds
are numbered in one sequence, and `run` and `status` only say "finished" once no rule is waiting.

## Renaming a character
`rename` changes a name in the store's records, and wherever its rules have that name in double
quotes. The files that you loaded are left alone, so print fresh copies, and work on those.

```console
$ kin draft load examples/dynasty.csv
the store has 8 records
$ kin draft rules examples/kinship.rules
the store has 8 rules
$ kin draft rename Aldric Zoric
changed 2 records and 1 rule
$ kin draft rename Maud Zoric
kin: somebody is already named Zoric
(exit code 1)
$ kin draft records > fresh.csv
$ kin draft rules > fresh.rules
$ grep Zoric fresh.csv fresh.rules
fresh.csv:Zoric,Berengar
fresh.csv:Zoric,Brenna
fresh.rules:lucky("Zoric").
```

Both names are read as `add` reads them, and only whole names match, so Aldric II would keep his. The
rest of the rules' text stays as you wrote it, and that includes a name in a comment. The store only
has a CSV file's `parent` and `child`, so don't print over one whose other columns you want to keep.

A rename is refused, with exit code 1 and no change, if the old name is in no record and no rule, or
else if the new one is in any. If it's killed or the disk fails, both the records and the rules have
been renamed, or neither has. Run it again: "nobody is named Aldric" then means that it had worked.
Evaluation starts over afterward.

## Lost and damaged files
A store has its records in records.bin, its rules in rules.bin, its progress in progress.bin and the
derived facts in facts/. A command that needs a damaged file names it and exits with 3.

| File | How to mend it |
|-|-|
| records.bin | `load FILE --replace` |
| rules.bin | `rules FILE` |
| progress.bin, or one in facts/ | `run --restart` |

Once records or rules have been saved, even none, a missing records.bin or rules.bin counts as damage
too, and a command that needs it changes nothing. The store knows what it had by the empty files
had-records and had-rules, so copy those along with the rest. A missing progress.bin only starts
evaluation over.

## Speed and memory
Memory holds the records and a few buffers, each of a million rows unless you give `--buffer ROWS`.
These figures are from one machine.

| Job | Time | Memory |
|-|-|-|
| Finding 89 million cousins among 16,000 people, which took 690 MB of disk | 17 s | 28 MB |
| Finding the ancestors of a million people | 3 s | 320 MB |
| Finding 31 million ancestors in 30 generations of 400 people | 12 s | 31 MB |
| The same, and denying them with `not` as well | 11 to 19 s | 31 to 47 MB |
| A rename among two million records and 20,000 rules, or about the same for an `add` | 2 s | 410 MB |

kin chooses the order in which to join a rule's conditions. Of those that share a variable with the
ones already joined, it takes first one whose people are all known, then `parent`, and then any other.
Those that share none go last. A `not` waits until its variables are known, and then ranks with the
first kind. A tie goes to the one with the most people known, then to a plain one, and then to the one
written first. A rule that has waited begins its first round with its smallest derived relation.

A join also leaves out what could add nothing. A condition that only asks whether someone has a fact
stops at the first, and one that has few facts rules people out before its turn comes. So these take
about as long, in any order, as they would if a helper rule did part of the work:

```
inner(a, d) if ancestor(a, d) and ancestor(d, _).
relative(y) if hero(x) and ancestor(a, x) and ancestor(a, y).
```

Among 30 generations of 100 people, with one hero, they took 3 s and 2 s, ancestors included. With
400 people to a generation, they took 24 s and 20 s.

## Limits
**Some slips get no warning.**
- Names that only look alike are two people, such as D'Arcy with a straight apostrophe and with a
  curly one.
- Nothing warns of a misspelt name in a stated fact, such as `lucky("Aldrik").`
- Nothing warns of a name in a query that's written in lower case without quotes. It's a variable, so
  `parent(aldric, x)` matches every record.
- `add` to a misspelt store makes a new one, as `load` and `rules FILE` do.
- A row "child,parent" under the header "parent,child" gets no warning, and the rows after it load
  upside down. So files that you join need their columns in the same order.
- Loading an old file after a rename brings the old name back, as another person.

**A store needs some care.**
- facts/ belongs to kin, so keep no files of your own there. It can't be a link, though the whole
  store can. If it's lost from a finished store, only a query notices.
- A store without had-records and had-rules, such as one from before they existed, takes a lost file
  for an empty one. It's protected from its next confirmed `load`, `add`, `remove`, `rename` or
  `rules FILE` on.
- If a rename is stopped and rules.bin is then lost, the records may go back to the old name.
- A build from before the message "the program has changed" reports a newer build's progress.bin as
  damaged, so going back to one takes `run --restart`.

**Some dynasties and rules are too large or too slow.**
- The records have to fit in memory, at about 300 bytes each. Only the derived facts can outgrow it.
- A query finishes every rule first, for everyone. A loop of n people has n × n ancestors, so a large
  one can make even a small query slow.
- Each round waits for the disk, so a single line of 2,000 generations took 12 s.
- A family is taken to be small, so a rule can be slow if one person has thousands of children.
- A condition only rules people out early if its whole relation has few facts: at most four for each
  partial match that the join has so far. With `ancestor("Maud", x)` in place of `hero(x)`, the rule
  for `relative` can still take minutes. Give such a condition a helper, as in
  `hero(x) if ancestor("Maud", x).`
- A condition rules out single people early, and not pairs. So write one such as `spouse(p, c)` before
  a pair such as `house(p, h) and house(c, h)`, or all the married people in a house are paired with
  each other.
- A variable that's also in another condition isn't like `_`, so `ancestor(d, z) and z != a` may try
  every z.
- A helper remembers whom it has found, and a single rule may find them again in each round. With
  nearly everyone a hero, `relative` took three times as long as with a helper, and on a single line
  of 1,500 generations, over twice as long.
- A `not` takes about as long as a plain condition, but it can only rule people out, and can't find
  them. So `royal(x) and royal(y) and not ancestor(x, y)` has to try every pair of royals, and whatever
  a `not` lets through still has to meet the rule's other conditions.

## What's proved and what's tested
**That the answers are right is only tested,** by comparing them with a slow, simple model on random
records and rules. The proofs mostly cover which steps a command takes, and in what order.

These things are proved:
- Two people are found to share a loop exactly if each is the other's ancestor. That the warnings then
  name them all is only tested.
- Rules are refused as a circle exactly if a relation depends on its own absence. This and the search
  for loops both rest on a check that's made on every call, and that stops kin if it fails.
- An evaluation can't take rounds without end. This too rests on a check, in every round. That each
  single round ends is only tested.
- A `not` is only judged on a relation that can gain no more facts.
- `run` and `query` only go on from progress whose fingerprint matches the current records, rules and
  build of kin. That starting over leaves none of the old facts is only tested.
- A change is only confirmed once it has been written to disk. That it reads back the same is only
  tested.
- A rename never gives two people the same name, or leaves the old name behind. This rests on a check
  of the new rules in every rename, and on finding all the names in a rule, which is only tested.
- `rules FILE` never saves rules that are empty or only white space.

These things are only tested:
- After a kill, a power loss or a disk failure, a run goes on to give the same answers, and a change
  has either been made whole or not at all.
- Commands that run at the same time act as if they took turns.
- A lost or damaged file is reported, and memory stays small as the derived facts grow.
- CSV files, rules and queries are read as this page says, with the warnings that it describes.

[src/README.md](src/README.md) has the full account, and is the place to start if you want to change
kin.
