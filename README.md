# kin

Keeps the parentage records of an invented dynasty in a folder, and answers questions about them by
rules that may refer to themselves and each other. Derived facts live in files, so they can outgrow
memory. It can be killed at any moment, and goes on from its last completed round.

Build it with `stet build -o tmp/kin`, and put `tmp/kin` on your PATH.

```console
$ kin saga load examples/dynasty.csv
the store has 8 records
$ kin saga rules examples/kinship.rules
the store has 8 rules
$ kin saga query 'cousin(x, y)'
Cedric,Corvin the Bold
Corvin the Bold,Cedric
Dagny,Éowyn
Éowyn,Dagny
$ kin saga add Cedric Maud
the store has 9 records
kin: warning: Berengar, Cedric, Maud are their own ancestors
$ kin saga loops
Berengar, Cedric, Maud are their own ancestors:
  Berengar is a parent of Cedric
  Cedric is a parent of Maud
  Maud is a parent of Berengar
$ kin saga query 'ancestor(x, "Maud")'
kin: the records or rules have changed, so evaluation starts over
kin: warning: Berengar, Cedric, Maud are their own ancestors
Aldric,Maud
Berengar,Maud
Cedric,Maud
Maud,Maud
```

## Commands
Each is written `kin STORE COMMAND`, where STORE is a folder. Loading records or rules makes it.

| Command | What it does |
|-|-|
| `load FILE` | Adds the records in a CSV file whose header names the columns `parent` and `child`. With `--replace`, they replace all that the store has |
| `add PARENT CHILD`, `remove PARENT CHILD` | Changes one record |
| `records` | Prints the records as CSV |
| `rules FILE` | Replaces the rules. With no file, it prints them |
| `query PATTERN` | Finishes the evaluation if need be, and prints the facts that match as CSV, sorted by name. `--count` only counts them |
| `run` | Evaluates, with a line for each round. `--rounds N` pauses after N more, and `--restart` starts over |
| `status` | Says how far evaluation has got, and how many facts each relation has |
| `loops` | Lists the people who are their own ancestors, and the records that make them so |

The store keeps its own copy of the records and rules, so load a file again after you edit it.

The exit code is 1 for a mistake in a record, a rule, a query or the store's name, 2 for a wrong
option or a file that can't be read or written, and 3 for a damaged store. Answers are only complete
if it's 0.

## Rules
```
ancestor(a, d) if parent(a, d).
ancestor(a, d) if parent(a, c) and ancestor(c, d).
sibling(x, y) if parent(p, x) and parent(p, y) and x != y.
royal("Aldric").  # A rule with no conditions states a fact.
```
`parent(p, c)` comes from the records. Relations and variables are ASCII words that begin in lower
case, and `_` is anyone. A name goes in double quotes, and a quote inside it is written twice. A
relation takes one or more people. Every variable in a conclusion or beside `!=` has to appear in
one of the rule's other conditions. There is no "not". A query is written like one condition.

## How it works
A relation is kept as a few sorted, checksummed files for each order of columns that a rule looks it
up by. A round joins the previous round's new facts with those, sorts what it derives, drops what's
known, and writes the rest as new files. It's complete once a small progress file, which lists them,
has replaced the last one. That file also has a SHA-256 of the records and rules, and if they no
longer match it, everything derived is thrown away.

Memory holds the records, and a few sort buffers of `--buffer` rows each. On one machine, 89 million
cousins among 16,000 people took 17 s, 28 MB of memory and 690 MB of disk, and the ancestors of a
million people took 3 s and 320 MB of memory. Each round waits for the disk, so a single line of
2,000 generations took 12 s.

## What's proved and what's tested
Proved:
- An evaluation only takes up saved progress whose fingerprint is that of the records and rules it
  has just read, and it never throws such progress away, unless you ask it to restart. That different
  inputs have different fingerprints is only tested.
- Answers are only read from progress in which no fact is still new.
- Apart from a sort's scratch files, each file of facts is synced as it's finished, and a round saves
  its progress before it clears any away. The clearing spares every file which that progress lists.
- The way that a rule's joins divide facts into old and new gives each combination that has a new
  fact to exactly one join, and any other to none. That the joins then read those facts is only tested.
- Adding records to those that were read loses none and invents none.

Only tested:
- The answers, and the number of new facts in each round, against a brute-force model on random
  records and rules, with changes between rounds.
- That evaluation ends on loops, and that exactly the people in them are reported.
- Resuming with the same answers, after simulated kills, power losses and disk failures at each file
  operation, and after real kills. So are two commands at once.
- That memory stays small, on 22 million facts.

Checked at run time: the checksum of each file or block as it's read, and indexes and arithmetic.
