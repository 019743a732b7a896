# Reviews

## 2027-01-06, at bdec2af
One bug was found, and it's one of speed. I saw no wrong answer and no lost change.

### Bug: a condition that only asks whether someone has a fact takes minutes
Make 30 generations of 400 people, the size that README.md measures, with two parents for nearly all:

```python
print("parent,child")
for g in range(1, 30):
    for i in range(400):
        print(f"P{g-1}_{i},P{g}_{i}")
        print(f"P{g-1}_{(i*7+g)%400},P{g}_{i}")
```

Load those 23,172 records, and `run` these rules. The last asks for each descendant who has
descendants in turn.

```
ancestor(a, d) if parent(a, d).
ancestor(a, d) if parent(a, c) and ancestor(c, d).
inner(a, d) if ancestor(a, d) and ancestor(d, _).
```

- **What's right:** 32,330,624 facts of `inner`, in about 36 s. That's how long the program takes to
  give the very same answers if the last rule is written as these two:
  `elder(d) if ancestor(d, _).  inner(a, d) if ancestor(a, d) and elder(d).`
- **What it did:** it gave the right answers after 666 s, and its rounds report 12.7 billion facts
  derived. With 100 people to a generation it took 28 s, against 4 s.
- **Why it counts:** this is the plain way to say "has a descendant", and every query waits for it.
  README.md's limits don't cover it: they're about the order of conditions, and nobody here has more
  than two children. README.md also says that a `not` takes about as long as a plain condition, and
  times one at this size in seconds.

### For the owner to decide
I saw each of these. None breaks what README.md or NOTES.md says, but each could hurt.

1. **A stopped rename, followed by the loss of rules.bin, can split a person.** NOTES.md names this
   gap. Stop `rename Aldric Zoric` before it replaces records.bin: `records` shows Zoric. Delete
   rules.bin: `records` shows Aldric again, with no warning. A query says to set the rules again. With
   rules that state `lucky("Zoric")` and pass luck to children, `lucky(x)` then gives Zoric alone, and
   nothing says that the records went back.
2. **After a rename is stopped by a full disk, kin can't make room.** NOTES.md says that finishing it
   needs room. Until there is some, `run --restart`, `rules FILE` and `query` exit with 2 and keep all
   the derived facts, which `run --restart` would otherwise clear first.
3. **Some slips in a CSV file load without a word.** A header that's repeated, as when two files are
   joined, becomes the record that "parent" is a parent of "child". Ditto marks (`"`) in a column of
   notes make one cell of two rows, so four such rows load as two records. Both are valid CSV.
4. **Loading the old CSV file after a rename splits the person.** Brenna then has the parents Aldric,
   Maud and Zoric. README.md warns of this, and the program doesn't.
5. **A store that lacks had-records takes a lost records.bin for no records.** `parent(x, y)` then has
   no answers, and exits with 0. README.md names this gap, for older stores and partial copies.
6. **facts/ can't be a link to a larger disk.** `run` and `query` exit with 2, and advise editing
   package.stet. A link to the whole store works.
7. **A file of your own with a name such as facts/1066.run is deleted** by `run`, if the folder that
   has it is made a store.
8. **`run` panics (exit code 101) if it can't open /proc/self/exe.** I only saw this by injecting the
   failure. The store was unharmed.

### What I tried
- 3,000 random stores against a model of my own, with recursion, `not`, `!=`, relations of up to four
  people, tiny buffers and paused runs. Each had three tries at a rename, with quotes, `#`, commas and
  accents in the names, and mixed line endings in the rules. Answers, counts, refusals and the rules'
  text all matched, and printed records loaded back the same.
- A kill, a full disk and an I/O error at up to 39 calls of each kind of file operation, in `rename`,
  `add` and `run --restart`. The store was always wholly as before or as after.
- Files cut short, and progress.bin swapped among 20 evaluations of the same inputs. Each query gave
  the right answer or reported damage.
- 80 commands at once, a query piped into renames, `records` piped into `load`, a store inside
  another's facts/, links, and the program replaced while it waited its turn.
- Twenty odd CSV files, and the NFC form of each character of Unicode 14 from U+00A0 up.
- 300,000 stated facts (1 s), 3,000 rules with conditions (5 s) and 500 recursive relations (20 s).

## 2027-01-06, a second review, at 8e052b5
This looked where the first didn't. It found one more bug, also of speed. I saw no wrong answer, no
lost change and no panic.

### Bug: asking for one stated person's relatives takes minutes
Load the 23,172 records from the review above, and `run` these rules. The last asks who shares an
ancestor with the hero.

```
ancestor(a, d) if parent(a, d).
ancestor(a, d) if parent(a, c) and ancestor(c, d).
hero("P29_0").
relative(y) if hero(x) and ancestor(a, x) and ancestor(a, y).
```

- **What's right:** 11,600 facts of `relative`, in about 26 s. That's how long the program takes if
  the last rule is written as these two:
  `forebear(a) if hero(x) and ancestor(a, x).  relative(y) if forebear(a) and ancestor(a, y).`
- **What it did:** I stopped it after 20 minutes, when it had completed 13 of about 31 rounds. With
  100 people to a generation it gave the right answers after 104 s, and 131 s on a second try, against
  3 s. Other runs shared the machine during all of these.
- **Why it counts:** this is the plain way to ask for someone's blood relatives, and every query waits
  for it. README.md does say that kin can't tell which relation matches few people. But its remedy is
  to write that relation before the pair, and this rule does just that. Unlike the first review's
  rule, it has no `_`.

### For the owner to decide
I saw each of these. None breaks what README.md or NOTES.md says, but each could hurt.

1. **A misspelt variable changes the answers without a warning.** On examples/dynasty.csv,
   `grand(g, c) if parent(g, mid) and parent(mdi, c).` has 36 answers, where 6 were meant. The query
   `parent(aldric, x)` matches all 8 records.
2. **A name that's misspelt in a stated fact is never warned of.** With `lucky("Aldrik").` in
   examples/kinship.rules, `lucky(x)` gives Aldrik alone. The query `ancestor("Aldrik", x)` then has
   no answers and no warning either. README.md's rule for warnings allows this.
3. **Names that look alike split a person.** "D'Arcy" with a straight apostrophe and with a curly one
   are two people. So is "Corvin the Bold" with a no-break space, which prints the same. The children
   of one don't get the other's ancestors. NOTES.md says that names are compared exactly.
4. **Empty input erases the rules.** `kin typo rules | kin saga rules /dev/stdin` says "the store has
   0 rules", though the first command failed. After a rename, those may be the only current copy.
5. **`add` to a misspelt store makes a new one.** `kin sgaa add Aldric Wystan` says "the store has
   1 record" and exits with 0. README.md only says that loading makes a store.
6. **`run` and `status` don't notice that facts/ is lost.** Delete it from a finished store: both say
   "finished" and exit with 0, and `status` still counts the facts. A query does report the damage.

### What I tried
- 2,255 random stores against a new model, with relations of up to seven people, up to nine
  conditions, and relations and variables called `if`, `and` and `not`. They met 6,392 real kills,
  with the buffer and some records changed in between. All 22,772 queries matched, many with names,
  `_` and repeated variables, and so did all that `loops` printed.
- A dozen kinds of rule on 3,000 people, for speed. Only the one above was slow.
- 576 million facts in one file of 4.6 GB, which were searched, counted and denied (114 s to derive,
  in 27 MB of memory). A loop of a million people, 300,000 loops of one, and a million long names.
- A backup moved or copied over a store during a query. The query failed, and the next one was right.
- A rename in a copy made of hard links, and the store's files copied over each other. A rules.bin
  that links to another store is refused with exit code 2, as a linked facts/ is.
- Four signals while running and while waiting, closed standard streams, odd store names, options in
  each position, and every private-use, format and unassigned character on the command line.
