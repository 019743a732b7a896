# Reviews

## 2027-01-06, at bdec2af
One bug was found, and it's one of speed. I saw no wrong answer and no lost change.

### Bug: a condition that only asks whether someone has a fact takes minutes
Make 30 generations of 400 people, the size that README.md measures, with two parents for nearly all:

```python
print("parent,child")
for g in range(1, 30):
    for i in range(400):
        print(f"P{g-1}_{i},P{g}_{i}")
        print(f"P{g-1}_{(i*7+g)%400},P{g}_{i}")
```

Load those 23,172 records, and `run` these rules. The last asks for each descendant who has
descendants in turn.

```
ancestor(a, d) if parent(a, d).
ancestor(a, d) if parent(a, c) and ancestor(c, d).
inner(a, d) if ancestor(a, d) and ancestor(d, _).
```

- **What's right:** 32,330,624 facts of `inner`, in about 36 s. That's how long the program takes to
  give the very same answers if the last rule is written as these two:
  `elder(d) if ancestor(d, _).  inner(a, d) if ancestor(a, d) and elder(d).`
- **What it did:** it gave the right answers after 666 s, and its rounds report 12.7 billion facts
  derived. With 100 people to a generation it took 28 s, against 4 s.
- **Why it counts:** this is the plain way to say "has a descendant", and every query waits for it.
  README.md's limits don't cover it: they're about the order of conditions, and nobody here has more
  than two children. README.md also says that a `not` takes about as long as a plain condition, and
  times one at this size in seconds.

### For the owner to decide
I saw each of these. None breaks what README.md or NOTES.md says, but each could hurt.

1. **A stopped rename, followed by the loss of rules.bin, can split a person.** NOTES.md names this
   gap. Stop `rename Aldric Zoric` before it replaces records.bin: `records` shows Zoric. Delete
   rules.bin: `records` shows Aldric again, with no warning. A query says to set the rules again. With
   rules that state `lucky("Zoric")` and pass luck to children, `lucky(x)` then gives Zoric alone, and
   nothing says that the records went back.
2. **After a rename is stopped by a full disk, kin can't make room.** NOTES.md says that finishing it
   needs room. Until there is some, `run --restart`, `rules FILE` and `query` exit with 2 and keep all
   the derived facts, which `run --restart` would otherwise clear first.
3. **Some slips in a CSV file load without a word.** A header that's repeated, as when two files are
   joined, becomes the record that "parent" is a parent of "child". Ditto marks (`"`) in a column of
   notes make one cell of two rows, so four such rows load as two records. Both are valid CSV.
4. **Loading the old CSV file after a rename splits the person.** Brenna then has the parents Aldric,
   Maud and Zoric. README.md warns of this, and the program doesn't.
5. **A store that lacks had-records takes a lost records.bin for no records.** `parent(x, y)` then has
   no answers, and exits with 0. README.md names this gap, for older stores and partial copies.
6. **facts/ can't be a link to a larger disk.** `run` and `query` exit with 2, and advise editing
   package.stet. A link to the whole store works.
7. **A file of your own with a name such as facts/1066.run is deleted** by `run`, if the folder that
   has it is made a store.
8. **`run` panics (exit code 101) if it can't open /proc/self/exe.** I only saw this by injecting the
   failure. The store was unharmed.

### What I tried
- 3,000 random stores against a model of my own, with recursion, `not`, `!=`, relations of up to four
  people, tiny buffers and paused runs. Each had three tries at a rename, with quotes, `#`, commas and
  accents in the names, and mixed line endings in the rules. Answers, counts, refusals and the rules'
  text all matched, and printed records loaded back the same.
- A kill, a full disk and an I/O error at up to 39 calls of each kind of file operation, in `rename`,
  `add` and `run --restart`. The store was always wholly as before or as after.
- Files cut short, and progress.bin swapped among 20 evaluations of the same inputs. Each query gave
  the right answer or reported damage.
- 80 commands at once, a query piped into renames, `records` piped into `load`, a store inside
  another's facts/, links, and the program replaced while it waited its turn.
- Twenty odd CSV files, and the NFC form of each character of Unicode 14 from U+00A0 up.
- 300,000 stated facts (1 s), 3,000 rules with conditions (5 s) and 500 recursive relations (20 s).
