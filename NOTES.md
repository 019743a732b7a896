# Notes

## Rules that must always hold
1. I get every answer that follows from my records and rules, each once, and no others, whatever
   order the rules and their conditions are in.
2. A mistaken loop never makes a query run forever, and I'm told exactly who is in it.
3. If the engine is killed, it goes on from its last completed round, and I get the same answers.
4. I never see a stale conclusion. After a change to a record or a rule, or an upgrade, my store gives
   the same answers as a fresh one.
5. A round only tries combinations that involve a fact from the round before. The one exception is
   the first round of a rule that has waited for what it denies.
6. More results take more disk, and not more memory.
7. A change that was confirmed is never lost, and empty input never erases my rules.
8. A damaged file is reported instead of believed. So are saved records or rules that go missing, and
   I never get answers as if I'd had none.
9. A `not` is only judged on a complete relation, so no derived fact ever has to be taken back while
   the records and rules stay the same. Rules in which a relation depends on its own absence are
   therefore always refused, and no others are refused for that.
10. A rename never joins two people or splits one, even if it's stopped: every answer is as before,
    with the new name in place of the old, and sorted as usual.

## Other rules
### Names and records
- Names are compared exactly, including case, once they are trimmed and put in Unicode's form NFC.
  They sort by code point, and can't be blank or hold control characters. They have to be UTF-8, on
  the command line too.
- A repeated record counts once, and a person may have any number of parents. Removing a record that
  isn't there is a mistake.
- A CSV file's other columns and blank rows are ignored. A file that has a mistake isn't loaded at
  all.
- A loop is a group of people who are all each other's ancestors. Their other descendants aren't in
  it. Where a loop is reported, a name that has a comma or a quote goes in quotes.

### Rules
- Rules count as empty if they have only Unicode's white space and byte order marks.
- A rule can't define `parent`. A line of rules may end in LF, CR LF or CR.
- A rule that makes no sense in itself is reported at the line where it begins. A circle through a
  `not` is only reported once the rules have no other mistake, as the shortest one through that word.

### Warnings
- `load`, `add`, `remove`, `rename`, `run` and `query` warn of each loop before they print their
  result, even if they change no record.
- A file's warnings come once it's saved, and before those of loops. A cell that spans lines is warned
  of even in the header or a blank row. A lone CR in a cell doesn't end a line.
- A name beside `!=` is in a condition, so it's warned of too if nobody has it. `run` warns of
  unknown names before its first line, even if it has nothing left to do.

### Renaming
- A rename needs both the records and the rules. A name that's only in a comment is nobody's, and one
  that's only under `not` or beside `!=` is in a rule. Its counts have commas, as in "2,000 rules".
- A rename that was stopped after it took effect is finished by the next command that waits its turn,
  even one that's then refused. That changes no record and no rule, but needs room to write
  records.bin. Until then the old records.bin isn't needed. Every command looks in rules.bin for such
  a rename, so if that file is there but the system won't read it, even `records` exits with 2.

### Evaluation
- Any change to the rules' text, even to a comment, starts evaluation over, unless it's undone before
  the next `run` or `query`. That goes for a change to the records too.
- A build whose code differs at all counts as an upgrade. It and its `status` say that the program has
  changed, even if the records or rules have too.
- A round's line counts as "derived" every fact that it came up with, including repeats and known
  ones. It leaves out the matches that a join skips, such as those that differ only in who `_` is.

### The store
- A lost file is reported in the same words as a damaged one. If both the records and the rules are
  lost, a command names the first that it needs. A command only fails for a file that it needs.
- If the disk fills, the unfinished round's files are removed at once. After a kill or any other
  failure, they stay until the next `run` or `query`.
- Commands that change the store or evaluate wait their turn. `status`, `records`, `loops` and
  printing the rules never wait, and a query lets others go on once it begins to print.
- If a change is saved but its confirmation can't be printed, the exit code is 2.
