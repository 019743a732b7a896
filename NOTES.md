# Notes

## Rules that must always hold
1. I get every answer that follows from my records and rules, each once, and no others.
2. A mistaken loop never makes a query run forever, and I'm told exactly who is in it.
3. If the engine is killed, it goes on from its last completed round, and I get the same answers.
4. Once I've changed a record or a rule, I never see a conclusion that was drawn from the old ones.
5. A round only tries combinations that involve a fact from the round before. The one exception is
   the first round of a rule that has waited for what it denies.
6. More results take more disk, and not more memory.
7. A change that was confirmed is never lost, and a damaged file is reported instead of believed.
8. If my saved records or rules go missing, I'm told, and never get answers as if I'd had none.
9. After an upgrade, my store gives the same answers as a fresh one.
10. The order of my rules, and of a rule's conditions, never changes the answers.
11. A `not` is only judged on a complete relation, so no fact that's derived ever has to be taken
    back while the records and rules stay the same.
12. Rules in which a relation depends on its own absence are always refused, and no others are
    refused for that.
13. A rename never joins two people or splits one, even if it's stopped: every answer is as before,
    with the new name in place of the old, and sorted as usual.
14. Empty input never erases my rules.

## Other rules
- Names are compared exactly, including case, once they are trimmed and put in Unicode's form NFC.
  They sort by code point, and can't be blank or hold control characters. They have to be UTF-8, on
  the command line too.
- A repeated record counts once, and a person may have any number of parents. A CSV file's other
  columns and blank rows are ignored. A file that has a mistake isn't loaded at all.
- A row "child,parent" under the header "parent,child" gets no warning.
- A file's warnings come once it's saved, and before those of loops. A cell that spans lines is warned
  of even in the header or a blank row. A lone CR in a cell doesn't end a line.
- Removing a record that isn't there is a mistake.
- A rename needs both the records and the rules, and warns of loops even if it changes no record. A
  name that's only in a comment is nobody's. One that's only under `not` or beside `!=` is in a rule,
  so it can be renamed, and nobody else can be given it. Its counts have commas, as in "2,000 rules".
- A rename that was stopped after it took effect is finished by the next command that waits its turn,
  even one that's then refused. That changes no record and no rule, but needs room for records.bin.
  Until then records.bin isn't needed, and losing rules.bin may undo the rename in the records.
- Every command looks in rules.bin for such a rename. So if that file is there but the system won't
  read it, even `records` exits with 2.
- A name beside `!=` is in a condition, so it's warned of too if nobody has it. `run` warns of
  unknown names before its first line, even if it has nothing left to do.
- A loop is a group of people who are all each other's ancestors. Their other descendants aren't in
  it. Every command that changes the records or evaluates warns of each loop, before it prints
  its result. There and in `loops`, a name that has a comma or a quote goes in quotes.
- Rules count as empty if they have only Unicode's white space and byte order marks.
- A rule can't define `parent`. A line of rules may end in LF, CR LF or CR.
- A circle through a `not` is reported at the line of that word, as the shortest circle through it,
  and only once the rules have no other mistake. A rule that makes no sense in itself is reported at
  the line where it begins.
- Any change to the rules' text, even to a comment, starts evaluation over. A change that is undone
  before the next `run` or `query` doesn't. A build whose code differs at all starts over once. It and
  its `status` say that the program has changed, even if the records or rules have too.
- A lost file is reported in the same words as a damaged one. If both are lost, a command names the
  first that it needs. A command that doesn't need the lost file works as usual.
- If the disk fills, the unfinished round's files are removed at once. After a kill or any other
  failure, they stay until the next `run` or `query`.
- If a change is saved but its confirmation can't be printed, the exit code is 2.
- Commands that change the store or evaluate wait their turn. `status`, `records`, `loops` and
  printing the rules never wait, and a query lets others go on once it begins to print.
- A round's line counts as "derived" every fact that it came up with, including repeats and known
  ones. It leaves out the matches that a join skips, such as those that differ only in who `_` is.
  The last round is the one that finds nothing new while no rule is waiting.
