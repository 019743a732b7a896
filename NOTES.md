# Notes

## Open questions
None.

## Rules that must always hold
1. I get every answer that follows from my records and rules, each once, and no others.
2. A mistaken loop never makes a query run forever, and I'm told exactly who is in it.
3. If the engine is killed, it goes on from its last completed round, and I get the same answers.
4. Once I've changed a record or a rule, I never see a conclusion that was drawn from the old ones.
5. A round only tries combinations that involve a fact from the round before.
6. More results take more disk, and not more memory.
7. A change that was confirmed is never lost, and a damaged file is reported instead of believed.
8. If my saved records or rules go missing, I'm told, and never get answers as if I'd had none.
9. After an upgrade, my store gives the same answers as a fresh one.
10. The order of a rule's conditions never changes its answers.

## Other rules
- Names are compared exactly, including case, once they are trimmed and put in Unicode's form NFC.
  They sort by code point, and can't be blank or hold control characters. They have to be UTF-8, on
  the command line too.
- A repeated record counts once, and a person may have any number of parents. A CSV file's other
  columns and blank rows are ignored. A file that has a mistake isn't loaded at all.
- Removing a record that isn't there is a mistake. Asking about an unknown name is only a warning.
- A loop is a group of people who are all each other's ancestors. Their other descendants aren't in
  it. Every command that changes the records or evaluates warns of each loop, before it prints
  its result. There and in `loops`, a name that has a comma or a quote goes in quotes.
- A rule can't define `parent`. A line of rules may end in LF, CR LF or CR.
- Any change to the rules' text, even to a comment, starts evaluation over. A change that is undone
  before the next `run` or `query` doesn't. A build whose code differs at all starts over once, and
  it too says that the records or rules have changed, as does its `status`.
- A lost file is reported in the same words as a damaged one. If both are lost, a command names the
  first that it needs. A command that doesn't need the lost file works as usual.
- If the disk fills, the unfinished round's files are removed at once. After a kill or any other
  failure, they stay until the next `run` or `query`.
- If a change is saved but its confirmation can't be printed, the exit code is 2.
- Commands that change the store or evaluate wait their turn. `status`, `records`, `loops` and
  printing the rules never wait, and a query lets others go on once it begins to print.
- A round's line counts as "derived" every fact that it came up with, including repeats and known
  ones. The last round is the one that finds nothing new.
