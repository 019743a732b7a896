

## Other rules
- Names are compared exactly, including case, once they are trimmed and put in Unicode's form NFC.
  They sort by code point, and can't be blank or hold control characters.
- A repeated record counts once, and a person may have any number of parents. A CSV file's other
  columns and blank rows are ignored. A file that has a mistake isn't loaded at all.
- Removing a record that isn't there is a mistake. Asking about an unknown name is only a warning.
- A loop is a group of people who are all each other's ancestors. Their other descendants aren't in
  it. Every command that changes the records or evaluates warns of each loop.
- A rule can't define `parent`.
- Any change to the rules' text, even to a comment, starts evaluation over. A change that is undone
  before the next `run` or `query` doesn't.
- Commands that change the store or evaluate wait their turn. `status`, `records`, `loops` and
  printing the rules never wait, and a query lets others go on once it begins to print.
- A round's line counts as "derived" every fact that it came up with, including repeats and known
  ones. The last round is the one that finds nothing new.
