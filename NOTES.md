# Notes

## Open questions
- Should a query still answer while the records have a loop? The spec only says that it ends and
  that the people are reported. For now it answers from the records as they stand, warns on standard
  error and exits with 0.
- May the records themselves outgrow memory? The spec says that of results. For now the records and
  people's names are read into memory, and derived facts never are.

## Rules that must always hold
1. I get every answer that follows from my records and rules, each once, and no others.
2. A mistaken loop never makes a query run forever, and I'm told exactly who is in it.
3. If the engine is killed, it goes on from its last completed round, and I get the same answers.
4. Once I've changed a record or a rule, I never see a conclusion that was drawn from the old ones.
5. A round only tries combinations that involve a fact from the round before.
6. More results take more disk, and not more memory.
7. A change that was confirmed is never lost, and a damaged file is reported instead of believed.
