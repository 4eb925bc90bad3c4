# Notes

## Open questions
- **How are rows marked as different people?** The spec doesn't say. Here a person writes `yes` beside a pair in the review file, and passes that file to the next run.
- **Should a reviewer be able to mark two rows as the same person?** The spec has only marks that keep rows apart, so there is no such mark. To join a doubtful pair, correct an export.
- **Are "A. Lee" and "Ann Lee" two names?** They're taken to be, which is the safer reading. So a mailbox doesn't merge them unless a phone number matches too.

## Rules that must always hold
1. Every input row belongs to exactly one output contact.
2. Two rows marked as different people never end up together, even through a third row.
3. A shared mailbox alone is never enough to merge two names.
4. A chain of near matches never puts two conflicting names in one contact.
5. Every value in the output names the row that it came from, and no value is lost.
6. A run never overwrites a file, and never leaves half a result.
