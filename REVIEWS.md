# Reviews

## 2027-01-06, at b61701b (after sign-ups)

**Tried,** with the built program: about 60 small lists with display names, titles, placeholders, unlisted headings and marks, including files that are cut short, linked, given twice, or the program's own contacts.csv. 400 random lists with marks and repeats agreed with the previous release plus a separate model of the ticket, and each one that wasn't refused gave the same files again from its own review.csv. 200,000 rows took 12 s, and 200,000 sign-ups with one mailbox took 1 s. Nothing panicked.

### Bugs, worst first

Run each list as `tmp/main a.csv --out o`. Each should give 2 contacts and 1 pair to review. Each prints `2 rows, 1 contact, 0 pairs to review`, with no warning. The release before sign-ups kept the rows apart in all but bug 2.

**1. A row with a display name is taken for a sign-up, and joins another person on a mailbox alone.**

    Name,Email
    Bob Ray,rays@home.example
    ,Sue Ray <rays@home.example>; SUE RAY <sue@work.example>

Sue is gone from contacts.csv, and Bob gets sue@work.example. But case is ignored in names, so the row has just one display name. The ticket says that this is a name, and SPEC.md that a mailbox alone never merges two names. With `Sue Ray` spelled alike twice, the answer is right. It's also wrong when:
- the second display name is `"Ray, Sue"`, `Unknown`, or the address itself, as in `"sue@work.example" <sue@work.example>`
- the name cell has only a title, as in `Mrs,Sue Ray <rays@home.example>`, or the same with `Dr`. NOTES.md says that a row with no name takes its display name, and `Mrs Unknown` does.

**2. A row that takes a display name loses its Mr or Jr, so Mr joins Mrs, and Jr joins Sr.**

    Title,Name,Email
    Mr,,Pat Lee <lees@home.example>
    Mrs,Pat Lee,lees@home.example

These become one Pat Lee, with the title Mr. NOTES.md says that a title or suffix in its own column is added to a name that lacks it, and that Mr conflicts with Mrs. It's the same with `Mr Unknown` in the name cell, and for two rows of `John Lee <lees@home.example>` with Jr and Sr under Suffix.

**3. A sign-up with a title and a blank name joins a customer whose title conflicts.**

    Title,Name,Email
    Mr,,lees@home.example
    Mrs,Ann Lee,lees@home.example

contacts.csv shows the name Mrs Ann Lee with the title Mr. README.md says that a man's title conflicts with a woman's, and that this bars a sign-up. It does if the row begins `Mr,Unknown,`, `Mr,-,` or `,Mr,`, though NOTES.md says that Unknown counts as blank. A form that doesn't insist on a name gives just this row. A blank name with Jr under Suffix likewise joins John Lee Sr, who's then shown with the suffix Jr.

### For the owner to decide

Each of these was seen, and follows the written rules, but could hurt.

- **A name that isn't read now makes its row a sign-up.** Sue Ray joins Bob Ray on their shared mailbox, with nothing to review, if her name is under `Your name` or `Name *`. The run only says "no name column was found". It says nothing if her name is under `Billing Name` beside a blank Name, is written `rays@home.example (Sue Ray)`, or is one of two people's display names. Should such rows go to review?
- **Undoing a wrong placement doesn't last.** README.md says to add a `different` line by hand, which has no check, and a sign-up has no name to compare. After a row was added at the top of the newsletter list, the mark moved to that row and was handed on with its check, and the sign-up joined the customer again, with no warning. A mark also holds back just one row, so a second sign-up from the same info@ still joins.
- **A sign-up with two customers' mailboxes gives one customer the other's address.** With Ann Lee at a@x.example, Bob Ray at b@x.example and a sign-up that has both, contacts.csv shows Bob's as Ann's `email_2`. The pair that's put to review is Bob and the sign-up. This bears on the first open question in NOTES.md.
- **A placed sign-up's mark can hide a doubtful pair.** Take two rows of Ann Lee, and a sign-up that has the first one's mailbox and is marked as different from the second. The two Anns are no longer in review.csv, though nobody has judged them.
- **Unlisted placeholders are names.** Two rows of `Not provided`, with different mailboxes and one switchboard number, become one contact. A row named `NA` isn't placed, and stops the other sign-ups with its mailbox from being placed.
