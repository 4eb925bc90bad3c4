# Reviews

Of the bugs below, the second review's 4, 5 and 6 are still open, and its 2 is now a limit that README.md gives. The others are fixed, except that text other than a yes or no under a heading such as Mail Address is still read as a mailbox.

## 2027-01-06, at b61701b (after sign-ups)

**Tried,** with the built program: about 60 small lists with display names, titles, placeholders, unlisted headings and marks, including files that are cut short, linked, given twice, or the program's own contacts.csv. 400 random lists with marks and repeats agreed with the previous release plus a separate model of the ticket, and each one that wasn't refused gave the same files again from its own review.csv. 200,000 rows took 12 s, and 200,000 sign-ups with one mailbox took 1 s. Nothing panicked.

### Bugs, worst first

Run each list as `tmp/main a.csv --out o`. Each should give 2 contacts and 1 pair to review. Each prints `2 rows, 1 contact, 0 pairs to review`, with no warning. The release before sign-ups kept the rows apart in all but bug 2.

**1. A row with a display name is taken for a sign-up, and joins another person on a mailbox alone.**

    Name,Email
    Bob Ray,rays@home.example
    ,Sue Ray <rays@home.example>; SUE RAY <sue@work.example>

Sue is gone from contacts.csv, and Bob gets sue@work.example. But case is ignored in names, so the row has just one display name. The ticket says that this is a name, and SPEC.md that a mailbox alone never merges two names. With `Sue Ray` spelled alike twice, the answer is right. It's also wrong when:
- the second display name is `"Ray, Sue"`, `Unknown`, or the address itself, as in `"sue@work.example" <sue@work.example>`
- the name cell has only a title, as in `Mrs,Sue Ray <rays@home.example>`, or the same with `Dr`. NOTES.md says that a row with no name takes its display name, and `Mrs Unknown` does.

**2. A row that takes a display name loses its Mr or Jr, so Mr joins Mrs, and Jr joins Sr.**

    Title,Name,Email
    Mr,,Pat Lee <lees@home.example>
    Mrs,Pat Lee,lees@home.example

These become one Pat Lee, with the title Mr. NOTES.md says that a title or suffix in its own column is added to a name that lacks it, and that Mr conflicts with Mrs. It's the same with `Mr Unknown` in the name cell, and for two rows of `John Lee <lees@home.example>` with Jr and Sr under Suffix.

**3. A sign-up with a title and a blank name joins a customer whose title conflicts.**

    Title,Name,Email
    Mr,,lees@home.example
    Mrs,Ann Lee,lees@home.example

contacts.csv shows the name Mrs Ann Lee with the title Mr. README.md says that a man's title conflicts with a woman's, and that this bars a sign-up. It does if the row begins `Mr,Unknown,`, `Mr,-,` or `,Mr,`, though NOTES.md says that Unknown counts as blank. A form that doesn't insist on a name gives just this row. A blank name with Jr under Suffix likewise joins John Lee Sr, who's then shown with the suffix Jr.

### For the owner to decide

Each of these was seen, and follows the written rules, but could hurt.

- **A name that isn't read now makes its row a sign-up.** Sue Ray joins Bob Ray on their shared mailbox, with nothing to review, if her name is under `Your name` or `Name *`. The run only says "no name column was found". It says nothing if her name is under `Billing Name` beside a blank Name, is written `rays@home.example (Sue Ray)`, or is one of two people's display names. Should such rows go to review?
- **Undoing a wrong placement doesn't last.** README.md says to add a `different` line by hand, which has no check, and a sign-up has no name to compare. After a row was added at the top of the newsletter list, the mark moved to that row and was handed on with its check, and the sign-up joined the customer again, with no warning. A mark also holds back just one row, so a second sign-up from the same info@ still joins.
- **A sign-up with two customers' mailboxes gives one customer the other's address.** With Ann Lee at a@x.example, Bob Ray at b@x.example and a sign-up that has both, contacts.csv shows Bob's as Ann's `email_2`. The pair that's put to review is Bob and the sign-up. This bears on the first open question in NOTES.md.
- **A placed sign-up's mark can hide a doubtful pair.** Take two rows of Ann Lee, and a sign-up that has the first one's mailbox and is marked as different from the second. The two Anns are no longer in review.csv, though nobody has judged them.
- **Unlisted placeholders are names.** Two rows of `Not provided`, with different mailboxes and one switchboard number, become one contact. A row named `NA` isn't placed, and stops the other sign-ups with its mailbox from being placed.

## 2027-01-07, at 922a54d (a second look at the same code)

**Tried,** with the built program: about 90 small runs, aimed at Title and Suffix columns, headings that resemble Email or Phone, ways of writing numbers and mailboxes, very long or deeply nested mailbox cells, row numbers, pipes, and odd paths for `--out`. 150 random lists of 1,500 rows, with odd characters in their cells and file names, each accepted its own review.csv with every pair marked as different, and then gave the same contacts and review again. A million rows took 105 s and 1.8 GB. Nothing panicked. The bugs above weren't tried again.

### Bugs, worst first

Run each list as `tmp/main a.csv --out o`.

**1. A Mr, Ms or Jr in its own column is lost if the name's initials spell it, so two people merge on a mailbox alone.**

    Title,Name,Email
    Ms,M.S. Patel,patels@home.example
    Mr,M.S. Patel,patels@home.example

This should give 2 contacts and 1 pair to review, as it does with `M. S. Patel`. NOTES.md says that a title or suffix in its own column is added to a name that lacks it, and that Mr conflicts with Mrs. It gives 1 contact, with nothing to review and no warning. So do Mr and Mrs with `M.R. Patel`, and two rows of `J.R. Lee` who share a mailbox and a number, with Jr and Sr under Suffix.

**2. A Title cell is ignored unless it's exactly one listed title, with the same result.**

    Title,Name,Email
    Dr Mrs,A. Lee,lees@home.example
    Mr,A. Lee,lees@home.example

This should give 2 contacts and 1 pair to review, by the same rules, and does if the titles are in the name cells. It gives 1 contact, with nothing to review and no warning. So do `Mr & Mrs` with `Miss`, `Frau` with `Herr`, and `Lady` with `Lord`, though README.md says that any other title counts as part of the name. Ignoring a job title there is fair, but neither README.md nor NOTES.md says that anything in that column is ignored.

**3. Columns such as Direct Mail and No Email are taken for mailboxes, so a customer's opt-out is lost.**

    Name,Email,Direct Mail,No Email
    Ann Lee,ann@x.example,Yes,
    Bob Ray,bob@x.example,,Yes

README.md says that other columns are carried along, so contacts.csv should have both. It has neither, and shows `Yes` as each person's `email_2`. values.csv calls both cells `email`, so no output tells Ann, who wants post, from Bob, who wants no email. The only sign is "2 unreadable values". It's the same for No Mail, Email Contact and a postal address under Mail Address, and No Phone is taken for a number.

**4. The family name Null makes its row a sign-up, which joins someone else on a mailbox alone.**

    Name,Email
    Bob Ray,info@x.example
    Mr Null,info@x.example

NOTES.md says that Null, spelled so, is kept as a family name, so this should give 2 contacts and 1 pair to review, as it does with `Mr Noll`. It gives just Bob Ray, with no warning. It's the same with a bare `Null`, or with Mr under Title and Null under Last Name.

**5. A comma before Jr in a given name's cell scrambles the name.**

    First Name,Last Name,Email
    "John, Jr.",Smith,smiths@home.example
    John,Smith Jr,smiths@home.example

README.md says that Jr counts after the given name or the family name, so this should give 1 contact, as it does without the comma. It gives 2, and review.csv says that the names conflict.

**6. Adding a blank column can void every check in an export.**

    ,Name,Email
    0,Ann Lee,a@x.example
    1,Bob Ray,a@x.example

Mark the pair in review.csv, insert an empty column at the left of the export, and run again with `--marks`. NOTES.md says that adding a blank column changes no check. The run is refused, since the row "no longer fits its check". The export's first column has no heading, as when a data frame is saved with its index.

### For the owner to decide

Each of these was seen, and follows the written rules, but could hurt.

- **A fuller name gives way to a poorer one.** With Ann Lee and Amy Lee under Full Name, and `A` and `Lee` as both rows' first and last names, they merge on a mailbox alone, and are shown as A Lee. A Contact Name of just `Mrs` hides Sue Ray under Name, and makes her row a sign-up.
- **A dummy number with a country code is evidence.** Two John Smiths with different mailboxes merge on `+1 000-000-0000`, though not on `000-000-0000`.
- **Some numbers and mailboxes are misread, and aren't reported as unreadable.** With `--country-code 44`, `447700900123` gets a second 44, `7700900123.0` gains a digit, `0044 (0)20 7946 0001` keeps its 0, and `555-1234 / 555-5678` is one number. A mailbox with a pasted zero-width space doesn't match its plain form, so its sign-up is neither placed nor put to review.
- **Marking the first namesake as different ends the review of the others.** Four John Smiths share a switchboard that's on ten rows. Once the three listed pairs are marked as different, there are "0 pairs to review", though the last three rows have 50 points with one another, and nobody has judged them.
- **An unlisted degree after a comma is read as the given name.** `Ann Lee, RN` joins R. Lee on their household's mailbox and number.
- **"Mr and Mrs Lee" isn't one word, though "Mr & Mrs Lee" is.** Two such rows merge on a number alone.
- **Billing Email and Billing Phone aren't compared,** though Billing First Name is. Nothing warns that an export has no mailbox or phone column.
- **contacts.csv doesn't always read back as an export.** `+44 (0)20 7946 0009 x12` is written with a ' before it, and is then unreadable. Its nameless row becomes a sign-up, and joins a customer whom the first run had left for review.
- **Memory grows with the square of the number of exports,** if the same customers are in each. With about 100,000 rows in all, 2 exports took 170 MB, 52 took 640 MB, and 365 took 3.9 GB.
