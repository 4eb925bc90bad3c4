# Contact List Merger

This command merges several CSV exports of contacts into one list. It's for an office whose exports describe the same customers differently. It joins rows only on firm evidence, so a family or a firm that shares a mailbox isn't fused into one person, and it lists the doubtful pairs for you to answer.

## Merge, review and run again

Building needs Stet, Python 3.11 or later and a C compiler. Run the examples in order, from this folder.

    stet build

That writes the program `tmp/main`, and a folder `main.foreign` that has to stay beside it. The folder has Python, whose `email.headerregistry` reads the mailboxes and whose `unicodedata` prepares the names, in a sandbox with no access to your files or the network.

**1. Merge.** List the exports, with the most trusted first, and name a folder that doesn't exist yet.

    tmp/main sample/crm.csv sample/shop.csv --country-code 44 --out tmp/first

That prints `7 rows, 5 contacts, 3 pairs to review, 1 unreadable value`, and writes three files.

| File | What it holds |
|-|-|
| contacts.csv | It has a line for each contact. Beside each field is the row that it came from, such as `crm.csv:2`. |
| values.csv | It has every value of every row, with the problem in any mailbox or number that couldn't be read. |
| review.csv | It has the doubtful pairs, strongest first, each with its evidence and why it wasn't merged. |

**2. Answer review.csv.** Open tmp/first/review.csv in a spreadsheet. Write `yes` in the `different` column if a pair is two people, or in the `same` column if it's one person, and leave the rest blank. Each `yes` is called a mark. Here J. Smith could be John or Jane, so write `yes` under `different` on the line for John Smith and J. Smith, and save the file as CSV.

**3. Run again,** with that file and a new folder.

    tmp/main sample/crm.csv sample/shop.csv --country-code 44 --marks tmp/first/review.csv --out tmp/second

With that answer, J. Smith joins Jane, and the run prints `7 rows, 4 contacts, 0 pairs to review, 1 unreadable value`. The new review.csv hands on your marks, so each run needs only the latest one.

The exit code is 2 for bad input, 3 if the folder can't be created, and 1 if Python doesn't answer. Read the [known limits](#known-limits) before you rely on a merged list.

## Marks

You can add a line for any other pair, or write a file of marks yourself, such as sample/marks.csv. It needs `row_a`, `row_b` and at least one of `different` and `same`.

Rows that are marked as different never end up together. Rows that are marked as the same are put in one contact, whatever their names or evidence, and such marks chain through other rows. Once Robert Lee is marked as Bob Lee, firm matches bring in other rows of either name, but R. Lee goes to review, since his conflict with Bob is new. If `same` marks link two rows that are marked as different, the run is refused, and the message gives the chain.

A mark names its rows by number, so each line of review.csv ends with `check_a` and `check_b`, which are short fingerprints of the two rows' filled cells. If an export changes so that a check beside a `yes` no longer fits, the run is refused. Correct the row's number, or blank the check if it's still the same person. A line that you add needs no checks.

## Repeat customers

In an order list, a customer's own orders would make their mailbox look shared. Name each such export with `--repeats`, spelled as it's listed.

    tmp/main sample/crm.csv sample/orders.csv --repeats sample/orders.csv --out tmp/orders

That prints `9 rows, 4 contacts, 1 pair to review, 0 unreadable values`, since Ann Lee's five orders join her.

Rows of that export are repeats if they have identical names, Contact Names, mailboxes and numbers, as those are compared. They also need two of these three: a name that isn't one word, a mailbox and a number. Each set of repeats is joined, and then counts as one row. Every row is still in contacts.csv and values.csv.

## How exports are read

An export is UTF-8, with a header row. Columns are found by headings such as Name, First name, Surname, E-mail 2, Mobile, Contact Number and Contact No, and any others are carried along to the output. Case, spaces, line breaks, underscores and hyphens in a heading don't matter. `--country-code` gives the calling code for numbers that have none.

### Name headings

| Part | Headings |
|-|-|
| Whole name | Contact Name and Contact Person, which come first; Name, Full Name, Display Name, Customer Name, Client Name |
| Given name | First Name, First, Given Name, Forename |
| Middle name | Middle Name, Middle |
| Family name | Last Name, Last, Family Name, Surname |
| Title | Title, Prefix, Name Prefix, Salutation |
| Suffix | Suffix, Name Suffix |

A heading for a given, middle or family name may have Contact, Customer, Client or Billing in front. Of several for one part, a filled one with Contact in front comes first, and otherwise the leftmost filled one counts. A bare Contact, Customer or Client, preferred in that order, is the whole name only in an export with no other whole, given or family name column. A person's name under any other heading isn't compared. For each export with no name column, the run prints a line on standard error, and goes on.

A whole name may be a firm's, so it gives way to given and family names that it doesn't begin and end with. If it ends with the family name, its Mr, Mrs or Jr still counts. A middle name is added to a name that has none. Rows whose Contact Names conflict aren't merged without a mark, whichever name is shown.

A row with no name in its cells takes the display name in its mailbox, as in `Sue Ray <sue@ray.example>`. If it has several, it takes the first if they're the same name, such as Sue Ray and SUE RAY, and otherwise none.

### Titles and degrees

- The titles Dr, Doctor, Prof, Professor, Rev and Mx are ignored before or after the given name, as in "Dr Lee, Ann" and "Lee, Ann (Dr)". So are Mr, Sir, Mrs, Ms, Miss and Dame, except that a man's title conflicts with a woman's. Sir, Dame and Doctor are family names too, so they count only at the front.
- The degrees PhD, MD, Esq, MBA, CPA, BSc and MSc are ignored, with or without dots or a comma, after a name of two words or more. "Lee, M.D." means the initials M. D.
- The generations Jr, Sr, II, III and IV tell people of one name apart. They count after the family name, or after the given name with no comma between.
- Any other title or degree in a name counts as part of it.

One listed title in a Title column counts, and so do a generation in a Suffix column and the title in a name cell such as "Mrs" or "Mr Unknown". It's shown with the name, as in Mr Pat Lee. Alone it's no name.

### Opt-outs

Headings such as Direct Mail, No Email and No Phone look like those for a mailbox or a number. Under any mailbox or phone heading, a whole cell of Yes, No, Y, N, True, False, X, 1 or 0, in any case, is an answer. It's carried along under its own heading, such as `no_email`, and isn't counted as unreadable.

## How rows are matched

| Points for | Rare | Common | Widespread |
|-|-:|-:|-:|
| the same name | 50 | 40 | 35 |
| a similar name, such as A. Lee for Ann Lee | 20 | 15 | 10 |
| a shared mailbox | 45 | 25 | 10 |
| a shared phone number | 40 | 15 | 10 |

A value is rare if it's on at most `--rare-limit` rows, which by default is the number of exports plus two. It's common on up to three times as many, and widespread beyond that. A run then takes these steps.

1. It applies the `same` marks, and then joins the repeats.
2. It joins the firm matches, strongest first. Those are the pairs with 80 points whose own names don't conflict. A name of one word, titles aside, also needs both a shared mailbox and a shared number, though a name in Chinese, Japanese or Korean script never counts as one word.
3. It skips a firm match that would put together rows that are marked as different, or make a conflict of names that neither contact already holds. It also skips one if either contact so far matches two different people equally well.
4. It places the sign-ups.
5. It lists for review the pairs with 45 points that are still between two contacts. Namesakes who share only widespread values are each listed with the first of them, and not with one another.

NOTES.md has the finer rules.

### Sign-ups

A sign-up is a row with a readable mailbox, no readable number and no name, such as a newsletter's form gives. "Unknown" and "Mr Unknown" are no name.

A row that may have a name isn't a sign-up, though it's scored as having none. That's so if its display names differ. It's also guessed from a cell with a letter and no digit, under a heading that isn't one for a name, a mailbox or a number. The heading has to contain "name", as Billing Name does, unless the export has no name column. Placeholders such as Unknown, and answers such as Yes, don't count.

Once all the other joins are done, a mailbox belongs to a contact if that's the only contact with a name that has it, on any of its rows. A name of one word will do. Then, in row order, each sign-up joins the contact that its mailbox belongs to, whatever the points, and however many rows have the mailbox. If its mailboxes belong to several contacts, it joins only the first that can take it. It stays where it was if its mailboxes belong to nobody, or if a `different` mark or a new conflict bars it, as "Mr Unknown" does with Mrs Lee.

## Known limits

The first five can put two people in one contact with nothing to review. A `different` mark on the two rows parts them.

1. A row whose name is missed joins someone else as a sign-up. That happens to "Mr Null" and a lone Null, to a comment as in `rays@home.example (Sue Ray)`, and to a name under an unlisted heading if the guess above misses it, as it does under Attendee beside a Name column.
2. A sign-up from info@ joins the only named customer who has that address, though a colleague may have signed up. One with two customers' mailboxes gives the first customer the other's address.
3. Some cells don't tell people apart. An Initials column isn't read, so A and B Lee are both just Lee. A Title of "Dr Mrs", "Frau" or "Lady" is only carried along. Ann Lee and Amy Lee both become A Lee if their first and last names say A and Lee.
4. Stand-ins count as evidence. 1234567890 and +1 000-000-0000 are numbers, "Not provided" and "NA" are names, and "Mr and Mrs Lee" isn't one word. With `--repeats`, all the rows of "Walk-in Customer" with the till's mailbox become one contact, until any two are marked as different.
5. Some names are scrambled. "Ann Lee, RN" can join R. Lee, and "John, Jr." under First Name conflicts with John Smith Jr. A middle name can split a degree under Suffix, as in "Dr Lee Ph. Q D." (Title Dr, Name Lee, Middle Name Q, Last Name Lee, Suffix Ph.D.).
6. Some values match nothing, and aren't reported as unreadable. With `--country-code 44`, 447700900123 gets a second 44, 7700900123.0 gains a digit, and 0044 (0)20 keeps its 0. "555-1234 / 555-5678" is one number, and a pasted zero-width space makes another mailbox.
7. Billing Email and Billing Phone aren't compared, and nothing warns that an export has no mailbox or phone column. Text such as "Opted out" under No Email is shown as an unreadable mailbox, without its heading.
8. A newsletter's rows aren't placed if it has no name column and a Status column says Subscribed. Add an empty Name column to have them placed.
9. A mark without checks, or on identical rows, can move to other rows when an export's rows are added, removed or sorted. That's noticed only if the name beside the mark no longer fits.
10. A good mark can be refused. Inserting a blank column to the left of a filled one changes the checks if both have the same heading, or both have none. An early review file may also give a doubled family name, such as "José García GARCIA", which is no longer accepted. Blank the check or the name.
11. A pair that nobody has judged can drop out of review.csv. Marking the first of several namesakes as different from the rest ends the review of the rest. A mark on a sign-up also settles the pair for the whole contact that it joins.
12. contacts.csv doesn't always read back as an export. A number such as +44 (0)20 7946 0009 x12 is written with a ' before it, and is then unreadable.
13. Memory grows quickly with the number of exports that have the same customers. 100,000 rows took 140 MB in 2 exports, 550 MB in 52 and 1.8 GB in 200.

## What's proved

These hold for any exports and marks, whatever Python returns, in every run that succeeds.

### Reading

- Every row below the header of every export becomes one row of the merge, in order. It keeps each of its filled cells, less the spaces around it, and has no other value but its chosen name. A mailbox or phone cell is kept as the pieces that it's split into.
- Every `yes` in every file of marks becomes a mark of its column's kind on the two rows that it names, and there are no other marks. Each check that's filled in beside a `yes` is the one that its row has now. That no two rows have one source is checked whenever marks are read.
- A mailbox whose reading from Python has a serious defect gets no form to be matched on. Pairing each mailbox with its reading, and passing the result on to its row, are only tested.

### Merging

These rules are about the names that the program reads from each row. Reading them is only tested, and the known limits say where it goes wrong.

- Every row is in exactly one contact.
- Two rows marked as the same person are in one contact. Two marked as different people never are, even through other rows. The merge itself refuses a run just when a chain of `same` marks links two rows that are marked as different.
- In a contact with no `same` mark, no two rows have names that conflict, or Contact Names that do, however they were chained. Any other contact has only the conflicts that its `same` marks alone put together, with words, titles and generations each judged separately, and Contact Names apart from names. It's proved that Mr conflicts with Mrs, and Jr with Sr, once they're read. Finding them in a row's cells, and which other names conflict, are only tested.
- Mailboxes alone never put two names together, even through a sign-up or a repeat. Any two named rows of a contact are connected by a chain of its rows, in which each step is a `same` mark, or shares two of these three: a name, a mailbox and a phone number. "John Smith Jr" and "John Smith" are two names here, and a missing name is never a shared one.
- A row with no name is connected to the rest of its contact in the same way, except that a mailbox is enough for a step to or from a sign-up. A row that's been found to have a possible name is never a sign-up. Finding that, from its display names and unlisted columns, is only tested.
- A row that's known by one word is the only row with a name in its contact, unless it shares a phone number or a `same` mark with another row of its contact. Setting titles aside, and which scripts are exempt, are only tested.
- Placing sign-ups parts no rows, and moves none if there are no sign-ups. It only adds a nameless contact to a named one, and only if a mailbox of one of its sign-ups belonged to the named one before any was placed. That every sign-up which can be placed is, their order, and the choice among several mailboxes, are only tested.
- The list of matches is sorted strongest first. That the joins and review.csv follow that order is only tested.

### Writing

- contacts.csv has a line for each contact that lists just its rows, so each row is shown once. Each field's source is one of those rows, and has the value that's shown, though a mailbox may be shown in the form that's matched. Every field has a column, and a field's first column is blank only if none of the contact's rows has a value for it.
- values.csv has every value of every row, beside that row and its contact, and no other value.
- review.csv has a line for every mark of the run, with `yes` in just its own column, an unanswered line for every doubtful pair, and no other line. Each ends with its two rows' checks.
- The text that's handed over for saving reads back as those lines, once the ' marks that guard formulas are removed. This, and the reading of CSV, rely on the proofs of Stet's csv package.

## What's only tested

- The first steps of reading are only tested. They are guessing a file's separator, numbering and labeling its rows, finding what each heading means and which heading an answer is carried under, and splitting a cell so that only spaces and separators are lost.
- The proofs take as given what rows are compared by. So it's only tested that the right name, Contact Names, titles and generations are found, and that mailboxes and numbers get the right forms.
- A program that refused every file, or merged nothing, would meet the proofs. So it's only tested that good input is accepted and true matches are joined. The same goes for the points, the order of the joins, holding back a contact that matches two people, and the choice of doubtful pairs.
- A slow model is used to test that a conflict which a contact already holds bars nothing, which rows are repeats, that a set is joined whole or not at all and then counts once, and the chain in a refusal.
- Tests show that a row's check changes with its filled cells, and not with the options, the separator or other rows. It's a 48-bit hash, so a change could go unnoticed by a chance of about one in 10^14.
- It's only tested that the next run accepts a review file and finds the same marks in it, and that an earlier release's review file still applies.
- The rest of the output is only tested. That covers which of a contact's values is shown, the second mailbox and number, that values.csv repeats no value, its `field`, `compared_as` and `problem` columns, and review.csv's columns between the two names and the checks.
- Saving is tested against kills, power cuts and a second run at the same time.

One script checks 66,000 generated rows against their known owners, another merges two lists of 50,000 orders, and a third places 70,000 sign-ups. 330,000 rows took under a minute and about 730 MB, and one customer's 50,000 orders took about a second.

## Working on it

`stet prove --thorough` proves the claims, and `stet test --thorough --scripts` runs the tests and the scripts in test/.

src/main.stet is the command, and each module begins by saying what it does. A subject's tests are in its module's .tests file, including those that run the whole command. They share src/helpers.tests and src/command.tests. Read the top of src/spelling.stet before you change how a name is spelled, since old review files depend on it.
