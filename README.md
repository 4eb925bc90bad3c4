# Contact List Merger

Merges CSV exports of contacts on firm evidence, and lists the doubtful pairs for a person to review. Python's `email.headerregistry` reads the mailboxes and its `unicodedata` prepares the names, in a sandbox with no access to your files or the network.

## Running it

Building needs Python 3.11 or later and a C compiler. Keep the folder `main.foreign` beside the program.

    stet build
    tmp/main sample/crm.csv sample/shop.csv --country-code 44 --out tmp/first

That prints `7 rows, 5 contacts, 3 pairs to review, 1 unreadable value`, and creates the folder, which mustn't exist yet.

| File | What it holds |
|-|-|
| contacts.csv | A line for each contact. Beside each field is the row it came from, such as `crm.csv:2`. |
| values.csv | Every value of every row, with the problem in any mailbox or number that couldn't be read. |
| review.csv | The doubtful pairs, strongest first, each with its evidence and why it wasn't merged. |

To mark two rows as different people, write `yes` in the `different` column of review.csv, or add a line for any other pair, and pass the file to the next run. Here J. Smith is marked as not being John, and so joins Jane:

    tmp/main sample/crm.csv sample/shop.csv --country-code 44 --marks sample/marks.csv --out tmp/second

To mark two rows as one person, write `yes` in the `same` column. They're put in one contact, whatever their names or evidence, and such marks chain through other rows. Once Robert Lee is marked as Bob Lee, firm matches bring in other rows of either name, but R. Lee goes to review, since his conflict with Bob is new. If `same` marks link two rows that are marked as different, the run is refused, and the message gives the chain. A file of marks needs only one of the two columns.

A mark names its rows by number, so each line of review.csv ends with `check_a` and `check_b`, short fingerprints of the two rows' filled cells. If an export changes so that a check beside a `yes` no longer fits, the run is refused. Correct the row's number, or blank the check if it's still the same person. A line that you add needs no checks.

**Marks without checks, and marks on identical rows, can still move** when an export's rows are added, removed or sorted. Without a check, a change is noticed only if the row's name no longer matches the one beside the mark.

Exports are UTF-8, with a header row. Columns are found by headings such as Name, First name, Surname, E-mail 2, Mobile, Contact Number and Contact No, and any others are carried along. List the most trusted export first. The exit code is 2 for bad input, 3 if the folder can't be created, and 1 if Python doesn't answer.

### Opt-outs

Headings such as Direct Mail, No Email and No Phone look like those for a mailbox or a number. Under any such heading, a whole cell of Yes, No, Y, N, True, False, X, 1 or 0, in any case, is an answer. It's carried along under its own heading, such as `no_email`, and isn't unreadable. **Any other text there, such as "Opted out", is read as a mailbox or a number,** so it's counted as unreadable, and loses its heading.

### Repeat customers

In an order list, a customer's own orders would make their mailbox look shared. Name each such export with `--repeats`, spelled as it's listed:

    tmp/main crm.csv orders.csv --repeats orders.csv --out merged

Its rows are repeats if they have identical names, Contact Names, mailboxes and numbers, as those are compared, and have two of a name that isn't one word, a mailbox and a number. Each set of repeats is joined, and then counts as one row. Every row is still in contacts.csv and values.csv.

**A thousand rows of "Walk-in Customer" with the till's mailbox are repeats too, and become one contact.** To stop that, mark any two of them as different, which breaks up the whole set.

### Sign-ups

A sign-up is a row with a readable mailbox, no readable number and no name, such as a newsletter's form gives. "Unknown" is no name, but the display name in `Sue Ray <sue@ray.example>` is one. A row with several display names takes the first if they're the same name, such as Sue Ray and SUE RAY. If they differ, it has no name, but isn't a sign-up.

A row that may have a name isn't a sign-up, though it's still scored as having none. That's guessed from a cell with a letter and no digit, under a heading that isn't one for a name, a mailbox or a number. The heading has to contain "name", as Billing Name does, unless the export has no name column. Placeholders such as Unknown, and answers such as Yes, don't count.

**The guess can be wrong either way.** A name is missed if it has a digit, or is under a heading such as Attendee in an export that has a name column, and its row can then join someone else on a mailbox alone. And a newsletter with no name column isn't placed if it has a Status column that says Subscribed. Add an empty Name column to have it placed.

In every run, once all the other joins are done, a mailbox belongs to a contact if that's the only contact with a name that has it, on any of its rows. A name of one word will do. Then, in row order, each sign-up joins the contact that its mailbox belongs to, whatever the points, and however many rows have the mailbox. If its mailboxes belong to several contacts, it joins only the first that can take it.

A sign-up stays where it was if its mailboxes belong to nobody, or if a `different` mark or a new conflict bars it, as "Mr Unknown" does with Mrs Lee. Two sign-ups that are marked as one person go together, and don't join two customers.

**An info@ address goes to the only named customer who has it, though a colleague may have signed up.** That pair isn't in review.csv, so to undo it, add a line that marks the two rows as different.

### Name headings

Case, spaces, line breaks, underscores and hyphens in a heading don't matter. **A person's name under any other heading isn't compared.** For each export with no whole, given or family name column, the run prints a line on standard error, and goes on.

| Part | Headings |
|-|-|
| Whole name | Contact Name and Contact Person, which come first; Name, Full Name, Display Name, Customer Name, Client Name |
| Given name | First Name, First, Given Name, Forename |
| Middle name | Middle Name, Middle |
| Family name | Last Name, Last, Family Name, Surname |
| Title | Title, Prefix, Name Prefix, Salutation |
| Suffix | Suffix, Name Suffix |

A heading for a given, middle or family name may have Contact, Customer, Client or Billing in front. Of several for one part, a filled one with Contact in front comes first, and otherwise the leftmost. A bare Contact, Customer or Client, preferred in that order, is the whole name only in an export with no other whole, given or family name column.

A whole name may be a firm's, so it gives way to given and family names that it doesn't begin and end with. If it ends with the family name, its Mr, Mrs or Jr still counts. A middle name is added to a name that has none, and rows whose Contact Names conflict are never merged, whichever name is shown. NOTES.md has the rules.

### Titles and degrees

- The titles Dr, Doctor, Prof, Professor, Rev and Mx are ignored before or after the given name, as in "Dr Lee, Ann" and "Lee, Ann (Dr)". So are Mr, Sir, Mrs, Ms, Miss and Dame, except that a man's title conflicts with a woman's. Sir, Dame and Doctor are family names too, so they count only at the front.
- The degrees PhD, MD, Esq, MBA, CPA, BSc and MSc are ignored, with or without dots or a comma, after a name of two words or more. "Lee, M.D." means the initials M. D.
- Jr, Sr, II, III and IV tell people of one name apart, after the given name or the family name.

Any other title or degree in a name counts as part of it.

A listed title or generation in its own column always counts, and so does the title in a name cell such as "Mrs" or "Mr Unknown". It's shown with the name, as in Mr Pat Lee. Alone it's no name, so the row can still be a sign-up. **A Title cell that isn't exactly one listed title is only carried along,** so "Dr Mrs", "Frau" or "Lady" there keeps nobody apart.

## How rows are matched

| Points for | Rare | Common | Widespread |
|-|-:|-:|-:|
| the same name | 50 | 40 | 35 |
| a similar name, such as A. Lee for Ann Lee | 20 | 15 | 10 |
| a shared mailbox | 45 | 25 | 10 |
| a shared phone number | 40 | 15 | 10 |

A value is rare if it's on at most `--rare-limit` rows, which by default is the number of exports plus two. A joined set of repeats is one row. A value is common on up to three times as many. `same` marks are applied first, and then repeats. Pairs with 80 points, whose own names don't conflict, are then joined, strongest first, unless that would put together rows marked as different, or make a conflict of names that neither contact already holds, or a contact so far matches two different people equally well, through any of its rows. A name of one word, titles aside, keeps its points, but takes both a shared mailbox and a shared number to join. A name in Chinese, Japanese or Korean script never counts as one word. Sign-ups are placed last. Pairs with 45 points that are still between two contacts go to review. NOTES.md has the details.

## What's proved

These hold for any exports and marks, whatever Python returns, in every run that succeeds.

**Reading**
- Every row below the header of every export becomes one row of the merge, in order. It keeps each of its filled cells, less the spaces around it, and has no other value but its chosen name. A mailbox or phone cell is kept as the pieces that it's split into.
- Every `yes` in every file of marks becomes a mark of its column's kind on the two rows that it names, and there are no other marks. Each check that's filled in beside a `yes` is the one that its row has now. That no two rows have one source is checked whenever marks are read.
- A mailbox whose reading from Python has a serious defect gets no form to be matched on. Pairing each mailbox with its reading, and passing the result on to its row, are only tested.

**Merging**

These rules are about the names that the program reads from each row, and reading them is only tested. **If a row's name is missed, it can be taken for a sign-up, and join someone else on a mailbox alone.** That can still happen if the guess under Sign-ups misses it, if it's written as a comment, as in `rays@home.example (Sue Ray)`, or if it's just the family name Null.

- Every row is in exactly one contact.
- Two rows marked as the same person are in one contact. Two marked as different people never are, even through other rows. The merge itself refuses a run just when a chain of `same` marks links two rows that are marked as different.
- In a contact with no `same` mark, no two rows have names that conflict, or Contact Names that do, however they were chained. Any other contact has only the conflicts that its `same` marks alone put together, with words, titles and generations each judged separately, and Contact Names apart from names. It's proved that Mr conflicts with Mrs, and Jr with Sr, once they're read. Finding them in a row's cells, and which other names conflict, are only tested.
- Mailboxes alone never put two names together, even through a sign-up or a repeat. Any two named rows of a contact are connected by a chain of its rows, in which each step is a `same` mark, or shares two of these three: a name, a mailbox and a phone number. "John Smith Jr" and "John Smith" are two names here, and a missing name is never a shared one.
- A row with no name is connected to the rest of its contact in the same way, except that a mailbox is enough for a step to or from a sign-up. A row that's been found to have a possible name is never a sign-up. Finding that, from its display names and unlisted columns, is only tested.
- A row that's known by one word is the only row with a name in its contact, unless it shares a phone number or a `same` mark with another row of its contact. Setting titles aside, and which scripts are exempt, are only tested.
- Placing sign-ups parts no rows, and moves none if there are no sign-ups. It only adds a nameless contact to a named one, and only if a mailbox of one of its sign-ups belonged to the named one before any was placed. That every sign-up which can be placed is, their order, and the choice among several mailboxes, are only tested.
- The list of matches is sorted strongest first. That the joins and review.csv follow that order is only tested.

**Writing**
- contacts.csv has a line for each contact that lists just its rows, so each row is shown once. Each field's source is one of those rows, and has the value that's shown, though a mailbox may be shown in the form that's matched. Every field has a column, and a field's first column is blank only if none of the contact's rows has a value for it.
- values.csv has every value of every row, beside that row and its contact, and no other value.
- review.csv has a line for every mark of the run, with `yes` in just its own column, an unanswered line for every doubtful pair, and no other line. Each ends with its two rows' checks.
- The text that's handed over for saving reads back as those lines, once the ' marks that guard formulas are removed. This, and the reading of CSV, rely on the proofs of Stet's csv package.

## What's only tested

- **Before the proofs start:** guessing a file's separator, the numbers and labels in sources such as `crm.csv:2`, what each heading means, which heading an answer is carried under, and that splitting a cell loses only spaces and separators.
- **That a row's check changes with its filled cells,** and not with the options, the separator or other rows. It's a 48-bit hash, so a change could go unnoticed by a chance of about one in 10^14.
- **What rows are compared by:** choosing and preparing each row's name and Contact Names, finding their titles and generations, and turning its mailboxes and numbers into the forms that are matched. The proofs about merging take those as given.
- **That good input is accepted, and true matches are joined.** A program that refused every file, or merged nothing, would meet the proofs. The points, the order of the joins, holding back a contact that matches two people, and the choice of doubtful pairs are tested too.
- **That a conflict which a contact already holds bars nothing,** which rows are repeats, that a set is joined whole or not at all and then counts once, and the chain in a refusal. These are compared with a slow model.
- **The rest of the output:** which of a contact's values it shows, the second mailbox and number, that values.csv repeats no value, values.csv's `field`, `compared_as` and `problem` columns, and review.csv's columns between the two names and the checks.
- **That the next run accepts a review file, and finds the same marks in it.** What's written and what's made of a `yes` are each proved, but not the two together.
- **Saving,** which is tested against kills, power cuts and a second run at the same time.

A script checks 66,000 generated rows against their known owners, another merges two lists of 50,000 orders, and a third places 70,000 sign-ups. 330,000 rows took under a minute and about 770 MB, and one customer's 50,000 orders took about a second.
