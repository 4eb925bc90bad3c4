# Notes

## Rules that must always hold

The rules on names are about the names and titles that are read from a row. README.md's known limits say which are missed.

1. Every input row belongs to exactly one output contact.
2. Two rows marked as different people never end up together, even through a third row. Two marked as the same person always do, in every run that succeeds.
3. Unless `same` marks link them, a shared mailbox alone is never enough to merge two names, or two rows known by one word.
4. Every conflict within a contact is one that `same` marks alone put together, and a chain of near matches never adds one. That holds for chosen names and, apart from them, for Contact Names. It holds for Mr with Mrs and Jr with Sr, whether that's in the name, in its own column or in a name cell like "Mr Unknown".
5. A row that's found to have a possible name, in an unlisted column or among display names that differ, is never taken for a sign-up.
6. Placing sign-ups never parts two rows, and never joins two contacts that have names.
7. A `yes` is never ignored. It's applied and handed on in review.csv, or the run is refused.
8. A mark with checks never applies to a row whose filled cells have changed.
9. Every value in the output names the row that it came from, and no value is lost.
10. A run never overwrites a file, and never leaves half a result.

## Other rules

### Exports
- A row's number is the one that a spreadsheet shows. An export is known by its file's name, or by its path if another export has that name or it begins with a space. A path that begins with a space gets `./` before it.
- The separator may be a comma, a semicolon, a tab or a bar. If several split the header, it's the one that most of the first 20 rows fit, and then the one that gives more columns. A comma loses a tie. Blank lines aren't rows, but a row of empty cells is, and becomes a contact.
- Contact Number and Contact No may come with the same words as any phone heading, as in Work Contact No 2. Customer Number and Emergency Contact Number are only carried along.
- The run is refused if an export isn't UTF-8, has broken quotes, ends its lines with a lone CR, has a row longer than its header, has no name, email or phone column, or is listed twice.

### Choosing a row's name
- A cell with only "Unknown", "n/a", "None", "NULL", "No name", punctuation or an address counts as blank. But "Null", spelled so, is a family name beside a given name, and "N.A." is initials beside a family name. A row that has no other name shows the first such cell, and is compared only by its title and generation.
- Of several filled whole-name columns that rank alike, the leftmost counts. Each part is chosen by itself, so a blank Contact Last Name falls back on Billing Last Name.
- Among a bare Contact, Customer and Client, the choice is made for each row, so a blank Contact falls back on Customer, even if that's a number. All but the best of these columns are carried along too.
- Whether a whole name begins and ends with the given and family names is judged as names are compared, so "Smith Jr, John" does. It gives way all the same if it lacks a Mrs or Jr that's in their cells.
- A whole name that gives way lends the parts its man's or woman's title and its generation only where they have none. They're shown in their usual spelling, such as Mrs and Jr. "Mr & Mrs Smith" lends no title.
- With a given name and no family name, the given name goes in front of a whole name that lacks it. With a family name and no given name, the family name goes after one that lacks it.
- A filled middle name goes after the words that are read as the given name, in a name that would otherwise have only given and family names. If just one of those two has its own cell, any further words are taken to belong to the other, as in "John van Dyke", unless they include an initial or match the middle name. If neither has, only a name of two words gets it.
- A listed title or generation counts in every Title or Suffix column, and in any whole, given or family name cell that has no words. It's shown with a display name too, and initials that spell it don't stand for it. Alone it changes nothing that's shown.
- Any other text in the leftmost filled Suffix column is added to a name from the name cells, but not to a display name.
- A whole name of just "Mrs" gives way to a name in any other cell, even if it's the Contact Name.
- If a row's cells give both a man's and a woman's title, or two generations, it conflicts with every row that has just one.
- A display name with no words is passed over, title and all, if another has some. The rest are the same name only if they're identical, as for repeats.
- Two rows whose Contact Names conflict have conflicting names, and review.csv's evidence gives both. A Contact Person counts as a Contact Name, and a bare Contact doesn't. If a row has both, the second from the left is compared only with others under its own heading.

### Comparing names
- Case, Latin accents and punctuation are ignored, except that a comma puts the family name first, so "Lee, Ann" is Ann Lee.
- An address in a name is ignored, up to the nearest space, bracket, comma, semicolon, slash or bar.
- Mr and Mrs are the only titles that count after the family name, without a comma. "Naosuke Ii" has no generation.
- After two words Mba is a degree, so "Ann Marie Mba" is compared as Ann Marie, though "Mba, Ann Marie" isn't. "DR Smith" and "MS Smith" have titles, and not initials.
- A title isn't one of the two words that a degree has to follow, so "Mrs Ann Mba" keeps her family name. "Lee, A.M.D." has three initials.
- PhD, MD and Esq without dots are also ignored after one word, if it has a comma or a title, as in "Lee, PhD" and "Dr Lee MD".
- Names are similar if they differ by initials, missing middle names, a missing Jr, the order of two words, or one typo inside a family name of five letters or more. A lone given or family name is similar too. Any other names conflict, including nicknames and typos in a given name.
- Similar names, such as "A. Lee" and "Ann Lee", are two names, so it takes a mailbox and a number to merge them. It takes the same to merge a row that has no name and isn't a sign-up.
- Words are counted as names are compared. So "Mrs Lee", "Mr & Mrs Lee" and "Lee Jr" are one word, and "Smith-Jones", "van Dyke" and "Acme Ltd" are two, though they name a family or a firm. One Chinese, Japanese or Korean letter is enough to put a name in that script.

### Mailboxes and numbers
- Mailboxes are compared without case. Dots and +tags count.
- Obsolete syntax and non-ASCII letters are accepted. Any other defect makes the text unreadable, up to the nearest semicolons or line breaks.
- A number has 7 to 15 digits that aren't all the same, counting any country code that's written. Its extension counts. Without `--country-code`, a national number never matches an international one.
- An unreadable mailbox or number isn't evidence, but is kept in the output.
- Only the rarest mailbox and the rarest number that two rows share are scored.

### Joining and review
- A conflict is two names' words, a man's title with a woman's, or two generations, and each is judged by itself. So a contact that holds Jr with Sr isn't excused Jr with III, and a conflict of chosen names doesn't excuse one of Contact Names.
- Two rows whose own names conflict are never a firm match, even once a contact holds that conflict. So after Robert Lee is marked as Bob Lee, another Bob Lee who shares a mailbox and a number only with Robert's row goes to review. He joins if he firmly matches a row of Bob.
- A firm match waits for review if any row of either contact so far has one at least as strong with a different person, whom that contact could still join. A conflict that any of the three contacts holds doesn't make a different person.
- Matches of equal strength are taken in row order, each once, and a rival counts only for the contact so far. So if two rows of J Smith match each other no more strongly than one matches John and the other Jane, row order decides whether they join each other, or John and Jane.
- Two contacts are listed once, by their strongest pair of rows, and not at all if a mark separates them.
- If a row's Contact Name conflicts with that of the first of its namesakes, it's paired with the first that has the same Contact Name, or else with the first that has none. A merely similar one isn't looked for.

### Marks
- `--marks` may be repeated, and `no` is the same as a blank. review.csv ends with the run's marks, in the order they were read.
- A line that says both `same` and `different` is a contradiction too. The message names the first contradictory pair, and a shortest chain between them.
- A file of marks is refused if it repeats one of the columns `different`, `same`, `row_a`, `row_b`, `name_a`, `name_b`, `check_a` and `check_b`.
- A check is `k` and twelve hex digits. It covers each filled cell, less the spaces around it, the heading that it's under, and its place among the columns with that heading. So moving a column or adding a blank one changes a check only if it changes that place. Renaming a filled column changes it, beyond the case and spacing that headings ignore.
- A check matters only beside a `yes`. A mark that had none is handed on with its rows' checks as they are now.
- A mark is refused if it names one row twice, or if its row doesn't exist or no longer has the name that the file gives. The name that an earlier release showed for the row, such as its firm's, is accepted too, apart from the doubled family name in README.md's known limits.

### Repeats
- Repeats' names are identical only with the same man's or woman's title and generation. Their readable mailboxes and numbers are compared as sets.
- A set of repeats never spans two exports. Naming an export twice in `--repeats` is the same as naming it once.
- Each set is joined whole, in the order of the sets' first rows. It brings along the contacts that its rows are already in, and a conflict that any one of those holds isn't new.
- If a `different` mark or a new conflict bars that, none of the set's rows is a repeat.
- A joined set counts as its first row alone, for points, for review.csv's "on 3 rows", and when pairs are found. A mark may name any of its rows.

### Sign-ups
- In the guess at a possible name, letters and digits may be of any script, and a cell that would count as blank under Name doesn't count, "Mr Unknown" included. A row that may have a name gives no mailbox an owner.
- Owners are judged once, before any sign-up is placed, so one that's placed doesn't give its other mailboxes an owner.
- A sign-up's mailboxes are tried in the order that the row lists them. Of two sign-ups that bar each other, the earlier is placed.
- A sign-up brings along the contact that `same` marks have put it in, even a row there that may have a name. If that contact has a name by its turn, the sign-up stays there.
- So two sign-ups that are marked as one person both go where the first is placed. Their customers stay apart, even if they have the same name, until a `same` mark joins them.

### Output
- Contacts are in the order of their first rows. Each shows its fullest name, its first two mailboxes and numbers (readable ones first), and its first value for any other column.
- An export's heading that clashes with one of the list's gets `export_` before it. So a No under Email is shown as `export_email` in contacts.csv, and as `email` in values.csv.
- The files begin with a byte-order mark, and a cell that a spreadsheet could run as a formula gets a ' before it.
