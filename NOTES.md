# Notes

## Rules that must always hold
1. Every input row belongs to exactly one output contact.
2. Two rows marked as different people never end up together, even through a third row.
3. Unless `same` marks link them, a shared mailbox alone is never enough to merge two names, or two rows known by one word.
4. Every conflict of names within a contact is one that `same` marks alone put together. A chain of near matches never adds one.
5. Every value in the output names the row that it came from, and no value is lost.
6. A run never overwrites a file, and never leaves half a result.
7. A `yes` is never ignored. It's applied and handed on in review.csv, or the run is refused.
8. A mark with checks never applies to a row whose filled cells have changed.
9. Rule 4 holds for Contact Names too, apart from the chosen names.
10. Two rows marked as the same person are in one contact, in every run that succeeds.
11. Placing sign-ups never parts two rows, and a run with no sign-ups writes what it would without that step.
12. A row that may have a name, in a cell that isn't read as one or among display names that differ, is never taken for a sign-up.
13. Unless `same` marks put them together, Mr never joins Mrs, nor Jr Sr, whether that's in the name, in its own column or in a name cell like "Mr Unknown".

## Other rules

### Exports
- A row's number is the one that a spreadsheet shows. An export is known by its file's name, or by its path if another export has that name or it begins with a space. A path that begins with a space gets `./` before it.
- The separator may be a comma, a semicolon, a tab or a bar. If several split the header, it's the one that most of the first 20 rows fit, and then the one that gives more columns. A comma loses a tie. Blank lines aren't rows, but a row of empty cells is, and becomes a contact.
- Contact Number and Contact No may come with the same words as any phone heading, as in Work Contact No 2. Customer Number and Emergency Contact Number are only carried along.
- The run is refused if an export isn't UTF-8, has broken quotes, ends its lines with a lone CR, has a row longer than its header, has no name, email or phone column, or is listed twice.

### Choosing a row's name
- A cell with only "Unknown", "n/a", "None", "NULL", "No name", punctuation or an address counts as blank. But beside a given name, "Null", spelled so, is kept as a family name, and beside a family name, "N.A." is kept as initials. A row that has no other name shows the first such cell, and is compared only by its title and generation.
- Its whole name is its Contact Name or Contact Person (the leftmost), if filled, and otherwise the leftmost filled whole-name column. Of several columns for a given, middle or family name, a filled one with Contact in front comes first, and otherwise the leftmost filled one counts. Each part is chosen by itself, so a blank Contact Last Name falls back on Billing Last Name.
- Among a bare Contact, Customer and Client, the choice is made for each row, so a blank Contact falls back on Customer, even if that's a number. All but the best of these columns are still carried along.
- If its given and family names are both filled, its name is put together from its parts. But the whole name is kept if it begins with that given name and ends with that family name, read as names are for comparison, and has any Mrs or Jr that's in their cells. "Smith Jr, John" is kept too.
- A whole name that gives way, and ends with that family name, lends the parts its man's or woman's title and its generation, each where they have none. They're shown in their usual spelling, such as Mrs and Jr. "Mr & Mrs Smith" lends no title.
- With a given name and no family name, the given name goes in front of a whole name that lacks it. With a family name and no given name, the family name goes after one that lacks it.
- A filled middle name goes after the given name, in a name that would otherwise have only given and family names. If just one of those two has its own cell, any further words are taken to belong to the other, as in "John van Dyke", unless they include an initial or match the middle name. If neither has, only a name of two words gets it.
- A listed title or generation counts in every Title or Suffix column, and in any whole, given or family name cell that has no words, such as "Mrs" or "Mr Unknown". It's shown with a name that lacks it, a display name too, and initials that spell it don't stand for it. Alone it's no name, and changes nothing that's shown.
- Any other text in the leftmost filled Suffix column is added to a name from the name cells, but not to a display name.
- A whole name of just "Mrs" gives way to a name in any other cell, even if it's the Contact Name.
- If a row's cells give both a man's and a woman's title, or two generations, it conflicts with every row that has just one.
- The chosen name is the one that's compared and shown. The other name cells are still in values.csv.
- Two rows whose Contact Names conflict have conflicting names, whichever were chosen, and review.csv's evidence gives both. A Contact Person counts as a Contact Name, and a bare Contact doesn't. If a row has both, the second from the left is compared only with others under its own heading.

### Names
- Case, Latin accents, punctuation, and the titles and degrees in README.md are ignored, and "Lee, Ann" is Ann Lee.
- An address in a name is ignored, up to the nearest space, bracket, comma, semicolon, slash or bar.
- Mr and Mrs are the only titles that count after the family name, without a comma. "Naosuke Ii" has no generation.
- After two words Mba is a degree, so "Ann Marie Mba" is compared as Ann Marie, though "Mba, Ann Marie" isn't. "DR Smith" and "MS Smith" have titles, and not initials.
- A title isn't one of the two words that a degree has to follow, so "Mrs Ann Mba" keeps her family name. "Lee, A.M.D." has three initials.
- PhD, MD and Esq without dots are also ignored after one word, if it has a comma or a title, as in "Lee, PhD" and "Dr Lee MD".
- Names are similar if they differ by initials, missing middle names, a missing Jr, the order of two words, or one typo inside a family name of five letters or more. A lone given or family name is similar too. Similar names, such as "A. Lee" and "Ann Lee", are two names, so it takes a mailbox and a number to merge them.
- Any other names conflict. That includes nicknames, typos in a given name, Mr against Mrs, and Jr against Sr.
- A row's display names are compared as names, and any with no words are passed over, title and all, if another has some. If they're identical, as for repeats, a row with no words in its name cells takes the first. If they differ, it takes nothing from them, and isn't a sign-up.
- Rows that still have no name merge on a mailbox and a number, or are placed as sign-ups.
- Words are counted as names are compared. So "Mrs Lee", "Mr & Mrs Lee" and "Lee Jr" are one word, and "Smith-Jones", "van Dyke" and "Acme Ltd" are two, though they name a family or a firm. A name with any Chinese, Japanese or Korean letter is never one word.

### Mailboxes and numbers
- Mailboxes are compared without case. Dots and +tags count.
- Obsolete syntax and non-ASCII letters are accepted. Any other defect makes the text unreadable, up to the nearest semicolons or line breaks.
- A number has 7 to 15 digits that aren't all the same. Its extension counts. Without `--country-code`, a national number never matches an international one.
- An unreadable mailbox or number isn't evidence, but is kept in the output.
- Only the rarest mailbox and the rarest number that two rows share are scored.

### Review and marks
- A mark is a `yes` in the `different` or `same` column of a file that's passed to `--marks`. `same` marks apply first, whatever the names or evidence, and chain through other rows.
- The run is refused if `same` marks link two rows that are marked as different, or one line says both. The message names the first such pair, and a shortest chain between them.
- A conflict bars a join unless one of the contacts being joined already holds it. A conflict is two names' words, a man's title with a woman's, or two generations, and each is judged by itself. So Jr with Sr doesn't excuse Jr with III, and a conflict of chosen names doesn't excuse one of Contact Names.
- Two rows whose own names conflict are never a firm match, even once a contact holds that conflict. So after Robert Lee is marked as Bob Lee, another Bob Lee who shares a mailbox and a number only with Robert's row goes to review. He joins if he firmly matches a row of Bob.
- A firm match waits for review if any row of either contact so far has one at least as strong with a different person, whom that contact could still join. A conflict that any of the three contacts holds doesn't make a different person.
- Matches of equal strength are taken in row order, each once, and a rival counts only for the contact so far. So if two rows of J Smith match each other no more strongly than one matches John and the other Jane, row order decides whether they join each other, or John and Jane.
- Two contacts are listed once, by their strongest pair of rows, and not at all if a mark separates them.
- Rows of one name that share only widespread values are each paired with the first of them, and not with one another. If a row's Contact Name conflicts with that one's, it's paired with the first that has the same Contact Name, or else with the first that has none. A merely similar one isn't looked for.
- review.csv ends with the run's marks, in the order they were read, so the next run needs only the latest one. `--marks` may be repeated, and `no` is the same as a blank.
- A file of marks is refused if it has neither `different` nor `same`, or repeats one of the columns `different`, `same`, `row_a`, `row_b`, `name_a`, `name_b`, `check_a` and `check_b`.
- A check is `k` and twelve hex digits. It covers each filled cell, less the spaces around it, and the heading that it's under. So moving a column or adding a blank one changes no check, but renaming a filled one does, beyond the case and spacing that headings ignore.
- A check matters only beside a `yes`. A mark that had none is handed on with its rows' checks as they are now.
- A mark is refused if it names one row twice, or if its row doesn't exist or no longer has the name that the file gives. The name that an earlier release showed for the row, such as its firm's, is accepted too, so that older review files still apply.

### Repeats
- Rows of one `--repeats` export are repeats if, as compared, they have identical names (with any man's or woman's title, and generation), Contact Names, and sets of readable mailboxes and numbers. They need two of a name that isn't one word, a mailbox and a number.
- A set of repeats never spans two exports. Naming an export twice in `--repeats` is the same as naming it once.
- Each set is joined whole, after the marks and before any match, in the order of the sets' first rows. It brings along the contacts that its rows are already in, and a conflict that any one of those holds isn't new.
- If a `different` mark or a new conflict bars that, none of the set's rows is a repeat.
- A joined set counts as its first row alone, for points, for review.csv's "on 3 rows", and when pairs are found. A mark may still name any of its rows.

### Sign-ups
- A sign-up has a readable mailbox, no readable number, and no words in its chosen name, as that's compared. So "Mr Unknown" is no name.
- A row may have a name, and so isn't a sign-up, if it has a cell with a letter and no digit under an unlisted heading, and either that heading contains "name" or the export has no name column. A cell that would count as blank under Name doesn't count, "Mr Unknown" included, and nor does an answer such as Yes. Letters and digits may be of any script.
- Such a row still has no name, so it's scored as any nameless row is, and gives no mailbox an owner.
- A mailbox belongs to a contact if that's the only contact with a name that has it, even on a row with no name. That's judged once, after the marks, repeats and matches, so a sign-up that's placed doesn't give its other mailboxes an owner.
- Sign-ups are then placed in row order, whatever the points. Each brings along the contact that `same` marks have put it in, even a row there that may have a name.
- A sign-up whose mailboxes belong to different contacts joins the first that can take it, in the order that the row lists them, and never both.
- Two sign-ups that are marked as one person both go where the first is placed. Their customers stay apart, even if they have the same name, until a `same` mark joins them.
- A `different` mark or a new conflict, such as "Mr Unknown" with Mrs Lee, bars this as it does any join (rules 2, 4 and 9). The sign-up's next mailbox is then tried. Of two sign-ups that bar each other, the earlier is placed.
- A sign-up whose contact has a name by its turn stays there, so placing never joins two contacts that have names.

### Output
- Contacts are in the order of their first rows. Each shows its fullest name, its first two mailboxes and numbers (readable ones first), and its first value for any other column.
- An export's heading that clashes with one of the list's gets `export_` before it. So a No under Email is shown as `export_email` in contacts.csv, and as `email` in values.csv.
- The files begin with a byte-order mark, and a cell that a spreadsheet could run as a formula gets a ' before it.
