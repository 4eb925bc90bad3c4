#!/bin/sh
# Runs the built program, $PROGRAM, through a merge, a review and a second merge.
set -eu

expect_text() {
  grep -qF -- "$2" "$1" || { echo "expected '$2' in $1, but got: $(cat "$1")"; exit 1; }
}

cat > crm.csv <<'END'
Name,Email,Phone
John Smith,smiths@example.com,020 7946 0001
Jane Smith,smiths@example.com,020 7946 0001
END
cat > shop.csv <<'END'
Name,Email,Phone
"Smith, J.",Smiths@Example.com,+44 20 7946 0001
END

"$PROGRAM" crm.csv shop.csv --country-code 44 --out first > printed
expect_text printed '3 rows, 3 contacts, 3 pairs to review, 0 unreadable values'

# The reviewer says that J. Smith isn't John, which leaves Jane.
sed '/John Smith.*Smith, J\./s/^[^,]*,/yes,/' first/review.csv > marks.csv
"$PROGRAM" crm.csv shop.csv --country-code 44 --marks marks.csv --out second > printed
expect_text printed '3 rows, 2 contacts, 0 pairs to review'
expect_text second/contacts.csv 'crm.csv:3; shop.csv:2'

code=0
"$PROGRAM" crm.csv --out first 2> error || code=$?
test "$code" = 3
expect_text error "can't create first"
expect_text first/review.csv 'shop.csv:2'
