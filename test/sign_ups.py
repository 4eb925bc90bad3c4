#!/usr/bin/env python3
"""Places a sign-up for each of 20,000 customers, and 50,000 more that all have one mailbox."""
import csv
import os
import subprocess

CUSTOMERS = 20_000
COPIES = 50_000

with open("crm.csv", "w", encoding="utf-8") as file:
    file.write("Name,Email\n")
    file.writelines(f"Ann Family{customer},c{customer}@example.com\n" for customer in range(CUSTOMERS))

owners = [*range(CUSTOMERS), *[0] * COPIES]
with open("news.csv", "w", encoding="utf-8") as file:
    file.write("Name,Email\n")
    file.writelines(f",c{owner}@example.com\n" for owner in owners)

# Comparing each sign-up with every row that has its mailbox would take minutes.
command = [os.environ["PROGRAM"], "crm.csv", "news.csv", "--out", "merged"]
printed = subprocess.run(command, check=True, stdout=subprocess.PIPE, text=True, timeout=60).stdout
assert printed == "90,000 rows, 20,000 contacts, 0 pairs to review, 0 unreadable values\n", printed

expected = [[f"crm.csv:{customer + 2}"] for customer in range(CUSTOMERS)]
for row, owner in enumerate(owners):
    expected[owner].append(f"news.csv:{row + 2}")
csv.field_size_limit(os.path.getsize("merged/contacts.csv"))
with open("merged/contacts.csv", newline="", encoding="utf-8-sig") as file:
    found = [line["rows"].split("; ") for line in csv.DictReader(file)]
assert found == expected, "the sign-ups aren't with their customers"
