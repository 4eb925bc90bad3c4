#!/usr/bin/env python3
"""Merges three exports of made-up customers, and compares the result with who they really are.

Usage: large.py [CUSTOMERS], with the built program in $PROGRAM.
"""
import collections
import csv
import os
import subprocess
import sys

CUSTOMERS = int(sys.argv[1]) if len(sys.argv) > 1 else 20_000
WALK_INS = CUSTOMERS // 10
GIVEN_NAMES = ["José", "Jane", "Zoë", "Omar"]


def rows_of(customer):
    """Returns a customer's row in each export. Four customers make a household, and 200 a firm."""
    household, firm = customer // 4, customer // 200
    given, family = GIVEN_NAMES[customer % 4], f"Family{household}"
    own, home, office = f"c{customer}@example.com", f"home{household}@example.com", f"info@firm{firm}.example"
    return {
        "crm.csv": [f"{given} {family}", f"{own}; {office}", f"020 7{firm:07}"],
        "shop.csv": [f"{family.upper()}, {given}", f"{own.upper()}, {home}", f"+44 7{customer:09}"],
        "fair.csv": [f"Dr {given} {family}", office, f"07{customer:09}"],
    }


owner_of = {}
for export in rows_of(0):
    with open(export, "w", newline="", encoding="utf-8") as file:
        writer = csv.writer(file)
        writer.writerow(["Name", "Email", "Phone"])
        for row in range(CUSTOMERS + WALK_INS):
            is_customer = row < CUSTOMERS
            writer.writerow(rows_of(row)[export] if is_customer else ["Walk-in", "none@example.com", ""])
            owner_of[f"{export}:{row + 2}"] = row if is_customer else (export, row)

subprocess.run([os.environ["PROGRAM"], *rows_of(0), "--country-code", "44", "--out", "merged"], check=True)

expected = collections.defaultdict(list)
for source, owner in owner_of.items():
    expected[owner].append(source)
with open("merged/contacts.csv", newline="", encoding="utf-8-sig") as file:
    found = [line["rows"].split("; ") for line in csv.DictReader(file)]
assert found == list(expected.values()), "the contacts aren't the customers"
