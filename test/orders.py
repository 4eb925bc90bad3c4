#!/usr/bin/env python3
"""Merges two order lists that each have one customer on 50,000 rows, with and without marks."""
import os
import subprocess

ORDERS = 50_000
EXPORTS = {"web.csv": "Robert Lee", "till.csv": "Mr Robert Lee"}

for export, name in EXPORTS.items():
    with open(export, "w", encoding="utf-8") as file:
        file.write("Order,Name,Email\n")
        file.writelines(f"{order},{name},lee@acme.example\n" for order in range(ORDERS))


def expect_contacts(contacts, folder, marks):
    with open("marks.csv", "w", encoding="utf-8") as file:
        file.writelines(f"{line}\n" for line in ["different,same,row_a,row_b", *marks])
    repeats = [f"--repeats={export}" for export in EXPORTS]
    command = [os.environ["PROGRAM"], *EXPORTS, *repeats, "--marks", "marks.csv", "--out", folder]

    # Comparing each row of one list with each row of the other would take minutes.
    printed = subprocess.run(command, check=True, stdout=subprocess.PIPE, text=True, timeout=60).stdout
    assert printed.split(", ")[1] == contacts, printed


expect_contacts("1 contact", "unmarked", [])
expect_contacts("1 contact", "chained", [f",yes,web.csv:{row},web.csv:{row + 1}" for row in range(2, ORDERS)])
expect_contacts("50,001 contacts", "broken", ["yes,,till.csv:2,till.csv:3"])
