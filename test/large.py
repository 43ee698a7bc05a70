#!/usr/bin/env python3
"""Runs a million records, and the most bins and trials, through the built program."""
import csv
import os
import random
import subprocess
from decimal import Decimal
from xml.dom import minidom


def run(*arguments):
    done = subprocess.run([os.environ["PROGRAM"], *arguments], capture_output=True, text=True)
    assert done.returncode == 0, done.stderr[-500:]
    return done


chance = random.Random(1)
dated = digitized = from_columns = 0
with open("large.csv", "w", encoding="utf-8") as catalog:
    catalog.write("date,digitized,begin,end\n")
    for record in range(1_000_000):
        year = chance.randint(100, 1900)
        phrase = chance.choice([
            f"{year}",
            f"c. {year - 99} BC",
            f"{year} to {year + chance.randint(1, 99)}",
            f"before {year}",
            f"late {year // 100}th century",
            f"reign {year}",
        ])
        is_digitized = chance.random() < 0.3
        end = year + record % 100 - 5  # Some of these are before the begin year.
        catalog.write(f"{phrase},{int(is_digitized)},{year},{end}\n")
        if not phrase.startswith("reign"):
            dated += 1
            digitized += is_digitized
        elif year <= end:
            from_columns += 1

# The printed weights add up exactly, even though some years aren't shown.
done = run("table", "large.csv", "--from", "1000BC", "--to", "1500", "--trials", "200")
rows = list(csv.DictReader(done.stdout.splitlines()))
assert sum(Decimal(row["weight"]) for row in rows) == dated
assert sum(Decimal(row["digitized_weight"]) for row in rows) == digitized
for row in rows:
    assert "0" not in (row["first"], row["last"]), row
    assert int(row["certain"]) <= int(row["low"]) <= Decimal(row["weight"]) <= int(row["high"]), row
    assert Decimal(row["digitized_weight"]) <= Decimal(row["weight"]), row
assert done.stderr.count('not understood: "reign') == 1801

minidom.parseString(run("draw", "large.csv", "--trials", "200").stdout)

# A rival changes no other column, and the peaks' phrases add up to exactly their bins.
with open("wide.txt", "w", encoding="utf-8") as rival:
    rival.write('about_bc = 100\nbefore = 100\nmargins = even\n"reign 100" = AD 100\n')
options = ["large.csv", "--trials", "50", "--bin", "10"]
usual = list(csv.DictReader(run("table", *options).stdout.splitlines()))
options += ["--rival", "wide.txt"]
rows = list(csv.DictReader(run("table", *options).stdout.splitlines()))
assert [{name: row[name] for name in usual[0]} for row in rows] == usual
parts = list(csv.DictReader(run("peaks", *options).stdout.splitlines()))
for series, prefix in [("whole", ""), ("digitized", "digitized_")]:
    summits = sum(Decimal(row[prefix + "weight"]) for row in rows if row[prefix + "peak_percent"])
    assert 0 < summits == sum(Decimal(part["weight"]) for part in parts if part["series"] == series)

# The year columns add just the records that they can date, and the rival keeps all of those.
options += ["--begin-column", "begin", "--end-column", "end"]
done = run("table", *options)
rows = list(csv.DictReader(done.stdout.splitlines()))
assert sum(Decimal(row["weight"]) for row in rows) == dated + from_columns
assert done.stderr.splitlines()[1] == f"{from_columns:,} dated from the year columns"
assert done.stderr.count('dated from the year columns: "reign') == 1801
assert f"rival wide.txt: {from_columns:,} kept as usual" in done.stderr
parts = list(csv.DictReader(run("peaks", *options).stdout.splitlines()))
assert any(part["phrase"].endswith(" (year columns)") for part in parts)
summits = sum(Decimal(row["weight"]) for row in rows if row["peak_percent"])
assert summits == sum(Decimal(part["weight"]) for part in parts if part["series"] == "whole")

with open("small.csv", "w", encoding="utf-8") as catalog:
    catalog.write("date,digitized\n3000 BC - AD 2000,yes\n")
minidom.parseString(run("draw", "small.csv", "--bin", "1", "--trials", "10000").stdout)

# Every other bin is a peak, and each is tried under the rival.
with open("small.csv", "a", encoding="utf-8") as catalog:
    catalog.writelines(f"AD {year},yes\n" * 3 for year in range(1, 2000, 2))
drawn = run("draw", "small.csv", "--bin", "1", "--trials", "10000", "--rival", "wide.txt").stdout
minidom.parseString(drawn)
assert "and 988 more peaks" in drawn
