#!/usr/bin/env python3
# Runs each command on forty years of daily entries, with one night in hospital every week.
import datetime
import json
import os
import pathlib
import subprocess

WEEKS = 40 * 52
SCHEMES = pathlib.Path(__file__).parent.parent / "example" / "schemes.txt"
days = [datetime.date(2026, 11, 29) + datetime.timedelta(n) for n in range(7 * WEEKS)]

entries = [
    {"days": str(day), "fact": fact, "is_removed": False}
    for day in days
    for fact in [{"hours": 5}, {"earned": 20}, {"nights": "hospital" if day.weekday() == 2 else "home"}]
]
saved = {"diary": {"entries": entries}, "changes": {"items": []}}
pathlib.Path("diary.json").write_text(json.dumps(saved))


def run(*arguments):
    command = [os.environ["PROGRAM"], "--schemes", SCHEMES, "--today", str(days[-1]), *arguments]
    return subprocess.check_output(command, text=True, timeout=60)


assert f"Weeks: {WEEKS} qualifying, 0 not qualifying, 0 unknown" in run("status")
assert run("weeks").count("away past the limit") == WEEKS - 28
assert f"{WEEKS} of 28" in run("absences")
assert len(run("entries").splitlines()) == len(entries)
assert run("changes").count("a stay in hospital began") == WEEKS

run("reported", "1")
run("add", f"{days[0]}..{days[-1]}", "--nights", "home", "--replace")
assert run("changes").count("a stay in hospital began") == WEEKS - 1

run("add", f"{days[0]}..{days[-1]}", "--extra", "1000000000")
assert run("weeks").count("earnings over the limit") == WEEKS
run("add", f"{days[0]}..{days[-1]}", "--extra", str(7 * WEEKS), "--replace")
assert run("weeks").count("147.00  qualifies") == WEEKS

# A rate and the largest deductions cover all forty years. The cap leaves half of 390.00 a week.
SCHEMES = pathlib.Path("deducting.txt")
SCHEMES.write_text(
    "[S]\nfirst week = 2026-11-29\nmax earnings = 196\nreport changes = 14 days\n"
    "deduct tax = 100%\ndeduct pension = 50%\ndeduct care costs = 100%\nmax care costs = 50%"
)
years = f"{days[0]}..{days[-1]}"
run("add", years, "--earned", "1690", "--extra", "0", "--per", "month", "--replace")
run("add", years, "--care-costs", "1000000000", "--per", "week")
assert run("weeks").count("390.00   195.00  qualifies") == WEEKS
run("add", years, "--tax", "1000000000", "--pension", "1000000000", "--per", "week")
assert "390.00 recorded, 0.00 counted, 196.00 under the limit" in run("status")

# The last of all those entries is found when it's repeated.
repeat = [os.environ["PROGRAM"], "--schemes", SCHEMES, "--today", str(days[-1]), "add", years]
refused = subprocess.run(
    [*repeat, "--pension", "1000000000", "--per", "week"], capture_output=True, text=True, timeout=60
)
assert refused.returncode == 1 and f"entry {len(entries) + 8} already has" in refused.stderr

# The amount rises by a penny every week, and ends at the largest that's allowed.
SCHEMES = pathlib.Path("paying.txt")
pennies = [100_000_000_000 - WEEKS + 1 + week for week in range(WEEKS)]
money = lambda amount: f"{amount // 100}.{amount % 100:02}"
SCHEMES.write_text(
    "[S]\nfirst week = 2026-11-29\nmin hours = 35\nreport changes = never\npays = 0\n"
    + "".join(f"pays from {day} = {money(amount)}\n" for day, amount in zip(days[::7], pennies))
)
run("add", str(days[0]), "--hours", "0", "--replace")
due, full, lost = money(sum(pennies[1:])), money(sum(pennies)), money(pennies[0])
assert run("weeks").endswith(f"  Allowance due: {due} ({full} less {lost} lost)\n")

# With only the nights in hospital recorded, every stay follows a gap, and each passes the limit.
saved["diary"]["entries"] = [each for each in entries if each["fact"] == {"nights": "hospital"}]
pathlib.Path("diary.json").write_text(json.dumps(saved))
SCHEMES = pathlib.Path("strict.txt")
SCHEMES.write_text(
    "[S]\nfirst week = 2026-11-29\nmax nights away = 0\nlink within = 0 days\nreport changes = 14 days"
)
listed = run("changes")
assert listed.count("(entries are missing: ") == 2 * WEEKS
assert listed.count("as early as 2026-12-13)") == WEEKS + 1
assert listed.endswith("Entries are missing for S from 2026-11-29, and may hide a change.\n")

# With each Saturday night at home too, every stay also ends in a gap.
saved["diary"]["entries"] += [
    {"days": str(day), "fact": {"nights": "home"}, "is_removed": False} for day in days[6::7]
]
pathlib.Path("diary.json").write_text(json.dumps(saved))
assert run("status").count("may have ended as late as") == WEEKS
