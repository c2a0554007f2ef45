#!/usr/bin/env python3
# Runs the built program on forty years of entries, with the largest amounts that it allows. Each
# check writes its own diary and names its own conditions, so none depends on another.
import datetime
import json
import os
import pathlib
import subprocess

WEEKS = 40 * 52
DAYS = [datetime.date(2026, 11, 29) + datetime.timedelta(n) for n in range(7 * WEEKS)]
WEDNESDAYS, SATURDAYS = DAYS[3::7], DAYS[6::7]
ALL_DAYS = f"{DAYS[0]}..{DAYS[-1]}"
LARGEST = "1000000000"

EXAMPLE = (pathlib.Path(__file__).parent.parent / "example" / "schemes.txt").read_text()
NO_NIGHTS_ALLOWED = (
    "[S]\nfirst week = 2026-11-29\nmax nights away = 0\nlink within = 0 days\nreport changes = 14 days"
)


def attempt(conditions, *arguments):
    pathlib.Path("schemes.txt").write_text(conditions)
    command = [os.environ["PROGRAM"], "--today", str(DAYS[-1]), *arguments]
    return subprocess.run(command, capture_output=True, text=True, timeout=60)


def run(conditions, *arguments):
    """Returns the output of a command that has to succeed."""
    outcome = attempt(conditions, *arguments)
    assert outcome.returncode == 0, outcome.stderr
    return outcome.stdout


def entry(day, **fact):
    return {"days": str(day), "fact": fact, "is_removed": False}


def write_diary(entries):
    saved = {"diary": {"entries": entries}, "changes": {"items": []}}
    pathlib.Path("diary.json").write_text(json.dumps(saved))


def start_full_diary():
    """Enters every day, with each Wednesday night in hospital, and gets those stays listed."""
    entries = []
    for day in DAYS:
        place = "hospital" if day.weekday() == 2 else "home"
        entries += [entry(day, hours=5), entry(day, earned=20), entry(day, nights=place)]

    write_diary(entries)
    assert run(EXAMPLE, "changes").count("a stay in hospital began") == WEEKS
    return entries


def check_each_view():
    entries = start_full_diary()
    assert f"Weeks: {WEEKS} qualifying, 0 not qualifying, 0 unknown" in run(EXAMPLE, "status")
    assert run(EXAMPLE, "weeks").count("away past the limit") == WEEKS - 28
    assert f"{WEEKS} of 28" in run(EXAMPLE, "absences")
    assert len(run(EXAMPLE, "entries").splitlines()) == len(entries)


def check_unreported_stays_outlast_a_correction():
    start_full_diary()
    run(EXAMPLE, "reported", "1")
    run(EXAMPLE, "add", ALL_DAYS, "--nights", "home", "--replace")
    assert run(EXAMPLE, "changes").count("a stay in hospital began") == WEEKS - 1


def check_largest_extra_pay_and_its_correction():
    start_full_diary()
    run(EXAMPLE, "add", ALL_DAYS, "--extra", LARGEST)
    assert run(EXAMPLE, "weeks").count("earnings over the limit") == WEEKS
    run(EXAMPLE, "add", ALL_DAYS, "--extra", str(7 * WEEKS), "--replace")
    assert run(EXAMPLE, "weeks").count("147.00  qualifies") == WEEKS


def check_rates_and_largest_deductions():
    conditions = (
        "[S]\nfirst week = 2026-11-29\nmax earnings = 196\nreport changes = 14 days\n"
        "deduct tax = 100%\ndeduct pension = 50%\ndeduct care costs = 100%\nmax care costs = 50%"
    )
    entries = start_full_diary()

    # A rate of 390.00 a week takes the place of both kinds of pay, and the cap leaves half of it.
    run(conditions, "add", ALL_DAYS, "--extra", LARGEST)
    run(conditions, "add", ALL_DAYS, "--earned", "1690", "--extra", "0", "--per", "month", "--replace")
    run(conditions, "add", ALL_DAYS, "--care-costs", LARGEST, "--per", "week")
    assert run(conditions, "weeks").count("390.00   195.00  qualifies") == WEEKS
    run(conditions, "add", ALL_DAYS, "--tax", LARGEST, "--pension", LARGEST, "--per", "week")
    assert "390.00 recorded, 0.00 counted, 196.00 under the limit" in run(conditions, "status")

    # The pension is the sixth entry that was added here, and the last of all.
    repeat = attempt(conditions, "add", ALL_DAYS, "--pension", LARGEST, "--per", "week")
    assert repeat.returncode == 1 and f"entry {len(entries) + 6} already has" in repeat.stderr


def money(pennies):
    return f"{pennies // 100}.{pennies % 100:02}"


def check_allowance_that_rises_weekly_to_the_largest():
    pennies = [100 * int(LARGEST) - WEEKS + 1 + week for week in range(WEEKS)]
    conditions = "[S]\nfirst week = 2026-11-29\nmin hours = 35\nreport changes = never\npays = 0\n"
    for day, amount in zip(DAYS[::7], pennies):
        conditions += f"pays from {day} = {money(amount)}\n"

    start_full_diary()
    run(conditions, "add", str(DAYS[0]), "--hours", "0", "--replace")
    due, full, lost = money(sum(pennies[1:])), money(sum(pennies)), money(pennies[0])
    assert run(conditions, "weeks").endswith(f"  Allowance due: {due} ({full} less {lost} lost)\n")


def check_stays_that_begin_in_gaps():
    write_diary([entry(day, nights="hospital") for day in WEDNESDAYS])

    # Each stay also passes the limit, so it brings two warnings.
    listed = run(NO_NIGHTS_ALLOWED, "changes")
    assert listed.count("(entries are missing: ") == 2 * WEEKS
    assert listed.count("as early as 2026-12-13)") == WEEKS + 1
    assert listed.endswith("Entries are missing for S from 2026-11-29, and may hide a change.\n")


def check_stays_that_end_in_gaps():
    stays = [entry(day, nights="hospital") for day in WEDNESDAYS]
    write_diary(stays + [entry(day, nights="home") for day in SATURDAYS])
    assert run(NO_NIGHTS_ALLOWED, "status").count("may have ended as late as") == WEEKS


check_each_view()
check_unreported_stays_outlast_a_correction()
check_largest_extra_pay_and_its_correction()
check_rates_and_largest_deductions()
check_allowance_that_rises_weekly_to_the_largest()
check_stays_that_begin_in_gaps()
check_stays_that_end_in_gaps()
