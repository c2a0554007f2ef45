# Caregiver Allowance Diary

`carediary` is for someone who cares for a relative, and receives allowances that depend on their hours of care, their earnings and the relative's nights away from home. You copy the conditions of each allowance, or *scheme*, into a file, and add diary entries whenever you can. It tells you which weeks qualify, how much leeway remains, and which changes you still have to report and by when. It only knows the conditions that you give it, and it sends no report for you.

## Getting started

From the top of this project, build the program and make a folder for the diary:

    stet build -o tmp/carediary
    export PATH="$PWD/tmp:$PATH"
    mkdir data && cp example/schemes.txt data && cd data

The example's schemes.txt has two schemes. One needs 35 hours of care a week and limits your earnings, and the other limits nights in hospital or a care home. These commands enter a week at home, a week in hospital and three more days at home, and then ask where you stand:

    carediary add 2026-11-29..2026-12-05 --hours 6 --earned 150 --nights home
    carediary add 2026-12-06..2026-12-12 --hours 1 --earned 150 --nights hospital
    carediary add 2026-12-13..2026-12-15 --hours 7 --nights home
    carediary status --today 2026-12-16

The last command prints this:

    Carer's Allowance
      Weeks: 2 qualifying (with 1 break week), 0 not qualifying, 1 unknown
      Care this week: 21h recorded, 14h short of the 35h needed
      Earnings this week: 0.00 recorded, 196.00 under the limit, with days still to enter
      Break weeks left from 2026-12-13: 3 of 4
      A used break week comes back on 2027-06-06

    Attendance Allowance
      Weeks: 2 qualifying, 0 not qualifying, 1 unknown
      Nights away left from 2026-12-16: 21 of 28
      If the next night away is on or after 2027-01-11, the count starts afresh

    To report
      No.  Deadline                  Scheme                Change
        2  2026-12-20  4 days left   Attendance Allowance  a stay in hospital began on 2026-12-06
        1  2027-01-03  18 days left  Carer's Allowance     too few care hours from the week of 2026-12-06
        3  2027-01-10  25 days left  Attendance Allowance  a stay in hospital ended on 2026-12-13
      Entries are missing for Carer's Allowance from 2026-12-13, and may hide a change.

Once you've told the office of change 2, `carediary reported 2` takes it off the list.

For your own diary, start in a new folder, and write your own schemes.txt as "The conditions" describes. Add entries in any order, and leave out `--today` to use the real date.

## Commands

DATES is one date, or a range such as `2026-11-29..2026-12-05`. No entry or report can be dated after today, so enter pay for a period that hasn't ended for just its days so far.

| Command | What it does |
|-|-|
| `add DATES --hours 5.5` | Records the hours of care on **each** of the days. |
| `add DATES --earned 600` | Records the **total** earned over the days, spread evenly across them. Enter 0 for days with no pay. |
| `add DATES --extra 50` | Adds a bonus or a second job's pay on top. |
| `add DATES --tax 20` | Records tax for the days. `--pension` and `--care-costs` record the other two deductions. Each adds up, as extra pay does, but an exact repeat is refused. |
| `add DATES --earned 845 --per month` | Makes every amount of money in the command a **rate**, per `week` or `month`, over any run of days. |
| `add DATES --nights hospital` | Records where your relative spent the night **after** each day: `home`, `hospital`, `care-home`, `holiday` or `elsewhere`. |
| `entries`, `remove N` | List the entries, and take one out. Removing it again is refused. |
| `status` | Shows the leeway, and what to report. |
| `weeks [--from DATE]` | Shows which weeks qualify, what an unknown week is missing, and what the allowance comes to. With `--from`, it starts with the whole week that has that date in it. |
| `absences` | Shows which stays count as one. |
| `changes [--all]` | Lists what's unreported, or every change. |
| `reported N [--on DATE]` | Records that you've reported change N. If that's already recorded, only `--on` alters its date. |
| `dismiss N` | Closes a change that came from a mistake. It's refused while the diary still shows the change. |
| `reopen N` | Puts a change back on the list. |

One `add` can take several of its options. To correct days that already have an entry, add `--replace`. It corrects each kind that the command gives, and no other, on just the days that it names. Removing the correction brings back what it replaced.

With `--replace`, the amount of `--extra` takes the place of all extra pay entered earlier for those days, and 0 clears it. Other days keep their shares, and a later `--extra` without `--replace` adds on top. The same goes for each kind of deduction.

The files are schemes.txt and diary.json in the current folder, unless `--schemes` or `--diary` names another. The exit code is 1 if a command was refused, in which case it saves nothing, and 2 for a bad command line or file. A diary that can't be read is left untouched. Only `add` starts a diary, through a link too. Any other command either answers from the real diary, or says that there's none and exits with 2, even if it's moved meanwhile. A command saves before it prints, so it has taken effect even if its output is lost.

## How a week is judged

A week needs an entry for every day, but only of the kinds that its scheme has a condition on. Neither `--extra` nor a deduction stands in for `--earned`. While an entry is missing, the week is **unknown**.

A filled-in week **qualifies** if it meets every condition. If it's only short of hours and the scheme has a break week left, it qualifies as a **break week**. It **doesn't qualify** if it's over a limit, or is short with no break week left. It's still unknown if earlier gaps may have used its break week, or linked its nights past the limit.

`status` shows how many break weeks and nights away are left, as a range if missing entries leave that in doubt. A break week comes back when the oldest one that was surely used stops counting, which for `4 in 26` is 26 weeks after it began. The count of nights starts afresh once the last night that may have been away is too far back to link to a new stay.

## Rates and deductions

Say that December's payslip shows pay of 910.00, tax of 26.00 and a pension payment of 104.00. Enter the pay before deductions. This example uses a diary of its own, since the one above already has pay for some of those days:

    carediary --diary payslip.json add 2026-12-01..2026-12-31 --earned 910 --tax 26 --pension 104 --per month

That prints:

    Added entry 1, 2026-12-01..2026-12-31: earned 910.00 a month (210.00 a week)
    Added entry 2, 2026-12-01..2026-12-31: tax of 26.00 a month (6.00 a week)
    Added entry 3, 2026-12-01..2026-12-31: pension of 104.00 a month (24.00 a week)

A monthly rate's weekly figure is the amount times 12, divided by 52, to the nearest penny. Each day gets a seventh of the weekly figure, rounded down, and the pennies left over go one each to Monday, Tuesday and so on. So you can enter a whole year, or this month's days so far. If you've entered those days as totals already, add `--replace`, and then `dismiss` the starred changes that never happened.

Without `--replace`, a deduction above 0 is refused if an entry that you haven't removed has the same kind, dates, amount and `--per` (or none), even if you've since corrected it. If you really paid it twice, enter the total with `--replace`. **Only an exact repeat is caught.** The same payment still counts twice if you enter it again with other dates, another amount or another `--per`. So does repeated extra pay, and so do repeats that an earlier version saved, which you can find with `entries` and `remove`.

What's compared with a scheme's limit is a week's counted earnings. They're worked out from its totals, with each percentage rounded down to the penny:

1. Start with its pay, including extra pay.
2. Take off the scheme's percentage of its tax and of its pension, stopping at 0.
3. Take off the scheme's percentage of its care costs, stopping at 0. With `max care costs`, take off at most that percentage of what step 2 left.

For a scheme with any `deduct` line, `weeks` and `status` show both figures. With `deduct tax = 100%` and `deduct pension = 50%`, each whole week of that payslip has 210.00 earned and 192.00 counted.

## What an allowance comes to

Add what a scheme pays for a week to its conditions:

    pays = 83.30
    pays from 2027-04-11 = 86.45

`weeks` then has a total under that scheme's table. With the entries from "Getting started", `carediary weeks --today 2026-12-12` begins:

    Carer's Allowance
      Week of     Care  Earned  Verdict
      2026-11-29   42h  150.00  qualifies
      2026-12-06    7h  150.00  qualifies as a break week
      Allowance due: 166.60 (166.60 less 0.00 lost)

The first figure in the bracket is for all the weeks in the table, so `--from` narrows it. What's lost is for those that don't qualify. Each week is worth the amount in force on its first day, and a break week is paid in full.

An unknown week, such as one that hasn't ended, is never assumed to qualify. It's neither due nor lost until you fill in the missing entries, so on 2026-12-16 the line is:

    Allowance due: 166.60 (249.90 less 0.00 lost and 83.30 unknown)

## When entries are missing

A change isn't listed while missing entries leave it in doubt. So `changes` and `status` end with a line for each scheme that has a gap:

    Entries are missing for Carer from 2026-12-05, and may hide a change.

That's the first day, from the scheme's first week through yesterday, that lacks an entry which the scheme needs. A scheme whose `report` lines all say `never` gets no line.

A change is dated from the first entries that show it. If it may have happened in a gap before them, and so be due before its listed deadline, every list warns you while it's open:

    a stay in hospital began on 2026-12-20 (entries are missing: may be due as early as 2026-12-15)

That date is the change's earliest day plus the scheme's time to report it. It moves or goes as you fill in the entries. The earliest day is never before the scheme's first week, and is:

- For a stay's start, the first of the unrecorded nights just before it.
- For passing the limit on nights, the night on which its absence would pass the limit if every unrecorded night from the first week on were away.
- For a change in hours, earnings or break weeks, the first day of the weeks just before it in which that same question is undecided. A week with gaps may still be decided, as when it has enough hours already.

A stay's end is already dated as early as it can be, so its deadline is safe. But if the night of that date is unrecorded, the date is a guess. While the change is open, every list says so, with the date of the next recorded night:

    a stay in hospital ended on 2026-12-21 (entries are missing: may have ended as late as 2027-01-05)

A change that's starred because the diary no longer shows it gets neither warning.

## The conditions

Each scheme starts with its `[Name]`, and `#` starts a comment. It needs `first week`, `report changes` and at least one condition.

| Line | Meaning |
|-|-|
| `first week = 2026-11-29` | The day on which its first week begins. Go back far enough to cover any break weeks and stays that still count. |
| `min hours = 35` | The least care in a week. |
| `break weeks = 4 in 26` | Up to 4 weeks in any 26 still qualify with fewer hours. |
| `max earnings = 196.00` | The most that you may earn in a week. |
| `max earnings from 2027-04-11 = 204.00` | A new limit, for the weeks that begin on or after that date. |
| `deduct tax = 100%` | How much of your tax comes off your earnings, as a whole percentage from 0 to 100. This needs `max earnings`, as do `deduct pension` and `deduct care costs`. A kind with no line isn't deducted. |
| `max care costs = 50%` | Care costs take off at most this much of what tax and pension leave. This needs `deduct care costs`. |
| `places = hospital, care-home` | Where a night counts as away. Without this, it's anywhere but home. |
| `max nights away = 28` | A week doesn't qualify if it has the 29th or a later night of an absence. This needs `link within`. |
| `link within = 28 days` | Stays with at most 28 nights between them are one absence. The nights between don't count. |
| `pays = 83.30` | What the scheme pays for a week. This doesn't count as its one condition. |
| `pays from 2027-04-11 = 86.45` | A new amount, for the weeks that begin on or after that date, until a newer one takes over. This needs `pays`, and isn't a condition either. |
| `report changes = 28 days` | How long you have to report a change, or `never`. |
| `report stay start = 14 days` | The same for one kind of change. The others are `stay end`, `nights used up`, `low hours`, `enough hours`, `breaks used up`, `high earnings` and `lower earnings`. |

## Things to watch for

- A change that's dated before a scheme's first week isn't listed, even if there's still time to report it.
- Unrecorded nights before a scheme's first week count as at home, so enter any recent stay from before then.
- Even one forgotten night can leave a later week unknown whose verdict is the same however you fill it in, since a night bears on both the limit and the break weeks. So can gaps in several weeks. Either can also make the range of break weeks too wide, hold back "no break week left" or make its warning too early. This errs toward unknown, and filling in the entries settles it.
- A week doesn't wait for extra pay, so a bonus that you enter later can lose a week that qualified.
- Nor does it wait for deductions, so one that you enter late can win a week back. If that week is short of hours, it may then take a later week's break week, and the later week no longer qualifies.
- Don't go back to an older version of `carediary` once you've used `--per`. It would take each rate for a total, and save it as one.
- A star means that the diary no longer shows a change, and lets you `dismiss` it if it's open. After you delete or rename a scheme, or move its first week, a starred change may be real and still need reporting.
- A shorter time to report brings listed deadlines forward, and a deadline is never put off again, even if that time was mistyped. Any command may save this, so even one run with trial conditions can bring a deadline forward for good. Try them on a copy of the diary, which you name with `--diary`.
- Renaming a scheme lists its changes again, even those that you've reported. Changing only the capitals in its name renames it too.
- `absences` lists only recorded nights, and doesn't mention gaps. So it can show nights to spare when `status`, which allows for gaps, says that none is left for certain.
- `entries` doesn't mark a correction of hours, pay or nights, as it does one of extra pay or a deduction. Such a correction can look like a slip, but removing it brings back what it replaced.

## What you can rely on

Some promises are proved, which means that they've been checked for every possible diary. The rest are only tested, on examples and on random diaries.

### What's proved

- **No week is assumed to qualify.** A week that lacks an entry is unknown, and any other verdict stands whatever the missing entries turn out to say. A correction, a removal, extra pay, a deduction, a night away from before the scheme's first week, or an edit to the conditions can still change it.
- **Every week gets the verdict that its conditions give it,** as "How a week is judged" says. You're never given more break weeks than the scheme allows, and only the weeks that qualify count toward the allowance that's due, once each.
- **Each night away counts once within a scheme,** and stays are linked exactly when they're close enough.
- **The break weeks and nights that you have left are counted correctly.** The true number is always in the range that's worked out, and with no entry missing, that range is one number.
- **A change stays on the list until you close it.** After any command that succeeds, every reportable change that the entries show is open or reported, with a deadline no later than its scheme gives it. No command removes a change or puts off its deadline. This doesn't cover a change from before the scheme's first week, or one that missing entries leave in doubt.

The working behind those promises is proved too. An entry or a correction alters only its own days and its own kind, and removing it restores them. A total is spread over its days with no penny lost, and any seven days in a row at one rate come to exactly its weekly figure. Counted earnings follow the three steps above, and adding a deduction never raises them. Without `--replace`, an exact repeat of a deduction is never counted again. What a scheme pays changes no verdict and no change to report.

The dates under "When entries are missing" are proved to be as that section says. However you fill in the gaps, a stay ended between its two dates, and a change is never due before its earliest date, unless it proves to continue an earlier change.

These proofs start from the command, the conditions and the diary as they were read, and end before anything is printed or saved. They cover the commands that finish, and don't rule out a crash. They judge the code by a separate statement of the rules, most of it in src/rules.stet, and `stet prove --list-claims` lists all that they say.

### What's only tested

- **Keeping your diary safe is only tested.** The tests check that it survives a crash, a power cut or two commands at once, that a refused command saves nothing, and that a damaged diary is left as it is. They also check that a missing diary is never taken for an empty one, and that only `add` creates one. The exception is a diary that's moved in the last instant of a save, which is then saved under its old name too.
- **Reading is only tested.** That covers the command line, today's date, the conditions and the saved diary, including one from an earlier version, and handing them to the proved code. It includes which kinds of change a scheme asks to be told of.
- **All that's printed is only tested,** such as that each warning is beside its own change, that each scheme with a gap is named, and that an allowance is for the weeks in its table.
- **It's only tested that the proved rules are the ones that were meant.** Verdicts, leeway, allowances, changes and warnings are compared with a second, simpler version of the rules. Tests also check that a rate's first odd penny goes to the calendar's Monday.
- **How much a gap leaves in doubt is only tested.** If all that's missing is one day's hours or pay, just its own week and those that depend on it are unknown. That doesn't hold for a forgotten night or for several gaps, as "Things to watch for" says.

To check all of this yourself, run `stet prove --thorough` and then `stet test --thorough --scripts`.
