# Caregiver Allowance Diary

`carediary` keeps your diary of care hours, earnings and nights away against the conditions of your allowances. It tells you which weeks qualify, how much leeway remains and what you haven't yet reported. It only knows the conditions that you give it.

## Getting started

Build it, and make a folder for the diary:

    stet build -o tmp/carediary
    export PATH="$PWD/tmp:$PATH"
    mkdir data && cp example/schemes.txt data && cd data

Put your schemes' conditions in schemes.txt. Then add entries whenever you can, in any order:

    carediary add 2026-11-29..2026-12-05 --hours 6 --earned 150 --nights home
    carediary add 2026-12-06..2026-12-12 --hours 1 --earned 150 --nights hospital
    carediary add 2026-12-13..2026-12-15 --hours 7 --nights home
    carediary status --today 2026-12-16

The last command prints this. Leave out `--today` to use the real date.

    Carer's Allowance
      Weeks: 2 qualifying (with 1 break week), 0 not qualifying, 1 unknown
      Care this week: 21h recorded, 14h short of the 35h needed
      Earnings this week: 0.00 recorded, 196.00 under the limit, with days still to enter
      Break weeks left from 2026-12-13: 3 of 4
      A used break week comes back on 2027-06-06

    Attendance Allowance
      Weeks: 2 qualifying, 0 not qualifying, 1 unknown
      Nights away left from 2026-12-16: 21 of 28
      If the next night away is on or after 2027-01-11, the count starts afresh

    To report
      No.  Deadline                  Scheme                Change
        2  2026-12-20  4 days left   Attendance Allowance  a stay in hospital began on 2026-12-06
        1  2027-01-03  18 days left  Carer's Allowance     too few care hours from the week of 2026-12-06
        3  2027-01-10  25 days left  Attendance Allowance  a stay in hospital ended on 2026-12-13
      Entries are missing for Carer's Allowance from 2026-12-13, and may hide a change.

## Commands

| Command | What it does |
|-|-|
| `add DATES --hours 5.5` | Records the hours of care on **each** of the days. |
| `add DATES --earned 600` | Records the **total** earned over the days, spread evenly across them. Enter 0 for days with no pay. |
| `add DATES --extra 50` | Adds a bonus or a second job's pay on top. |
| `add DATES --tax 20` | Records tax for the days. `--pension` and `--care-costs` record the other two deductions. Each adds up, as extra pay does, but an exact repeat is refused. |
| `add DATES --earned 845 --per month` | Makes every amount of money in the command a **rate**, per `week` or `month`, over any run of days. |
| `add DATES --nights hospital` | Records where he spent the night **after** each day: `home`, `hospital`, `care-home`, `holiday` or `elsewhere`. |
| `entries`, `remove N` | List the entries, and take one out. Removing it again is refused. |
| `status` | Shows the leeway, and what to report. |
| `weeks [--from DATE]` | Shows which weeks qualify, what an unknown week is missing, and what the allowance comes to. |
| `absences` | Shows which stays count as one. |
| `changes [--all]` | Lists what's unreported, or every change. |
| `reported N [--on DATE]` | Records that you've reported change N. If that's already recorded, only `--on` alters its date. |
| `dismiss N` | Closes a change that came from a mistake. It's refused while the diary still shows the change. |
| `reopen N` | Puts a change back on the list. |

One `add` can take several of its options. To correct days that already have an entry, add `--replace`. It corrects each kind that the command gives, and no other, on just the days that it names. Removing the correction brings back what it replaced.

With `--replace`, the amount of `--extra` takes the place of all extra pay entered earlier for those days, and 0 clears it. Other days keep their shares, and a later `--extra` without `--replace` adds on top. The same goes for each kind of deduction.

The files are schemes.txt and diary.json in the current folder, unless `--schemes` or `--diary` names another. The exit code is 1 if a command was refused, and 2 for a bad command line or file. A diary that can't be read is left untouched. Only `add` starts a diary, through a link too. Any other command either answers from the real diary, or says that there's none and exits with 2, even if it's moved meanwhile. A command saves before it prints, so it has taken effect even if its output is lost.

## Rates and deductions

Say that December's payslip shows pay of 910.00, tax of 26.00 and a pension payment of 104.00. Enter the pay before deductions:

    carediary add 2026-12-01..2026-12-31 --earned 910 --tax 26 --pension 104 --per month

That prints:

    Added entry 1, 2026-12-01..2026-12-31: earned 910.00 a month (210.00 a week)
    Added entry 2, 2026-12-01..2026-12-31: tax of 26.00 a month (6.00 a week)
    Added entry 3, 2026-12-01..2026-12-31: pension of 104.00 a month (24.00 a week)

A monthly rate's weekly figure is the amount times 12, divided by 52, to the nearest penny. Each day gets a seventh of the weekly figure, rounded down, and the pennies left over go one each to Monday, Tuesday and so on. So you can enter a whole year, or this month's days so far. If you've entered those days as totals already, add `--replace`, and then `dismiss` the starred changes that never happened.

Without `--replace`, a deduction above 0 is refused if an entry that you haven't removed has the same kind, dates, amount and `--per` (or none), even if you've since corrected it. If you really paid it twice, enter the total with `--replace`. **Only an exact repeat is caught.** The same payment still counts twice if you enter it again with other dates, another amount or another `--per`. So does repeated extra pay, and so do repeats that an earlier version saved, which you can find with `entries` and `remove`.

What's compared with a scheme's limit is a week's counted earnings. They're worked out from its totals, with each percentage rounded down to the penny:

1. Start with its pay, including extra pay.
2. Take off the scheme's percentage of its tax and of its pension, stopping at 0.
3. Take off the scheme's percentage of its care costs, stopping at 0. With `max care costs`, take off at most that percentage of what step 2 left.

For a scheme with any `deduct` line, `weeks` and `status` show both figures. With `deduct tax = 100%` and `deduct pension = 50%`, each whole week of that payslip has 210.00 earned and 192.00 counted.

## What an allowance comes to

Add what a scheme pays for a week to its conditions:

    pays = 83.30
    pays from 2027-04-11 = 86.45

`weeks` then has a total under that scheme's table. With the entries from "Getting started", `carediary weeks --today 2026-12-12` begins:

    Carer's Allowance
      Week of     Care  Earned  Verdict
      2026-11-29   42h  150.00  qualifies
      2026-12-06    7h  150.00  qualifies as a break week
      Allowance due: 166.60 (166.60 less 0.00 lost)

The first figure in the bracket is for all the weeks in the table, so `--from` narrows it. What's lost is for those that don't qualify. Each week is worth the amount in force on its first day, and a break week is paid in full.

An unknown week, such as one that hasn't ended, is never assumed to qualify. It's neither due nor lost until you fill in the missing entries, so on 2026-12-16 the line is:

    Allowance due: 166.60 (249.90 less 0.00 lost and 83.30 unknown)

## When entries are missing

A change isn't listed while missing entries leave it in doubt. So `changes` and `status` end with a line for each scheme that has a gap:

    Entries are missing for Carer from 2026-12-05, and may hide a change.

That's the first day, from the scheme's first week through yesterday, that lacks an entry which the scheme needs. A scheme whose `report` lines all say `never` gets no line.

A change is dated from the first entries that show it. If it may have happened in a gap before them, and so be due before its listed deadline, every list warns you while it's open:

    a stay in hospital began on 2026-12-20 (entries are missing: may be due as early as 2026-12-15)

That date is the change's earliest day plus the scheme's time to report it. It moves or goes as you fill in the entries. The earliest day is never before the scheme's first week, and is:

- For a stay's start, the first of the unrecorded nights just before it.
- For passing the limit on nights, the night on which its absence would pass the limit if every unrecorded night from the first week on were away.
- For a change in hours, earnings or break weeks, the first day of the weeks just before it in which that same question is undecided. A week with gaps may still be decided, as when it has enough hours already.

A stay's end is already dated as early as it can be, so its deadline is safe. But if the night of that date is unrecorded, the date is a guess. While the change is open, every list says so, with the date of the next recorded night:

    a stay in hospital ended on 2026-12-21 (entries are missing: may have ended as late as 2027-01-05)

A change that's starred because the diary no longer shows it gets neither warning.

## The conditions

Each scheme starts with its `[Name]`, and `#` starts a comment. It needs `first week`, `report changes` and at least one condition.

| Line | Meaning |
|-|-|
| `first week = 2026-11-29` | The day on which its first week begins. Go back far enough to cover any break weeks and stays that still count. |
| `min hours = 35` | The least care in a week. |
| `break weeks = 4 in 26` | Up to 4 weeks in any 26 still qualify with fewer hours. |
| `max earnings = 196.00` | The most that you may earn in a week. |
| `max earnings from 2027-04-11 = 204.00` | A new limit, for the weeks that begin on or after that date. |
| `deduct tax = 100%` | How much of your tax comes off your earnings, as a whole percentage from 0 to 100. This needs `max earnings`, as do `deduct pension` and `deduct care costs`. A kind with no line isn't deducted. |
| `max care costs = 50%` | Care costs take off at most this much of what tax and pension leave. This needs `deduct care costs`. |
| `places = hospital, care-home` | Where a night counts as away. Without this, it's anywhere but home. |
| `max nights away = 28` | A week doesn't qualify if it has the 29th or a later night of an absence. This needs `link within`. |
| `link within = 28 days` | Stays with at most 28 nights between them are one absence. The nights between don't count. |
| `pays = 83.30` | What the scheme pays for a week. This doesn't count as its one condition. |
| `pays from 2027-04-11 = 86.45` | A new amount, for the weeks that begin on or after that date, until a newer one takes over. This needs `pays`, and isn't a condition either. |
| `report changes = 28 days` | How long you have to report a change, or `never`. |
| `report stay start = 14 days` | The same for one kind of change. The others are `stay end`, `nights used up`, `low hours`, `enough hours`, `breaks used up`, `high earnings` and `lower earnings`. |

## Things to watch for

- Unrecorded nights before a scheme's first week count as at home, so enter any recent stay from before then.
- Even one forgotten night can leave a later week unknown whose verdict is the same however you fill it in, since a night bears on both the limit and the break weeks. So can gaps in several weeks. Either can also make the range of break weeks too wide, hold back "no break week left" or make its warning too early. This errs toward unknown, and filling in the entries settles it.
- A week doesn't wait for extra pay, so a bonus that you enter later can lose a week that qualified.
- Nor does it wait for deductions, so one that you enter late can win a week back. If that week is short of hours, it may then take a later week's break week, and the later week no longer qualifies.
- Don't go back to an older version of `carediary` once you've used `--per`. It would take each rate for a total, and save it as one.
- A star means that the diary no longer shows a change, and lets you `dismiss` it if it's open. After you delete or rename a scheme, or move its first week, a starred change may be real and still need reporting.
- A shorter time to report brings listed deadlines forward, and a deadline is never put off again, even if that time was mistyped. Any command may save this, so even one run with trial conditions can bring a deadline forward for good. Try them on a copy of the diary, which you name with `--diary`.
- Renaming a scheme lists its changes again, even those that you've reported. Changing only the capitals in its name renames it too.
- `absences` lists only recorded nights, and doesn't mention gaps. So it can show nights to spare when `status`, which allows for gaps, says that none is left for certain.
- `entries` doesn't mark a correction of hours, pay or nights, as it does one of extra pay or a deduction. Such a correction can look like a slip, but removing it brings back what it replaced.

## What you can rely on

Proved, about entries:

- Each of `add`'s amounts or places becomes one entry, for the days that it names.
- An entry leaves each of its days with just what was entered: the hours, the place, or that day's share of the money. Without `--replace`, extra pay or a deduction adds on top of its own kind instead.
- No entry alters another day, or another kind.
- An entry is refused if it names a day after today. Without `--replace`, it's also refused if a day already has other hours, another place, or earnings (unless the old and the new are both 0), or if it exactly repeats a deduction above 0. It's refused for no other reason.
- Without `--replace`, a deduction that the diary already has alters no day.
- A total is spread with no penny lost or added, and any run of its days is less than a penny from its exact share.
- Any seven days in a row at one rate come to exactly its weekly figure, however they're split among entries. A monthly rate's weekly figure is right to the nearest penny.
- Removing an entry leaves every day as if it had never been added. It's only refused if there's no such entry, or it has been removed already.
- Only `add` and `remove` alter the entries.

Proved, about weeks and money:

- A week's counted earnings follow the three steps above, and they're what is compared with the limit everywhere. With no `deduct` line, they're just its pay.
- Adding a deduction never raises a week's counted earnings or takes them below 0. It leaves them as they were for a scheme that doesn't deduct its kind. Correcting or removing one can raise them.
- Every week is judged, from a scheme's first to today's. It's unknown if any of its days lacks an entry that the scheme needs. It's never unknown once it and all earlier weeks are filled in.
- A filled-in week qualifies if it meets every condition, or is only short of hours and has a break week left. It's lost if it's over a limit, or is short with no break week left. Where earlier gaps leave that in doubt, it's unknown.
- A week never qualifies with a night past the limit, with counted earnings over the limit that's in force on its first day, or with too few recorded hours unless it's a break week.
- No run of weeks has more break weeks than the scheme allows.
- A verdict other than unknown stands, whatever the missing entries turn out to say. A correction, a removal, extra pay, a deduction, or a night away from before the scheme's first week can still change it.
- `weeks` picks each week once. With `--from`, it starts at the week which has that date in it, and takes that week whole.
- The allowance counts each week once, at the amount in force on its first day. What's due is for just the weeks that qualify, including break weeks. The rest is lost or unknown, as each week's verdict says.
- What a scheme pays changes no verdict, no change to report or its dates, and neither the break weeks nor the nights that are left.

Proved, about leeway:

- Each night away is counted exactly once in a scheme's absences, and stays are linked exactly when they're close enough.
- With entries missing, the break weeks and nights left are each worked out as a range, and the true number is always in it. With none missing, each is one number.
- A break week is said to come back when the oldest one that was surely used stops counting: 26 weeks after it began, for `4 in 26`.
- The count of nights is said to start afresh once the last night that may have been away is too far back to link.

Proved, about changes to report:

- After any command that succeeds, every reportable change that the entries show is open or reported, with a deadline no later than the scheme gives it. **A change isn't listed if it's dated before the scheme's first week, or while missing entries leave it in doubt.**
- A change is only added to the list if the entries show it. A stay or a run of weeks that carries on after a gap is listed as a new one.
- Each change that the entries show has the earliest date that "When entries are missing" gives it. However those entries turn out, it's never due before that date, unless it proves to continue an earlier change. With no entry missing before it, that date is just its deadline.
- Each end of a stay that the entries show has the next recorded night as its latest date. However the missing entries turn out, the stay ended between its listed date and that one.
- The day from which a scheme's gaps may hide a change is the first that lacks an entry which it needs, from its first week through yesterday. There's only no such day if there's no such gap, or the scheme asks to be told of nothing.
- No command removes a change or puts off its deadline. It stays open until `reported` or `dismiss` names it, and only `reported` marks it as reported. A report keeps its date until `reopen` or `reported --on` names it.

All of these proofs start from the command, the conditions and the diary as they were read, and end before anything is printed or saved. They cover the commands that finish, and don't rule out a crash. They judge the code by a separate statement of the rules, most of it in src/rules.stet. It's also proved that all saving is done by one piece of code, but that code is only tested.

Only tested:

- That those rules are the ones that were meant. Verdicts, leeway, changes and warnings are compared with a second, simpler version of the rules. That's done with and without missing entries for verdicts and leeway, in a full diary for changes, and in one with gaps for warnings.
- How much a gap leaves in doubt. A short or overpaid week is listed once no missing entry in it could undo that. If all that's missing is one day's hours or pay, just its own week and those that depend on it are unknown. That doesn't hold for a forgotten night or for several gaps, as "Things to watch for" says.
- Reading the command line, today's date, the conditions and the saved diary, including one from an earlier version, and handing them to the proved code. That includes which kinds of change a scheme asks to be told of.
- All that's printed, including that each warning is beside its own change, that `changes` and `status` name each scheme with a gap, and that the allowance under a table is for that table's weeks. The printed weeks, allowances, leeway, changes and warnings are compared with the simpler version too.
- That what a scheme pays, or a deduction that it doesn't make, changes nothing else that's printed about it, such as this week's leeway in hours and earnings.
- That the day which gets a rate's first odd penny is the calendar's Monday, and the order of one command's entries.
- That a refused command saves nothing, that a damaged diary is refused and left as it is, and that the diary survives a crash, a power cut or two commands at once.
- That a missing diary is never taken for an empty one, and that only `add` creates one. A move in the last instant of a save goes unnoticed, so the real diary is then saved under its old name too.

Numbers and dates are checked as they're read. Arithmetic that isn't proved safe is checked at run time.
