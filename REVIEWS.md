# Reviews

## 2027-01-08, of d6d713d
One bug, in opening the diary. I found none in the verdicts, the money or the deadlines.

### What I tried
All of it was on the built program.
- 600 random schemes and full diaries, with corrections, removals, rates, deductions and changing amounts, against a model written for this review. Verdicts, allowances, changes and nights left all agreed. Diaries with gaps were tried case by case.
- Odd amounts, dates, time zones and lines of conditions, the years 0 and 8999, and an entry that covers 2,000 years (under 2 s a command).
- A diary cut short at every byte, doubled, with a field repeated or misspelled, or reached through a link, and diaries from two earlier versions.
- 90 commands at once by two names for one diary, 300 runs of `add` with a kill at a random moment, and a save with no room.

### Bug: a missing diary behind a link is taken for an empty one, and created
Say that the diary is kept in a synced folder, with a link to it, and is then moved or goes missing. With example/schemes.txt, on 2027-01-08:

    mkdir sync
    carediary --diary sync/diary.json add 2027-01-04..2027-01-07 --nights hospital
    ln -s sync/diary.json diary.json
    mv sync/diary.json moved.json
    carediary changes

**Right answer:** "there's no diary in diary.json. Use `add` to start one", with exit code 2 and nothing written. That's what it does for a missing diary that isn't behind a link, and NOTES.md says that only `add` creates a diary.

**What it did:** it printed "Nothing in the diary needs reporting." and exited with 0, though she has a stay to report by 2027-01-18. It also wrote an empty diary to sync/diary.json, so from then on the real path gives the same answer. `status`, `weeks`, `absences` and `entries` create one too. The moved diary is unharmed.

### For the owner to decide
These follow README.md or NOTES.md, so they aren't bugs, but each could hurt a user. I saw each one. Those that name no conditions use example/schemes.txt.

1. **A change that gaps leave in doubt gets no warning.** Enter 2 hours a day for 2026-11-29..2026-12-04, and forget the 5th. The week is short unless she gave 23 hours that day, and would be due on 2026-12-27. On 2027-01-08, `changes` says "Nothing in the diary needs reporting." Unrecorded nights after a 28th night in hospital bring no warning that the limit may have been passed, either. Should the list say that gaps may hide a change?
2. **A deduction that's entered twice counts twice, with no warning.** With `max earnings = 196` and `deduct pension = 50%`, a week with `--earned 210` and `--pension 20` is lost. Repeat the `--pension 20`, and it qualifies, its allowance is due, and the list suggests `dismiss` for a real change. Repeated pay is refused. Should an exact repeat of a deduction be, too?
3. **A change from before the first week isn't listed, even while there's time to report it.** On 2026-12-02, enter hospital for 2026-11-28..2026-12-02. Its start would be due on 2026-12-12, but nothing is listed, since the first week begins on 2026-11-30.
4. **A real change can be dismissed after the conditions are edited.** Enter hospital for 2027-01-04..2027-01-07, and move the first week to 2027-01-05. The stay is starred, the list suggests `dismiss`, and that closes it.
5. **A late deduction can lose a later week that qualified.** With `break weeks = 1 in 26`, a limit of 196 and all tax deducted, enter two weeks with no hours, the first with pay of 200. The second is the break week. Add `--tax 10` to the first, and the second no longer qualifies.
6. **Several gaps can hold back "no break week left".** With `break weeks = 3 in 6` and a first week of 2026-09-06, enter the weeks `?S?FSSFSSFSF?SSS` (S short, F full, ? no entries). The week of 2026-12-20 has no break week however the gaps turn out, but it's unknown and that change isn't listed. It took a search to find such a case.
7. **A diary that has lost a `per` opens, and gives wrong verdicts.** Enter `--earned 250 --per week` for two weeks, against a limit of 196, and delete `per` from the file. Both weeks qualify at 125.00.

## 2027-01-08, second review, of b21f45a
Two small bugs. The first gives the same wrong answer as the bug above, but needs no link. I found no week that wrongly qualifies or is wrongly lost, and no lost entry. The code hasn't changed since the review above.

### What I tried
All of it was on the built program, in places where the first review didn't look.
- 20,000 random diaries with one to three forgotten days, against every way of filling them in (0 or 24 hours, no pay or too much, home or away). Every verdict other than unknown held, as did what's due and the ranges of break weeks and nights. That found bug 2.
- 300 runs of 60 random commands, with edits to the conditions in between. No change left the list or had its deadline put off, and no refused command saved anything.
- A diary that's moved or replaced during a command, a command that's suspended while another waits, a hard link, file modes, and pipes or devices for either file. That found bug 1.
- Each field of a diary set to null or a wrong type, scheme names with odd characters, conditions that aren't UTF-8, and repeated or misplaced options.
- Five schemes, with five entries a day and a stay every week. A command takes 0.2 s for ten years, and about 2 s for forty. With a stay every other night, that's under 2 s and 30 s.

### Bug 1: a diary that's moved during a command is taken for an empty one, and created
Say that she, or a program that syncs her folder, moves the diary while a command runs. With example/schemes.txt, on 2027-01-08:

    carediary add 2027-01-04..2027-01-07 --nights hospital
    carediary add 0026-01-01..2026-01-01 --hours 1
    carediary changes & sleep 0.05; mv diary.json moved.json; wait

The second entry only makes the command slow enough to hit by hand. A command takes about 6 ms on a year of daily entries, so this will be rare, but 37 of 50 moves at a random moment in that time did the same.

**Right answer:** either the stay that's due on 2027-01-18, or "there's no diary in diary.json" with exit code 2. NOTES.md says that only `add` creates a diary.

**What it did:** it printed "Nothing in the diary needs reporting.", exited with 0 and wrote an empty diary.json, so later commands give the same answer. `status`, `weeks`, `absences` and `entries` create one too. The moved diary is unharmed. Try this as well as the link when that bug is fixed.

### Bug 2: one forgotten day leaves unknown a week that doesn't depend on it
With these conditions:

    [S]
    first week = 2026-09-06
    min hours = 35
    break weeks = 1 in 26
    places = hospital
    max nights away = 28
    link within = 28 days
    report changes = never
    pays = 83.30

enter every day but 2026-10-24:

    carediary add 2026-09-06..2026-10-03 --hours 6 --nights hospital
    carediary add 2026-10-04..2026-10-17 --hours 6 --nights home
    carediary add 2026-10-18..2026-10-23 --hours 0 --nights home
    carediary add 2026-10-25..2026-11-01 --hours 6 --nights home
    carediary add 2026-11-02..2026-11-07 --hours 0 --nights hospital
    carediary weeks --today 2026-11-07

**Right answer:** the week of 2026-11-01 doesn't qualify, and its 83.30 is lost. If he was in hospital on the 24th, the stays link and it's past the limit. If not, the week of 2026-10-18 took the only break week. The program agrees once the day is entered, for every place, with 0 or 24 hours. README.md says that "one forgotten day leaves unknown only the weeks that depend on it".

**What it did:** it showed the week as "unknown: depends on earlier nights that have no entry; earlier unknown weeks may have used the break weeks", with "0.00 lost and 166.60 unknown".

This errs toward unknown, and came up in at most ten of the random diaries with one forgotten day, always with its night missing. In three of them a week that's a break week either way was unknown, and in two a certain "no break week left" wasn't listed. README.md allows for that "with several weeks in doubt", but not for one day, so the owner may prefer to change the promise.

### For the owner to decide
As above, these aren't bugs, but each could hurt a user. I saw each one, with example/schemes.txt. The numbers carry on from the first list.

8. **A stay's end is stated as a fact when it's a guess.** Enter hospital for 2026-12-20 and home for 2027-01-05, with nothing between. The list says "a stay in hospital ended on 2026-12-21", with no word of the 15 unrecorded nights. The deadline is safe, but she may give the office a false date.
9. **`absences` doesn't mention gaps.** Enter hospital for 2026-11-30..2026-12-13 and 2026-12-28..2027-01-08. It says "26 of 28", while `status` says that no night is left for certain.
10. **Trying out other conditions alters the list for good.** Enter hospital for 2027-01-04..2027-01-07. Run even `entries` with a copy of the conditions that has `report stay start = 1 days`. With the real conditions, the stay is then "OVERDUE by 3 days" on 2027-01-08, though it's due on the 18th, and no command puts that right.
11. **One capital letter renames a scheme.** Report a stay that began on 2026-11-30, and change the heading to `[Attendance allowance]`. It's listed again as overdue. Yet two headings that differ only in that way are refused as the same name.
12. **`entries` doesn't show that pay was corrected.** Enter `--earned 150` for a week, and then `--earned 250 --replace`. Both are listed alike, so the second can look like a slip, and removing it brings the week under the limit again. Only extra pay and deductions say "replacing".
13. **A stay from before the first week can take back a week, with no hint beforehand.** With hospital for 2026-11-30..2026-12-06, that week qualifies. Add hospital for 2026-11-01..2026-11-28, and it doesn't.
14. **A diary that has lost an extra's `replaces_extra` opens, and counts a bonus twice.** Enter `--earned 150` for a week, `--extra 45`, and `--extra 40 --replace`, and delete that field from the last entry. The week is lost at 235.00, where it qualified at 190.00.
