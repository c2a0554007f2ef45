# Reviews

## 2027-01-08, of d6d713d
One bug, in opening the diary. I found none in the verdicts, the money or the deadlines.

### What I tried
All of it was on the built program.
- 600 random schemes and full diaries, with corrections, removals, rates, deductions and changing amounts, against a model written for this review. Verdicts, allowances, changes and nights left all agreed. Diaries with gaps were tried case by case.
- Odd amounts, dates, time zones and lines of conditions, the years 0 and 8999, and an entry that covers 2,000 years (under 2 s a command).
- A diary cut short at every byte, doubled, with a field repeated or misspelled, or reached through a link, and diaries from two earlier versions.
- 90 commands at once by two names for one diary, 300 runs of `add` with a kill at a random moment, and a save with no room.

### Bug: a missing diary behind a link is taken for an empty one, and created
Say that the diary is kept in a synced folder, with a link to it, and is then moved or goes missing. With example/schemes.txt, on 2027-01-08:

    mkdir sync
    carediary --diary sync/diary.json add 2027-01-04..2027-01-07 --nights hospital
    ln -s sync/diary.json diary.json
    mv sync/diary.json moved.json
    carediary changes

**Right answer:** "there's no diary in diary.json. Use `add` to start one", with exit code 2 and nothing written. That's what it does for a missing diary that isn't behind a link, and NOTES.md says that only `add` creates a diary.

**What it did:** it printed "Nothing in the diary needs reporting." and exited with 0, though she has a stay to report by 2027-01-18. It also wrote an empty diary to sync/diary.json, so from then on the real path gives the same answer. `status`, `weeks`, `absences` and `entries` create one too. The moved diary is unharmed.

### For the owner to decide
These follow README.md or NOTES.md, so they aren't bugs, but each could hurt a user. I saw each one. Those that name no conditions use example/schemes.txt.

1. **A change that gaps leave in doubt gets no warning.** Enter 2 hours a day for 2026-11-29..2026-12-04, and forget the 5th. The week is short unless she gave 23 hours that day, and would be due on 2026-12-27. On 2027-01-08, `changes` says "Nothing in the diary needs reporting." Unrecorded nights after a 28th night in hospital bring no warning that the limit may have been passed, either. Should the list say that gaps may hide a change?
2. **A deduction that's entered twice counts twice, with no warning.** With `max earnings = 196` and `deduct pension = 50%`, a week with `--earned 210` and `--pension 20` is lost. Repeat the `--pension 20`, and it qualifies, its allowance is due, and the list suggests `dismiss` for a real change. Repeated pay is refused. Should an exact repeat of a deduction be, too?
3. **A change from before the first week isn't listed, even while there's time to report it.** On 2026-12-02, enter hospital for 2026-11-28..2026-12-02. Its start would be due on 2026-12-12, but nothing is listed, since the first week begins on 2026-11-30.
4. **A real change can be dismissed after the conditions are edited.** Enter hospital for 2027-01-04..2027-01-07, and move the first week to 2027-01-05. The stay is starred, the list suggests `dismiss`, and that closes it.
5. **A late deduction can lose a later week that qualified.** With `break weeks = 1 in 26`, a limit of 196 and all tax deducted, enter two weeks with no hours, the first with pay of 200. The second is the break week. Add `--tax 10` to the first, and the second no longer qualifies.
6. **Several gaps can hold back "no break week left".** With `break weeks = 3 in 6` and a first week of 2026-09-06, enter the weeks `?S?FSSFSSFSF?SSS` (S short, F full, ? no entries). The week of 2026-12-20 has no break week however the gaps turn out, but it's unknown and that change isn't listed. It took a search to find such a case.
7. **A diary that has lost a `per` opens, and gives wrong verdicts.** Enter `--earned 250 --per week` for two weeks, against a limit of 196, and delete `per` from the file. Both weeks qualify at 125.00.
