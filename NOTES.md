# Notes

## Rules that must always hold
1. A week with missing entries is shown as unknown, and is never assumed to qualify. A week that I'm told qualifies still does, whatever the missing entries turn out to say.
2. Each night away counts once within a scheme. Stays that fall close enough together count as one absence, and no others do.
3. I'm never given more break weeks than the scheme allows.
4. A reportable change stays on the list, with its deadline, until I record having reported it. The one exception is that I may dismiss a change that the diary no longer shows.
5. However I fill in missing entries, an open change never turns out to be due before the earliest date shown for it, unless it proves to continue an earlier change. With no entry missing, there's no warning of an earlier deadline.
6. `changes` and `status` name every scheme whose gaps before today could hide a change.
7. After a correction, the named days hold just what I entered for that kind, whatever they held before. It alters no other day and no other kind of entry, and removing it undoes it.
8. Any seven days in a row at one rate come to exactly its weekly figure, however I split them among entries.
9. Adding a deduction never raises counted earnings or takes them below 0, and changes nothing for a scheme that doesn't deduct its kind. Running the same `add` twice never counts a deduction twice.
10. No week is counted twice in the allowance, and each is worth the amount in force on its first day. What a scheme pays changes no verdict, no leeway and no change to report.
11. A crash, or a second command at the same time, never loses what I've recorded.
12. A damaged diary is never written over. One that the program wrote, in any version, still opens, and diaries and conditions from before rates and deductions give the same verdicts, amounts and deadlines as they did.
13. Only `add` creates a diary. The one exception is when another program moves the diary in the instant between a save's last look at it and its rename. The real diary, with that command's change, is then saved under the old name too. It's never an empty one, and a command with nothing to save never does this.

## Other rules

### Entries
- Hours or a place can be entered again unchanged. Pay can't, unless it's 0, since it might be a second job's. That goes by the amount as it's typed, even for a rate that rounds to 0.00 a week.
- A refused `add` gives only its first reason, in the order of hours, pay, tax, pension, care costs and nights. So with two repeated deductions, the entry that it names is the earliest for the first of them.
- The text of an entry made with `--extra` and `--replace` ends with ", replacing earlier extra pay", even if there was none to replace, and a deduction's ends likewise with its own kind. Saved extra pay or deductions without those words add up.

### Weeks
- A week with a missing entry is unknown even if its counted earnings or its nights are already over a limit. That's shown beside it and the change is listed at once, but its allowance isn't yet lost.
- A week with hours missing is listed as short once 24 hours on each missing day couldn't make it up.
- Break weeks go to the earliest short weeks, and a week that's lost to earnings or nights uses none.
- Before a scheme's first week, no break weeks were used. Nights away from then that are in the diary count toward a linked absence. Unrecorded nights from then, extra pay and deductions aren't missing entries under rules 1, 5 and 6.
- What a week's earnings can't absorb of a deduction isn't carried to another week.
- The "Allowance due" line leaves out the unknown figure when it's 0.00. The line itself is there even with `pays = 0`.

### Changes to report
- A run of short weeks, or of weeks over the earnings limit, is one change, and the time to report it starts on its first week's first day. The same goes for the week that ends the run.
- A move between two places that count ends one stay and starts another. A stay ends on the day after its last recorded night.
- After a gap in the entries, a run or a stay is listed as a new one.
- Any command may save newly found changes.
- A change is known by its scheme's name, its kind, its date and its place. If a correction or a filled gap alters one of those, it's listed as a new change, which may have an earlier deadline, and the old one stays too.
- The footnote on stars only suggests `dismiss` if a starred change in the list is open. A dismissed change reopens if the diary shows it again.
- A warning uses the scheme's present time to report, even if the listed deadline came from a shorter one.
- A scheme's gap is named even if no way of filling it in would show a change. That includes a scheme whose `report changes` gives a time, while each of its kinds of change has a `never` of its own.

### Files
- A `deduct`, `max care costs`, `pays from` or `break weeks` line that lacks the line it needs is refused at the scheme's heading.
- If the diary is moved while `add` runs, it may start a new one with just that command's entries.
- A diary is damaged if it has lost any field that every released version writes, such as its list of entries or an entry's `is_removed`, or a deduction's `replaces_extra`. A whole entry or change that's cut from its list, a lost `per`, or another entry's lost `replaces_extra`, can't be noticed.
- Dates have to be before the year 9000, counts in the conditions at most 9999, and an amount of money at most a billion.
