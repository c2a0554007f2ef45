# Notes

## Rules that must always hold
1. A week with missing entries is shown as unknown, and is never assumed to qualify. A week that I'm told qualifies still does, whatever the missing entries turn out to say.
2. Each night away counts once within a scheme. Stays that fall close enough together count as one absence, and no others do.
3. I'm never given more break weeks than the scheme allows.
4. A reportable change stays on the list, with its deadline, until I record having reported it. The one exception is that I may dismiss a change that the diary no longer shows.
5. However I fill in missing entries, an open change never turns out to be due before the earliest date shown for it, unless it proves to continue an earlier change. With no entry missing, there's no warning of an earlier deadline.
6. `changes` and `status` name every scheme whose gaps before today could hide a change.
7. After a correction, the named days hold just what I entered for that kind, whatever they held before. It alters no other day and no other kind of entry, and removing it undoes it.
8. Any seven days in a row at one rate come to exactly its weekly figure, however I split them among entries.
9. Adding a deduction never raises counted earnings or takes them below 0, and changes nothing for a scheme that doesn't deduct its kind. Running the same `add` twice never counts a deduction twice.
10. No week is counted twice in the allowance, and each is worth the amount in force on its first day. What a scheme pays changes no verdict, no leeway and no change to report.
11. A crash, or a second command at the same time, never loses what I've recorded.
12. A damaged diary is never written over. One that the program wrote, in any version, still opens, and diaries and conditions from before rates and deductions give the same verdicts, amounts and deadlines as they did.
13. Only `add` creates a diary. The one exception is when another program moves the diary in the instant between a save's last look at it and its rename. The real diary, with that command's change, is then saved under the old name too. It's never an empty one, and a command with nothing to save never does this.

## Other rules
- A week needs an entry for every day, but only of the kinds that its scheme has a condition on. Neither `--extra` nor a deduction stands in for `--earned`.
- A week with a missing entry is unknown even if it's already over a limit. That's shown beside it, and the change is listed at once.
- A week with hours missing is listed as short once 24 hours on each missing day couldn't make it up.
- A full week is unknown too if earlier gaps may have used its break week, or linked its nights past the limit. With a night missing, or several weeks in doubt, this errs toward unknown, and a warning on "no break week left" errs toward an earlier date.
- Break weeks go to the earliest short weeks.
- A break week excuses only a shortfall in care hours. It doesn't excuse earnings or nights over their limits, and a week that's lost to those uses no break week.
- Before a scheme's first week, no break weeks were used. Nights away from then that are in the diary count toward a linked absence. Unrecorded nights from then, extra pay and deductions aren't missing entries under rules 1, 5 and 6.
- Without `--per`, an amount of money is spread evenly over the days that it's entered for. With it, a day's part depends only on the rate and the day of the week.
- `--per` leaves the hours and nights in the same command as they'd be without it.
- A week's counted earnings are what's compared with the limit everywhere, even while it has gaps. What its earnings can't absorb of a deduction isn't carried to another week.
- A `deduct` line of 0% still brings the counted figure into `weeks` and `status`.
- A `deduct`, `max care costs` or `pays from` line that lacks the line it needs is refused at the scheme's heading, as `break weeks` without `min hours` is.
- An unknown week's allowance is neither due nor lost, even if the week is already over a limit. The unknown figure is left out when it's 0.00.
- `pays = 0` still brings the "Allowance due" line into `weeks`.
- No entry or report can be dated after today, so pay for a period that hasn't ended is entered for the days so far.
- Hours or a place can be entered again unchanged. Pay can't, unless it's 0, since it might be a second job's. That goes by the amount as it's typed, even for a rate that rounds to 0.00 a week.
- A refused `add` gives only its first reason, in the order of hours, pay, tax, pension, care costs and nights. So with two repeated deductions, the entry that it names is the earliest for the first of them.
- Removing a correction restores the days, but a change that it put on the list stays there, as rule 4 says.
- The text of an entry made with `--extra` and `--replace` ends with ", replacing earlier extra pay", even if there was none to replace, and a deduction's ends likewise with its own kind. Saved extra pay or deductions without those words add up.
- A run of short weeks, or of weeks over the earnings limit, is one change. After a gap in the entries, the run or the stay is listed as a new one.
- A scheme's gap is named even if no way of filling it in would show a change. That includes a scheme whose `report changes` gives a time, while each of its kinds of change has a `never` of its own.
- Filling a gap can list a change again, with an earlier deadline.
- A warning uses the scheme's present time to report, even if the listed deadline came from a shorter one.
- A move between two places that count ends one stay and starts another. A stay ends on the day after its last recorded night.
- A change is known by its scheme's name, its kind, its date and its place. If a correction alters one of those, it's listed as a new change, and the old one stays too.
- A change that came from a typing mistake stays on the list after the correction, marked as no longer shown by the diary. Only then can it be dismissed. The footnote only suggests that if a starred change in the list is open.
- The time to report a week's hours or earnings starts on the week's first day.
- A shorter time to report brings listed deadlines forward.
- A dismissed change reopens if the diary shows it again.
- Changes from before a scheme's first week aren't listed.
- Any command may save newly found changes.
- If the diary is moved while `add` runs, it may start a new one with just that command's entries.
- A diary is damaged if it has lost any field that every released version writes, such as its list of entries or an entry's `is_removed`, or a deduction's `replaces_extra`. A whole entry or change that's cut from its list, a lost `per`, or another entry's lost `replaces_extra`, can't be noticed.
- Dates have to be before the year 9000, counts in the conditions at most 9999, and an amount of money at most a billion.
