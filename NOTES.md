# Notes

## Open questions
SPEC.md leaves these open. Each has the answer that the program gives today.

- **What if a listed change came from a typing mistake?** It stays on the list after the correction, marked as no longer shown by the diary. Only then may she dismiss it, so that she needn't record a report that she never made.
- **What does a break week excuse?** Only a shortfall in care hours. It doesn't excuse earnings or nights over their limits, and a week that's lost to those uses no break week.
- **When does the time to report a week's hours or earnings start?** On the week's first day. An office may count from later, but an early deadline does less harm than a late one.
- **How does monthly pay count?** It's spread evenly over the days that it was earned in. An office may average it in another way.
- **What happened before a scheme's first week?** No break weeks were used. Nights away that are in the diary count toward a linked absence, and nights that aren't in it don't.

## Rules that must always hold
1. A week with missing entries is shown as unknown, and is never assumed to qualify.
2. A week that I'm told qualifies still does, whatever the missing entries turn out to say.
3. Each night away counts once within a scheme.
4. Stays that fall close enough together count as one absence, and no others do.
5. I'm never given more break weeks than the scheme allows.
6. A reportable change stays on the list, with its deadline, until I record having reported it.
7. A crash, or a second command at the same time, never loses what I've recorded.
