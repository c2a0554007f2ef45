// What she can enter in the diary.
import json { Json }
import ./amounts { DailyHours, Money, Per }
import ./calendar { Span }

// Where he spent a night. The list is fixed so that a misspelled place can't go uncounted.
pub table Place | word: Str   | phrase: Str {
  home          | "home"      | "at home"
  hospital      | "hospital"  | "in hospital"
  care_home     | "care-home" | "in a care home"
  holiday       | "holiday"   | "on holiday"
  elsewhere     | "elsewhere" | "elsewhere"
}

// What an office may take off her pay before it compares that with its limit.
pub table Deduction | words: Str {
  tax               | "tax"
  pension           | "pension"
  care_costs        | "care costs"
}

// An amount of money is for all of an entry's days together, unless the entry makes it a rate.
pub type Fact =
  | hours(DailyHours)  // on each of the days
  | earned(Money)
  | extra(Money)  // on top of what was earned
  | deduction(Deduction, Money)
  | nights(Place)

pub fn Fact.is_money(self) -> Bool { self is not :hours(_) | :nights(_) }

// A day can have several entries of these kinds, or none without any being missing.
pub fn Fact.adds_up(self) -> Bool { self is :extra(_) | :deduction(_, _) }

pub data Entry {
  days: Span,
  fact: Fact,
  is_removed: Bool = false,
  replaces_earlier: Bool = false,  // Only for the kinds that would otherwise add up.
  per: Per? = none,                // With this, its amount of money is a rate.
}

// The saved name is from when only extra pay added up.
pub Entry is Json { replaces_earlier as "replaces_extra" }

pub spec fn Entry.is_for(self, days: Span, fact: Fact, per: Per?, is_correction: Bool) -> Bool {
  @days == days
    and @fact == fact
    and @per == (if fact is :hours(_) | :nights(_) { none } else { per })
    and not @is_removed
    and @replaces_earlier == (is_correction and fact is :extra(_) | :deduction(_, _))
}

// Whether she has already entered just this, as a correction or not, and hasn't removed it.
pub spec fn Entry.is_repeated_by(self, days: Span, fact: Fact, per: Per?) -> Bool {
  @is_for(days, fact, per, is_correction: false) or @is_for(days, fact, per, is_correction: true)
}
