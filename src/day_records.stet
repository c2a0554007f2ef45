// What's known of each day, and what one more entry does to that.
import ./amounts { Amount, DailyHours, Money, Total, part_on }
import ./calendar { Day }
import ./diary_entries { Deduction, Entry, Fact, Place }

// What's known of one day. A none is a missing entry, which is not the same as a zero.
pub data DayRecord {
  hours: DailyHours? = none,
  earned: Total? = none,
  extra: Total = 0,
  tax: Total = 0,
  pension: Total = 0,
  care_costs: Total = 0,
  night: Place? = none,
}

pub spec fn DayRecord.deduction(self, kind: Deduction) -> Total {
  match kind {
    :tax => @tax
    :pension => @pension
    :care_costs => @care_costs
  }
}

// Whether this says all that `before` does, and only adds entries that were missing from it.
pub spec fn DayRecord.fills_in(self, before: DayRecord) -> Bool {
  (before.hours is none or @hours == before.hours)
    and (before.earned is none or @earned == before.earned)
    and @extra == before.extra
    and (@tax, @pension, @care_costs) == (before.tax, before.pension, before.care_costs)
    and (before.night is none or @night == before.night)
}

pub spec fn keeps_other_kinds(before: DayRecord, after: DayRecord, fact: Fact) -> Bool {
  (fact is :hours(_) or after.hours == before.hours)
    and (fact is :earned(_) or after.earned == before.earned)
    and (fact is :extra(_) or after.extra == before.extra)
    and (fact is :deduction(:tax, _) or after.tax == before.tax)
    and (fact is :deduction(:pension, _) or after.pension == before.pension)
    and (fact is :deduction(:care_costs, _) or after.care_costs == before.care_costs)
    and (fact is :nights(_) or after.night == before.night)
}

// Whether the two differ only in that `after` may have more of this kind of deduction.
pub spec fn only_deducts_more(before: DayRecord, after: DayRecord, kind: Deduction) -> Bool {
  after.deduction(kind) >= before.deduction(kind)
    and keeps_other_kinds(before, after, :deduction(kind, 0))
}

// There's one record for each day, however many entries mention it.
pub data Records { by_day: Map<Day, DayRecord> = Map() }

pub fn Records.on(self, day: Day) -> DayRecord {
  // Nothing is assumed of a day that has no entry.
  claim result == (@by_day.get(day) else DayRecord {
    hours: none,
    earned: none,
    extra: 0,
    tax: 0,
    pension: 0,
    care_costs: 0,
    night: none,
  })

  @by_day.get(day) else DayRecord {}
}

// What `day` holds after an entry of a kind that adds up.
fn added_to(earlier: Amount, entry: Entry, amount: Money, day: Day) -> Amount {
  kept: Amount = if entry.replaces_earlier { 0 } else { earlier }
  kept + part_on(amount, entry.per, entry.days, day)
}

pub fn DayRecord.after(self, entry: Entry, day: Day) -> DayRecord {
  match entry.fact {
    :hours(hours) => DayRecord { ..self, hours }
    :earned(amount) => DayRecord { ..self, earned: part_on(amount, entry.per, entry.days, day) }
    :extra(amount) => DayRecord { ..self, extra: added_to(@extra, entry, amount, day) }
    :deduction(:tax, amount) => DayRecord { ..self, tax: added_to(@tax, entry, amount, day) }
    :deduction(:pension, amount) => DayRecord {
      ..self,
      pension: added_to(@pension, entry, amount, day),
    }
    :deduction(:care_costs, amount) => DayRecord {
      ..self,
      care_costs: added_to(@care_costs, entry, amount, day),
    }
    :nights(place) => DayRecord { ..self, night: place }
  }
}

pub fn DayRecord.clashes_with(self, fact: Fact) -> Bool {
  match fact {
    :hours(hours) => @hours is some(known) and known != hours
    // Even the same pay again may be a second job's, which mustn't be taken for a repeat.
    :earned(amount) => @earned is some(known) and (known != 0 or amount != 0)
    :extra(_) | :deduction(_, _) => false
    :nights(place) => @night is some(known) and known != place
  }
}
