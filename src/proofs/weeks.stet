part of weeks

pub proof fn counts_breaks(scheme: Scheme, records: Records, weeks: [Week], from: Int, to: Int) {
  require follow_rules(weeks, scheme, records), 0 <= from <= to <= weeks.size
  decreases to
  claim weeks[from..to].count(week => week.uses_break() == :yes)
    == rules.breaks_taken(scheme, records, :surely, from, to)
  claim weeks[from..to].count(week => week.uses_break() != :no)
    == rules.breaks_taken(scheme, records, :possibly, from, to)

  if from < to { counts_breaks(scheme, records, weeks, from, to - 1) }
}
