// The words for the list of changes to report.
import printf
import unicode
import ./calendar { Day, date_of }
import ./changes { Change, Due }
import ./checklist { Checklist, Item, State }
import ./day_records { Records }
import ./gaps
import ./schemes { Scheme }

fn describe(change: Change) -> Text {
  stay = "a stay {change.place?.phrase else "away"}"
  date = change.date
  match change.event {
    :stay_start => "{stay} began on {date}"
    :stay_end => "{stay} ended on {date}"
    :nights_used_up => "nights away passed the limit on {date}"
    :low_hours => "too few care hours from the week of {date}"
    :enough_hours => "enough care hours again from the week of {date}"
    :breaks_used_up => "no break week left for the week of {date}"
    :high_earnings => "earnings over the limit from the week of {date}"
    :lower_earnings => "earnings within the limit from the week of {date}"
  }
}

fn standing(item: Item, today: Day) -> Text {
  days_left = item.deadline.day_number() - today
  match item.state {
    :reported(date) => "reported {date}"
    :dismissed => "dismissed"
    :open if days_left < 0 => "OVERDUE by {(-days_left).with_noun("day", "days")}"
    :open if days_left == 0 => "DUE TODAY"
    :open => "{days_left.with_noun("day", "days")} left"
  }
}

pub fn summary(list: Checklist, number: Int, today: Day) -> Text {
  item = list.item(number)
  scheme = printf.replace_control_chars(item.change.scheme)
  "Change {number} for {scheme}, {describe(item.change)}: {standing(item, today)}\n"
}

fn footnote(starred: [State]) -> Text {
  if starred.is_empty() { return "" }

  advice = if starred.has(:open) { " If it was a mistake, use `dismiss`." } else { "" }
  "* The diary no longer shows this.{advice}\n"
}

// Lists the changes with the nearest deadline first.
pub fn listing(list: Checklist, shown: [Due], today: Day, with_closed: Bool = false) -> Text {
  var numbered = List<(Int, Item)>()
  for index, item in list.items {
    if with_closed or item.state == :open { numbered.push((index + 1, item)) }
  }

  if numbered.is_empty() { return "Nothing in the diary needs reporting.\n" }

  var rows: List<List<Text>> = [["No.", "Deadline", "", "Scheme", "Change"]]
  var starred = List<State>()
  for (number, item) in numbered.sorted_by(each => each.1.deadline) {
    var what = describe(item.change)
    if item.find_in(shown) is some(due) {
      if item.later_end(due) is some(date) {
        what += " (entries are missing: may have ended as late as {date})"
      }

      if item.earlier_deadline(due) is some(date) {
        what += " (entries are missing: may be due as early as {date})"
      }
    } else {
      what += " *"
      starred.push(item.state)
    }

    rows.push(["{number}", "{item.deadline}", standing(item, today), item.change.scheme, what])
  }

  unicode.format_table(rows, [:right]) + footnote(starred)
}

// A line for each scheme whose list may be incomplete.
pub fn gap_lines(conditions: [Scheme], records: Records, today: Day) -> Text {
  var lines = ""
  for scheme in conditions {
    first = gaps.hiding_from(scheme, records, today) else continue
    name = printf.replace_control_chars(scheme.name)
    lines += "Entries are missing for {name} from {date_of(first)}, and may hide a change.\n"
  }

  lines
}

pub fn refusal(reason: checklist.Refusal) -> Text {
  match reason {
    :no_such_change(number) => "there's no change {number}"
    :in_future => "a report can only be recorded once it has been made"
    :still_shown(number) => "the diary still shows change {number}, so it has to be reported"
    :already_reported(number) => "change {number} has been reported already"
  }
}
