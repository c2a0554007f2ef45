// The words and tables that the commands print.
import printf
import unicode
import ./amounts { Amount, Money, weekly_figure }
import ./calendar { date_of }
import ./diary { Diary }
import ./diary_entries { Entry }

pub fn hours(amount: Amount) -> Text { "{amount.text().without_trailing_zeros()}h" }

// A title with an indented body, and a blank line to part it from the next.
pub fn section(title: Str, body: Str) -> Text {
  "{printf.replace_control_chars(title)}\n  {body.trim_end().replace("\n", "\n  ")}\n\n"
}

fn money(amount: Money, entry: Entry) -> Text {
  match entry.per {
    none => "{amount} over {entry.days.size().with_noun("day", "days")}"
    some(:week) => "{amount} a week"
    some(:month) => "{amount} a month ({weekly_figure(amount, :month)} a week)"
  }
}

pub fn entry(entry: Entry) -> Text {
  fact = match entry.fact {
    :hours(daily) => "{hours(daily)} of care a day"
    :earned(amount) => "earned {money(amount, entry)}"
    :extra(amount) => "earned an extra {money(amount, entry)}"
    :deduction(kind, amount) => "{kind.words} of {money(amount, entry)}"
    :nights(place) => "{entry.days.size().with_noun("night", "nights")} {place.phrase}"
  }

  replaced = if entry.fact is :deduction(kind, _) { kind.words } else { "extra pay" }
  replacing = if entry.replaces_earlier { ", replacing earlier {replaced}" } else { "" }
  "{entry.days}: {fact}{replacing}"
}

pub fn entries(book: Diary) -> Text {
  var rows = List<List<Text>>()
  for index, each_entry in book.entries {
    if not each_entry.is_removed { rows.push(["{index + 1}", entry(each_entry)]) }
  }

  if rows.is_empty() { "The diary has no entries.\n" } else { unicode.format_table(rows, [:right]) }
}

pub fn entry_refusal(refusal: diary.Refusal) -> Text {
  match refusal {
    :in_future(day) => "{date_of(day)} hasn't come yet"
    :clash(day, :earned(_)) => "the diary already has earnings for {date_of(day)}. "
      + "Use --replace to correct them, or --extra to add to them"
    :clash(day, :nights(_)) => "the diary has another place for the night of {date_of(day)}. "
      + "Use --replace to correct it"
    :clash(day, _) => "the diary has other hours for {date_of(day)}. Use --replace to correct them"
    :repeats_deduction(number) =>
      "entry {number} already has that deduction. Use --replace to enter the total"
    :no_such_entry(number) => "there's no entry {number}"
    :already_removed(number) => "entry {number} has been removed already"
  }
}
