import ./calendar { date_of }

type Standing = open | reported | dismissed
data Listed { standing: Standing, is_shown: Bool, deadline: u8 }

// Whether `dismiss` would take any change off her list.
fn can_dismiss_any(list: Checklist, shown: [Due]) -> Bool {
  for number in 1..=list.items.size {
    var after = copy list
    after.dismiss(number, shown) catch _ { continue }
    if after.items != list.items { return true }
  }

  false
}

test "the footnote explains any star, and suggests `dismiss` just if that would help" (
  changes: List<Listed>,
  with_closed: Bool,
) {
  var list = Checklist(), shown = List<Due>()
  for index, listed in changes {
    deadline = date_of(listed.deadline)
    change = Change { scheme: "S", event: :low_hours, date: date_of(index) }
    due = Due { change, deadline, earliest_deadline: deadline }
    list.note([due])
    if listed.is_shown { shown.push(due) }
    match listed.standing {
      :open => {}
      :reported => list.mark_reported(index + 1, none, deadline)
      :dismissed => list.dismiss(index + 1, [])
    }
  }

  printed = listing(list, shown, 0, with_closed)
  footnote = printed.cut_text("\n* ").1
  if can_dismiss_any(list, shown) {
    expect footnote == "The diary no longer shows this. If it was a mistake, use `dismiss`.\n"
  } else if printed.contains(" *\n") {
    expect footnote == "The diary no longer shows this.\n"
  } else {
    expect footnote is none
  }
}
