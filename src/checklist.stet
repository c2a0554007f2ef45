// The list of changes to report. It's saved, and not worked out afresh, so that no edit to the
// diary or to the conditions can make a change drop off it.
import json { Json }
import time
import ./changes { Change, Due }

pub type State = open | reported(time.Date) | dismissed

pub data Item { change: Change, deadline: time.Date, state: State }

pub spec fn Item.is_for(self, due: Due) -> Bool {
  @change == due.change and @deadline == due.deadline
}

// An item's number is its position, counted from 1.
pub type Checklist { pub readonly items: List<Item> }
  claim every method { keeps_items(old @items, @items) }

pub Checklist is Json

pub type Refusal = no_such_change(Int) | in_future | still_shown(Int) | already_reported(Int)

// No change is removed or renumbered, and no deadline is put off.
pub spec fn keeps_items(before: [Item], after: [Item]) -> Bool {
  before.size <= after.size and every i, item in before {
    after[i].change == item.change and after[i].deadline <= item.deadline
  }
}

spec fn only_alters(before: [Item], after: [Item], number: Int) -> Bool {
  before.size == after.size and every i, item in before { i == number - 1 or after[i] == item }
}

pub fn Checklist.new() -> Checklist { Checklist { items: [] } }

// Whether she has reported the change, or else is being told to by its deadline.
pub spec fn is_listed(items: [Item], due: Due) -> Bool {
  any item in items {
    item.change == due.change and item.deadline <= due.deadline and item.state != :dismissed
  }
}

// Adds the changes that the diary shows. One that was dismissed and is shown again is reopened.
pub fn Checklist.note(edit self, shown: [Due]) {
  claim every due in shown { is_listed(@items, due) }
  claim every i, item in @items {
    if (old @items).get(i) is some(was) and was.state != :dismissed {
      item.state == was.state
    } else {
      item.state is not :reported(_)
    }
  }

  claim every i, item in @items {
    (old @items).get(i)?.deadline == item.deadline or any due in shown { item.is_for(due) }
  }

  for due in shown {
    if edit @items.first_where(item => item.change == due.change) is some(listed) {
      if due.deadline < listed.deadline { listed.deadline = due.deadline }
      if listed.state == :dismissed { listed.state = :open }
    } else {
      @items.push(Item { change: due.change, deadline: due.deadline, state: :open })
    }
  }
}

pub fn Checklist.item(self, number: Int) -> Item {
  if not (1 <= number <= @items.size) { fail Refusal.no_such_change(number) }
  @items[number - 1]
}

// Without a date, a new report is today's, and one that was already recorded keeps its own.
pub fn Checklist.mark_reported(edit self, number: Int, on: time.Date?, today: time.Date) {
  claim only_alters(old @items, @items, number)
  claim succeeds == (1 <= number <= @items.size and (on else today) <= today)
  claim if fails or on is none and (old @items)[number - 1].state is :reported(_) {
    @items == old @items
  } else {
    @items[number - 1].state == :reported(on else today)
  }

  item = @item(number)
  if on is none and item.state is :reported(_) { return }

  date = on else today
  if date > today { fail Refusal.in_future }
  @items[number - 1] = Item { ..item, state: :reported(date) }
}

// Closes a change that came from a mistake which has since been corrected.
pub fn Checklist.dismiss(edit self, number: Int, shown: [Due]) {
  claim only_alters(old @items, @items, number)
  claim if succeeds { @items[number - 1].state == :dismissed } else { @items == old @items }
  claim if succeeds {
    every due in shown { due.change != @items[number - 1].change }
  }

  item = @item(number)
  if item.state is :reported(_) { fail Refusal.already_reported(number) }
  if item.find_in(shown) is not none { fail Refusal.still_shown(number) }
  @items[number - 1] = Item { ..item, state: :dismissed }
}

pub fn Checklist.reopen(edit self, number: Int) {
  claim only_alters(old @items, @items, number)
  claim if succeeds { @items[number - 1].state == :open } else { @items == old @items }

  item = @item(number)
  @items[number - 1] = Item { ..item, state: :open }
}

pub fn Item.find_in(self, shown: [Due]) -> read Due? {
  shown.first_where(due => due.change == @change)
}

// The date that she has to be warned of, given what the diary shows of this change.
pub fn Item.earlier_deadline(self, due: Due) -> time.Date? {
  // An open change always has a date that's early enough, and a warning is never needless.
  claim if @state == :open { (result else @deadline) <= due.earliest_deadline }
  claim if result is some(date) {
    @state == :open and date == due.earliest_deadline and date < @deadline
  }

  if @state == :open and due.earliest_deadline < @deadline { due.earliest_deadline } else { none }
}

// How late she has to be warned that this stay may have ended, if its date is only a guess.
pub fn Item.later_end(self, due: Due) -> time.Date? {
  latest = try due.latest_end
  if @state == :open and latest > @change.date { latest } else { none }
}
