// Chooses what to download. No plan is saved. It's made again for each piece, from what's missing
// and what's left, so it follows every retry, new bundle and new ranking.

pub type Cost = Int where 1 <= it <= 1 << 48

// A file that the laptop doesn't have all of, its next piece, and what the rest costs if no piece
// is lost.
pub data Gap { file: Text, index: Size = 0, cost: Cost }

// What one lesson lacks, and when it's needed. The functions here take lessons in order, with the
// most wanted first.
pub data Need { essentials: List<Gap>, extras: List<Gap>, due: Moment? = none }

// What lessons may spend. `now` is the part of `in_all` that they can use at the moment.
pub data Budget {
  as_of: Moment,
  in_all: Size,
  now: Size,
  next_opening: Moment? = none,  // of any bundle that has data to spare
  night: Moment? = none,         // when the bundles that are worth waiting for next open
  room: Size = 0,                // how much may wait for those
}

// What a download is given, between a bundle's opening and a lesson's date.
const lead_time = 1h

pub type Choice = essential(lesson: Size, gap: Gap) | extra(lesson: Size, gap: Gap)

fn Choice.gap(self) -> read Gap {
  match self {
    :essential(_, gap) | :extra(_, gap) => gap
  }
}

pub fn Choice.file(self) -> Text { @gap().file }

pub fn Need.is_usable(self) -> Bool { @essentials.is_empty() }

// What it costs to make the lesson usable.
pub fn Need.cost(self) -> Size { @essentials.sum(gap => gap.cost) }

pub spec fn Need.exact_cost(self) -> Int {
  claim result >= 0
  claim (result == 0) == @essentials.is_empty()

  @essentials.sum(gap => gap.cost)
}

fn Need.is_in_time(self, opening: Moment?) -> Bool {
  @due is some(date) and opening is some(moment) and date - moment >= lead_time
}

// Whether it has a date, can't be finished now, and has no bundle that opens in time.
pub fn Need.is_too_late(self, budget: Budget) -> Bool {
  @due is not none and @cost() > budget.now and not @is_in_time(budget.next_opening)
}

// What the selected lessons among the first `count` cost together.
spec fn committed(needs: [Need], selected: [Bool], count: Int) -> Int {
  require 0 <= count <= needs.size, count <= selected.size
  claim result >= 0

  if count == 0 { return 0 }
  last = if selected[count - 1] { needs[count - 1].exact_cost() } else { 0 }
  committed(needs, selected, count - 1) + last
}

// Returns whether each lesson is selected. One that's already usable costs nothing, so it always
// is.
pub fn select(needs: [Need], budget: Size) -> List<Bool> {
  claim result.size == needs.size

  // **Finishing.** All the selected lessons can be finished together.
  claim committed(needs, result, needs.size) <= budget

  // **Ranking.** A lesson is deferred only if it doesn't fit after the selected ones ahead of it.
  claim every i in 0..needs.size {
    result[i] == (committed(needs, result, i) + needs[i].exact_cost() <= budget)
  }

  var selected = List.filled(needs.size, false), left = budget
  for at, need in needs {
    invariant left == budget - committed(needs, selected, at)

    // Deciding on a later lesson doesn't change what was committed ahead of an earlier one.
    invariant every i in 0..at {
      selected[i] == (committed(needs, selected, i) + needs[i].exact_cost() <= budget)
    }

    cost = need.cost()
    selected[at] = cost <= left
    if cost <= left { left -= cost }
  }

  selected
}

// Returns whether each lesson waits for the night.
pub fn leave_for_night(needs: [Need], selected: [Bool], budget: Budget) -> List<Bool> {
  require selected.size == needs.size
  claim result.size == needs.size

  // **Room.** The night has room for all the lessons that wait.
  claim committed(needs, result, needs.size) <= budget.room

  // **Waiting.** One that may wait does, unless it doesn't fit after those that wait ahead of it.
  claim every i in 0..needs.size {
    result[i]
      == (selected[i]
        and may_wait(needs[i], budget)
        and committed(needs, result, i) + needs[i].exact_cost() <= budget.room)
  }

  // The harm: a lesson that she could have now is kept for a night that comes too late.
  claim every i, need in needs {
    if result[i] and need.exact_cost() <= budget.now { is_night_in_time(need, budget) }
  }

  var waits = List.filled(needs.size, false), room = budget.room
  for at, need in needs {
    invariant room == budget.room - committed(needs, waits, at)

    cost = need.cost()
    waits[at] = selected[at]
      and 0 < cost <= room
      and (need.is_too_late(budget) or need.is_in_time(budget.night))
    if waits[at] { room -= cost }
  }

  waits
}

spec fn is_night_in_time(need: Need, budget: Budget) -> Bool {
  budget.night is some(opening) and need.due is some(date) and date - opening >= 1h
}

// Whether the lesson is unfinished, and either the night is in time for it or it's too late.
spec fn may_wait(need: Need, budget: Budget) -> Bool {
  not need.essentials.is_empty()
    and need.due is some(date)
    and (is_night_in_time(need, budget)
      or (need.exact_cost() > budget.now
        and if budget.next_opening is some(opening) { date - opening < 1h }))
}

// `next` is the file to send a piece of, and `waiting` has the next file of everything that waits
// for the night, in order. With neither, nothing more can be finished.
pub data Plan { next: Choice?, waiting: List<Choice> }

spec fn is_more_urgent(need: Need, other: Need, budget: Budget) -> Bool {
  if (need.exact_cost() <= budget.now) != (other.exact_cost() <= budget.now) {
    need.exact_cost() <= budget.now
  } else if is_still_to_come(need.due, budget.as_of) != is_still_to_come(other.due, budget.as_of) {
    is_still_to_come(need.due, budget.as_of)
  } else {
    need.due is some(date) and if other.due is some(other_date) { date < other_date }
  }
}

spec fn is_still_to_come(due: Moment?, now: Moment) -> Bool { due is some(date) and now < date }

pub fn choose(needs: [Need], budget: Budget) -> Plan {
  spec is_selected = select(needs, budget.in_all)
  spec is_waiting = leave_for_night(needs, is_selected, budget)

  // **Essentials first.** No extra is sent while a selected lesson lacks an essential file, even if
  // that lesson waits.
  claim if result.next is some(:extra(_, _)) {
    every i in 0..needs.size { not is_selected[i] or needs[i].essentials.is_empty() }
  }

  // The harm, whatever is selected: an extra takes data that could have made a lesson usable.
  claim if result.next is some(:extra(_, _)) {
    every need in needs {
      need.essentials.is_empty() or need.exact_cost() > budget.in_all
    }
  }

  // Data goes only to a selected lesson that doesn't wait, or to an extra that fits and has a
  // usable lesson.
  claim if result.next is some(:essential(i, gap)) {
    i < needs.size and is_selected[i] and not is_waiting[i] and needs[i].essentials.has(gap)
  }

  claim if result.next is some(:essential(i, _)) {
    i < needs.size and needs[i].exact_cost() <= budget.in_all
  }

  claim if result.next is some(:extra(i, gap)) {
    i < needs.size
      and needs[i].essentials.is_empty()
      and needs[i].extras.has(gap)
      and gap.cost <= budget.in_all
  }

  // **Dates.** If a selected lesson is unfinished and doesn't wait, the most urgent one is sent.
  claim every j, other in needs {
    if is_selected[j] and not is_waiting[j] and not other.essentials.is_empty() {
      result.next is some(:essential(i, _))
        and i < needs.size
        and not is_more_urgent(other, needs[i], budget)
        and (i <= j or is_more_urgent(needs[i], other, budget))
    }
  }

  // The harm: a date that has passed goes ahead of one that she could still meet now.
  claim every j, other in needs {
    if is_selected[j] and not is_waiting[j] and 0 < other.exact_cost() <= budget.now {
      not is_still_to_come(other.due, budget.as_of)
        or (result.next is some(:essential(i, _))
          and i < needs.size
          and is_still_to_come(needs[i].due, budget.as_of))
    }
  }

  // It gives up only when no lesson can be finished, and no extra of a usable one.
  claim if result.next is none and result.waiting.is_empty() {
    every need in needs {
      if need.essentials.is_empty() {
        every gap in need.extras { gap.cost > budget.in_all }
      } else {
        need.exact_cost() > budget.in_all
      }
    }
  }

  selected = select(needs, budget.in_all)
  waits = leave_for_night(needs, selected, budget)
  var waiting = List<Choice>()
  for at, need in needs {
    invariant if waiting.is_empty() {
      every i in 0..at { not waits[i] }
    }

    if waits[at] { waiting.push(:essential(at, need.essentials[0])) }
  }

  if most_urgent(needs, selected, waits, budget) is some(at) {
    return Plan { next: :essential(at, needs[at].essentials[0]), waiting }
  }

  if not waiting.is_empty() { return Plan { next: none, waiting } }
  proof all_unfinished_are_too_dear(needs, selected, budget.in_all, needs.size)
  choose_extra(needs, budget)
}

spec fn total_cost(choices: [Choice]) -> Int { choices.sum(choice => choice.gap().cost) }

fn choose_extra(needs: [Need], budget: Budget) -> Plan {
  // **Waiting extras** fit in the night and the budget together, and the night is in time for each.
  claim total_cost(result.waiting) <= min(budget.room, budget.in_all)
  claim every choice in result.waiting {
    choice is :extra(i, _) and i < needs.size and is_night_in_time(needs[i], budget)
  }

  // The one that's sent couldn't have waited with them, and leaves them their share of the budget.
  claim if result.next is some(choice) {
    choice is :extra(i, gap)
      and i < needs.size
      and needs[i].essentials.is_empty()
      and needs[i].extras.has(gap)
      and 0 <= total_cost(result.waiting) <= budget.in_all - gap.cost
      and (total_cost(result.waiting) + gap.cost > budget.room
        or not is_night_in_time(needs[i], budget))
  }

  claim if result.next is none and result.waiting.is_empty() {
    every need in needs {
      not need.essentials.is_empty() or every gap in need.extras { gap.cost > budget.in_all }
    }
  }

  var waiting = List<Choice>(), set_aside = 0
  for at, need in needs {
    invariant set_aside == total_cost(waiting) and 0 <= set_aside <= min(budget.room, budget.in_all)

    if not need.is_usable() { continue }
    for gap in need.extras {
      invariant set_aside == total_cost(waiting)
        and 0 <= set_aside <= min(budget.room, budget.in_all)

      if gap.cost > budget.in_all - set_aside { continue }
      if gap.cost > budget.room - set_aside or not need.is_in_time(budget.night) {
        return Plan { next: :extra(at, gap), waiting }
      }

      waiting.push(:extra(at, gap))
      set_aside += gap.cost
    }
  }

  Plan { next: none, waiting }
}

// Picks among the selected, unfinished lessons that don't wait. The first of equals wins.
fn most_urgent(needs: [Need], selected: [Bool], waits: [Bool], budget: Budget) -> Size? {
  require selected.size == needs.size, waits.size == needs.size
  claim leads(result, needs, selected, waits, budget, needs.size)

  var first: Size? = none
  for at, need in needs {
    // Urgency is a strict order, so a lesson that passes the leader passes all the others too.
    invariant leads(first, needs, selected, waits, budget, at)

    if not selected[at] or waits[at] or need.is_usable() { continue }
    if first is some(leader) and not need.goes_before(needs[leader], budget) { continue }
    first = at
  }

  first
}

// Whether `first` is what `most_urgent` should pick among the first `count` lessons.
spec fn leads(
  first: Size?,
  needs: [Need],
  selected: [Bool],
  waits: [Bool],
  budget: Budget,
  count: Int,
) -> Bool {
  require count <= needs.size, selected.size == needs.size, waits.size == needs.size

  if first is some(i) {
    i < count
      and selected[i]
      and not waits[i]
      and not needs[i].essentials.is_empty()
      and every j in 0..count {
        if selected[j] and not waits[j] and not needs[j].essentials.is_empty() {
          not is_more_urgent(needs[j], needs[i], budget)
            and (i <= j or is_more_urgent(needs[i], needs[j], budget))
        }
      }
  } else {
    every j in 0..count {
      not selected[j] or waits[j] or needs[j].essentials.is_empty()
    }
  }
}

// A lesson that can be finished now goes before one that can't, then a date that's still to come
// before one that has passed, and then the earlier date.
fn Need.goes_before(self, other: Need, budget: Budget) -> Bool {
  claim result == is_more_urgent(self, other, budget)

  can_finish = @cost() <= budget.now
  if can_finish != (other.cost() <= budget.now) { return can_finish }
  date = @due else return false
  other_date = other.due else return true
  (date <= budget.as_of, date) < (other_date <= budget.as_of, other_date)
}

proof fn all_unfinished_are_too_dear(needs: [Need], selected: [Bool], budget: Int, count: Int) {
  require 0 <= count <= needs.size, selected.size == needs.size
  require every i in 0..needs.size {
    selected[i] == (committed(needs, selected, i) + needs[i].exact_cost() <= budget)
  }

  require every i in 0..needs.size { not selected[i] or needs[i].essentials.is_empty() }
  claim committed(needs, selected, count) == 0
  claim every i in 0..count {
    needs[i].essentials.is_empty() or needs[i].exact_cost() > budget
  }

  if count > 0 {
    all_unfinished_are_too_dear(needs, selected, budget, count - 1)
  }
}
