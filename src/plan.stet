// Chooses what to download. No plan is saved. It's made again for each piece, from what's missing
// and what's left, so it follows every retry, new bundle and new ranking.

pub type Cost = Int where 1 <= it <= 1 << 48

// A file that the laptop doesn't have all of, and what the rest costs if no piece is lost.
pub data Gap { file: Text, cost: Cost }

// What one lesson lacks, and when it's needed. The functions here take lessons in order, with the
// most wanted first.
pub data Need { essentials: List<Gap>, extras: List<Gap>, due: Moment? = none }

pub type Choice = essential(lesson: Size, gap: Gap) | extra(lesson: Size, gap: Gap)

pub fn Choice.file(self) -> Text {
  match self {
    :essential(_, gap) | :extra(_, gap) => gap.file
  }
}

pub fn Need.is_usable(self) -> Bool { @essentials.is_empty() }

// What it costs to make the lesson usable.
pub fn Need.cost(self) -> Size { @essentials.sum(gap => gap.cost) }

pub spec fn Need.exact_cost(self) -> Int {
  claim result >= 0
  claim (result == 0) == @essentials.is_empty()

  @essentials.sum(gap => gap.cost)
}

// What the selected lessons among the first `count` cost together.
spec fn committed(needs: [Need], selected: [Bool], count: Int) -> Int {
  require 0 <= count <= needs.size, count <= selected.size
  claim result >= 0

  if count == 0 { return 0 }
  last = if selected[count - 1] { needs[count - 1].exact_cost() } else { 0 }
  committed(needs, selected, count - 1) + last
}

// Returns whether each lesson is selected. One that's already usable costs nothing, so it always
// is.
pub fn select(needs: [Need], budget: Size) -> List<Bool> {
  claim result.size == needs.size

  // **Finishing.** All the selected lessons can be finished together.
  claim committed(needs, result, needs.size) <= budget

  // **Ranking.** A lesson is passed over only if it doesn't fit after the selected ones ahead of
  // it.
  claim every i in 0..needs.size {
    result[i] == (committed(needs, result, i) + needs[i].exact_cost() <= budget)
  }

  var selected = List.filled(needs.size, false), left = budget
  for at, need in needs {
    invariant left == budget - committed(needs, selected, at)

    // Deciding on a later lesson doesn't change what was committed ahead of an earlier one.
    invariant every i in 0..at {
      selected[i] == (committed(needs, selected, i) + needs[i].exact_cost() <= budget)
    }

    cost = need.cost()
    selected[at] = cost <= left
    if cost <= left { left -= cost }
  }

  selected
}

// Returns the file to send a piece of, or none if nothing more can be finished. `budget` is all the
// data that can still be used, and `available` is the part of it that's valid now.
pub fn choose(needs: [Need], budget: Size, available: Size) -> Choice? {
  spec selected = select(needs, budget)

  // **Essentials first.** No extra is sent while a selected lesson lacks an essential file.
  claim if result is some(:extra(_, _)) {
    every i in 0..needs.size { not selected[i] or needs[i].essentials.is_empty() }
  }

  // The harm, whatever is selected: an extra takes data that could have made a lesson usable.
  claim if result is some(:extra(_, _)) {
    every need in needs { need.essentials.is_empty() or need.exact_cost() > budget }
  }

  // Data goes only to a selected lesson, or to an extra that fits and has a usable lesson.
  claim if result is some(:essential(i, gap)) {
    i < needs.size and selected[i] and needs[i].essentials.has(gap)
  }

  claim if result is some(:essential(i, _)) { i < needs.size and needs[i].exact_cost() <= budget }
  claim if result is some(:extra(i, gap)) {
    i < needs.size
      and needs[i].essentials.is_empty()
      and needs[i].extras.has(gap)
      and gap.cost <= budget
  }

  // It gives up only when no lesson can be finished, and no extra of a usable one.
  claim if result is none {
    every need in needs {
      if need.essentials.is_empty() {
        every gap in need.extras { gap.cost > budget }
      } else {
        need.exact_cost() > budget
      }
    }
  }

  if choose_lesson(needs, budget, available) is some(at) {
    return :essential(at, needs[at].essentials[0])
  }

  proof all_unfinished_are_too_dear(needs, selected, budget, needs.size)
  for at, need in needs {
    if not need.is_usable() { continue }
    if need.extras.first_where(gap => gap.cost <= budget) is some(gap) { return :extra(at, gap) }
  }

  none
}

fn choose_lesson(needs: [Need], budget: Size, available: Size) -> Size? {
  selected = select(needs, budget)
  var first: Size? = none
  for at, need in needs {
    if not selected[at] or need.is_usable() { continue }
    if first is some(leader) and not need.goes_before(needs[leader], available) { continue }
    first = at
  }

  first
}

// A lesson that can be finished now goes before one that can't, and then the earlier date does.
fn Need.goes_before(self, other: Need, available: Size) -> Bool {
  can_finish = @cost() <= available
  if can_finish != (other.cost() <= available) { return can_finish }
  @due is some(date) and (other.due.map(later => date < later) else true)
}

proof fn all_unfinished_are_too_dear(needs: [Need], selected: [Bool], budget: Int, count: Int) {
  require 0 <= count <= needs.size, selected.size == needs.size
  require every i in 0..needs.size {
    selected[i] == (committed(needs, selected, i) + needs[i].exact_cost() <= budget)
  }

  require every i in 0..needs.size { not selected[i] or needs[i].essentials.is_empty() }
  claim committed(needs, selected, count) == 0
  claim every i in 0..count {
    needs[i].essentials.is_empty() or needs[i].exact_cost() > budget
  }

  if count > 0 {
    all_unfinished_are_too_dear(needs, selected, budget, count - 1)
  }
}
