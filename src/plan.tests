fn need(essentials: [Cost], extras: [Cost] = []) -> Need {
  Need {
    essentials: essentials.map(cost => Gap { file: "essential", cost }),
    extras: extras.map(cost => Gap { file: "extra", cost }),
  }
}

// What's sent if there's no night to wait for.
fn next(needs: [Need], in_all: Size, now: Size) -> Choice? {
  choose(needs, Budget { as_of: at(0), in_all, now }).next
}

test "a lesson that can't be finished gives way to later ones that can" {
  needs = [need([30, 30]), need([25, 25]), need([40]), need([1])]
  expect select(needs, 100) == [true, false, true, false]
  expect select(needs, 59) == [false, true, false, true]
  expect select(needs, 0) == [false, false, false, false]
}

test "the last lesson's essentials come before the first lesson's extras" {
  needs = [need([], [5]), need([40])]
  expect next(needs, 40, 40) is some(:essential(1, _))
  expect next(needs, 39, 39) is some(:extra(0, _))
  expect next(needs, 4, 4) is none
}

test "an extra has to fit whole, and to belong to a usable lesson" {
  needs = [need([99], [1]), need([], [50, 20])]
  expect next(needs, 30, 30) == :extra(1, Gap { file: "extra", cost: 20 })
}

test "by day, a lesson that can be finished now goes first, and no data goes on extras" {
  needs = [need([], [5]), need([80]), need([10])]
  expect next(needs, 100, 100) is some(:essential(1, _))
  expect next(needs, 100, 10) is some(:essential(2, _))
  expect next(needs, 100, 9) is some(:essential(1, _))

  // It can't take what the lesson ahead of it needs.
  expect next(needs, 89, 10) is some(:essential(1, _))
}

fn at(hour: Int) -> Moment { Moment.epoch() + 1h * hour }

fn Need.by(self, hour: Int) -> Need { Need { ..self, due: at(hour) } }

test "the earliest date goes first, among the lessons that can be finished now and then the rest" {
  needs = [need([10]), need([20]).by(9), need([20]).by(9), need([30]).by(8), need([30]).by(8)]
  expect next(needs, 110, 30) is some(:essential(3, _))
  expect next(needs, 110, 29) is some(:essential(1, _))
  expect next(needs, 110, 19) is some(:essential(0, _))
  expect next(needs, 110, 9) is some(:essential(3, _))

  // A date doesn't get a lesson selected.
  expect next(needs, 79, 79) is some(:essential(1, _))
}

test "a date has passed from its own moment on, and then goes behind those that are to come" {
  needs = [need([10]), need([10]).by(9), need([10]).by(8), need([20]).by(10)]
  (as_of, now, first) = each(
    (at(8) - 1us, 20, 2),
    (at(8), 20, 1),
    (at(9), 20, 3),
    (at(9), 19, 2),
    (at(9), 9, 3),
    (at(10), 20, 2),
  )
  expect choose(needs, Budget { as_of, in_all: 50, now }).next is some(:essential(i, _))
    and i == first
}

// A budget with a night that opens at hour 4.
fn with_night(room: Size, now: Size = 500) -> Budget {
  Budget { as_of: at(0), in_all: 1_000, now, next_opening: at(4), night: at(4), room }
}

test "lessons wait in their usual order, for as long as the night has room" {
  needs = [need([60]).by(9), need([50]).by(5), need([40]).by(5), need([1]).by(4), need([1])]
  all = List.filled(5, true)
  expect leave_for_night(needs, all, with_night(999)) == [true, true, true, false, false]
  expect leave_for_night(needs, all, with_night(100)) == [true, false, true, false, false]
  expect leave_for_night(needs, all, with_night(99)) == [true, false, false, false, false]
  expect leave_for_night(needs, [false] + all[1..], with_night(90))
    == [false, true, true, false, false]
}

test "a lesson is too late only if it can't be finished now, and no bundle opens in time" {
  lesson = need([60]).by(4)
  expect leave_for_night([lesson], [true], with_night(60, now: 59)) == [true]
  expect leave_for_night([lesson], [true], with_night(60, now: 60)) == [false]
  expect not lesson.is_too_late(Budget { ..with_night(60, now: 59), next_opening: at(3) })
  expect not need([60]).is_too_late(with_night(60, now: 59))

  // It's begun by day if the night has no room for it.
  expect choose([lesson], with_night(59, now: 59)).next is some(:essential(0, _))
}

test "no extra is sent while a lesson waits" {
  planned = choose([need([], [5]), need([40]).by(5)], with_night(40))
  expect planned.next is none and planned.waiting[..] is [:essential(1, _)]
}

test "extras wait while the night has room, and the first that doesn't wait is sent" {
  needs = [need([], [60, 50, 40]).by(5), need([], [10]).by(4)]
  (room, in_all, waiting, sent) = each(
    (150, 160, "60 50 40", 10),
    (150, 159, "60 50 40", 0),
    (149, 160, "60 50", 40),
    (100, 160, "60", 50),
    (100, 109, "60 40", 0),
    (59, 160, "", 60),
  )
  planned = choose(needs, Budget { ..with_night(room), in_all, now: 100 })
  expect planned.waiting.map(choice => "{choice.gap().cost}").join(" ") == waiting
  expect (planned.next?.gap().cost else 0) == sent
}

expect next([], 100, 100) is none
