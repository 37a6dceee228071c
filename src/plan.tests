fn need(essentials: [Cost], extras: [Cost] = []) -> Need {
  Need {
    essentials: essentials.map(cost => Gap { file: "essential", cost }),
    extras: extras.map(cost => Gap { file: "extra", cost }),
  }
}

test "a lesson that can't be finished gives way to later ones that can" {
  needs = [need([30, 30]), need([25, 25]), need([40]), need([1])]
  expect select(needs, 100) == [true, false, true, false]
  expect select(needs, 59) == [false, true, false, true]
  expect select(needs, 0) == [false, false, false, false]
}

test "the last lesson's essentials come before the first lesson's extras" {
  needs = [need([], [5]), need([40])]
  expect choose(needs, 40, 40) is some(:essential(1, _))
  expect choose(needs, 39, 39) is some(:extra(0, _))
  expect choose(needs, 4, 4) is none
}

test "an extra has to fit whole, and to belong to a usable lesson" {
  needs = [need([99], [1]), need([], [50, 20])]
  expect choose(needs, 30, 30) == :extra(1, Gap { file: "extra", cost: 20 })
}

test "by day, a lesson that can be finished now goes first, and no data goes on extras" {
  needs = [need([], [5]), need([80]), need([10])]
  expect choose(needs, 100, 100) is some(:essential(1, _))
  expect choose(needs, 100, 10) is some(:essential(2, _))
  expect choose(needs, 100, 9) is some(:essential(1, _))

  // It can't take what the lesson ahead of it needs.
  expect choose(needs, 89, 10) is some(:essential(1, _))
}

fn at(hour: Int) -> Moment { Moment.epoch() + 1h * hour }

fn Need.by(self, hour: Int) -> Need { Need { ..self, due: at(hour) } }

test "the earliest date goes first, among the lessons that can be finished now and then the rest" {
  needs = [need([10]), need([20]).by(9), need([20]).by(9), need([30]).by(8), need([30]).by(8)]
  expect choose(needs, 110, 30) is some(:essential(3, _))
  expect choose(needs, 110, 29) is some(:essential(1, _))
  expect choose(needs, 110, 19) is some(:essential(0, _))
  expect choose(needs, 110, 9) is some(:essential(3, _))

  // A date doesn't get a lesson selected.
  expect choose(needs, 79, 79) is some(:essential(1, _))
}

expect choose([], 100, 100) is none
