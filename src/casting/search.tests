fn solved(options: Options, scenes: [List<Size>], steps: Int = 1_000_000) -> Outcome {
  var budget = Budget { steps }
  match solve_all(clashes.of_scenes(options.size, scenes), options, edit budget) {
    :stuck(roles) => :stuck(roles.sorted())
    other => other
  }
}

test "one actor takes the roles that don't clash" {
  expect solved([[0, 1], [0, 1], [0, 1]], [[0, 1], [2]]) == :found([0, 1, 0])
}

test "a choice that leads nowhere is taken back" {
  expect solved([[0, 3], [0, 1], [0, 1]], [[0, 1, 2]]) == :found([3, 0, 1])
}

test "only the roles that are at fault are named" {
  expect solved([[0], [1], [1], [2]], [[0, 1, 2, 3]]) == :stuck([1, 2])
  expect solved([[0], [], []], [[0, 1]]) == :stuck([1, 2])
}

test "forty free choices aren't tried again for a ring of five roles with two actors" {
  var options: Options = [], scenes: List<List<Size>> = []
  for group in 0..40 {
    options.append([[2, 3], [4, 5], [6, 7], [8, 9]])
    scenes.push(List.filled_by(4, i => group * 4 + i))
  }

  for i in 0..5 {
    options.push([0, 1])
    scenes.push([160 + i, 160 + (i + 1) % 5])
  }

  expect solved(options, scenes, 5_000_000) == :stuck([160, 161, 162, 163, 164])
}

test "running out of budget isn't taken for a dead end" {
  expect solved([[0], [1]], [[0, 1]], 1) == :gave_up
}

test "a crowd of 30 with 29 actors, no two alike, is seen to be short" {
  options: Options = List.filled_by(30, role => up_to(29).filter(actor => actor != role))
  expect solved(options, [up_to(30)], 20_000_000) is :stuck(roles) and roles.size == 30
}

// Each ring needs three actors, though no three of its roles all clash, and no actor can be in two
// rings. So it takes 12, and no crowd has more than 8.
test "actors who know the same parts aren't tried in every order" {
  var scenes: List<List<Size>> = []
  for a in 0..20 {
    for b in 0..a {
      if a / 5 != b / 5 or a - b == 1 or a - b == 4 { scenes.push([a, b]) }
    }
  }

  expect solved(List.filled(20, up_to(11)), scenes, 50_000_000) is :stuck(_)
  expect solved(List.filled(20, up_to(12)), scenes, 50_000_000) is :found(_)
}
