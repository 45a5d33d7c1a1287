// A play with no costume changes, whose roles clash only if they're in one of these scenes.
pub fn of_scenes(role_count: Size, scenes: [List<Size>]) -> Clashes {
  of_play(Play {
    roles: List.filled_by(role_count, id => Role { id, change_seconds: 0 }),
    scenes: scenes.map(ids => Scene { seconds: 60, role_ids: Set.of(ids.map(id => Int(id))) }),
  })
}

// Whether roles 0 and 1 clash, given their change times, and each scene's seconds and roles.
fn clash(
  into_0: rules.Seconds,
  into_1: rules.Seconds,
  scenes: [(rules.Seconds, List<Int>)],
) -> Bool {
  clashes = of_play(Play {
    roles: [Role { id: 0, change_seconds: into_0 }, Role { id: 1, change_seconds: into_1 }],
    scenes: scenes.map(((seconds, ids)) => Scene { seconds, role_ids: Set.of(ids) }),
  })

  expect clashes.has(0, 1) == clashes.has(1, 0) and not clashes.has(0, 0)
  clashes.has(0, 1)
}

test "roles in one scene clash, even with no costume to change" {
  expect clash(0, 0, [(60, [0, 1])])
}

test "roles in neighboring scenes clash, unless the change takes no time" {
  expect clash(0, 1, [(600, [0]), (600, [1])])
  expect not clash(0, 0, [(600, [0]), (600, [1])])
}

test "the scenes in between add up, and exactly enough time will do" {
  expect not clash(0, 90, [(600, [0]), (60, []), (30, []), (600, [1])])
  expect clash(0, 91, [(600, [0]), (60, []), (30, []), (600, [1])])
}

test "the change that counts is into the later role, and changing back counts too" {
  expect not clash(300, 60, [(600, [0]), (60, []), (600, [1])])
  expect clash(300, 60, [(600, [0]), (60, []), (600, [1]), (299, []), (600, [0])])
}

test "the time runs from a role's last exit" {
  expect clash(0, 90, [(10, [0]), (600, []), (10, [0]), (60, []), (10, [1])])
}
