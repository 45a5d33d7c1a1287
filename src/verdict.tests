// The Drummer is on with the King, and then the King with the Guard. The Crier comes on two minutes
// after that. The roles' ids aren't in the play's order.
fn drum(crier_seconds: rules.Seconds) -> Play {
  role_names: List<(Int, Text)> = [(14, "Drummer"), (13, "King"), (12, "Guard"), (11, "Crier")]
  on_stage: List<List<Int>> = [[14, 13], [], [13, 12], [], [11]]
  Play {
    id: 1,
    version: 1,
    title: "Drum",
    roles: role_names.map(((id, role_name)) => plays.Role {
      id,
      name: role_name,
      languages: [],
      change_seconds: if id == 11 { crier_seconds } else { 60 },
    }),
    scenes: on_stage.map(ids => plays.Scene { name: "Scene", seconds: 120, role_ids: Set.of(ids) }),
  }
}

fn ada() -> Traveler {
  Traveler { id: 7, name: "Ada", parts: Set.of([14, 12, 11]), languages: [] }
}

fn bola() -> Traveler {
  Traveler { id: 5, name: "Bola", parts: Set.of([13, 11]), languages: [] }
}

fn all_by(actor: Traveler, role_ids: [Int]) -> Confirmed {
  Map.of(role_ids, id => (id, actor.named()))
}

fn described(found: [Problem]) -> List<Text> {
  found.map(each => "{each.reason.name}: {each.roles.map(role => role.name).join(", ")}")
}

test "a role or a pair has at most one problem, and they come in the play's order" {
  confirmed = all_by(ada(), [11, 12, 13, 14])
  pairs: List<Text> = [
    "same_scene: Drummer, King",
    "same_scene: King, Guard",
    "no_time_to_change: King, Crier",
    "no_time_to_change: Guard, Crier",
  ]
  present = described(problems(drum(121), [bola(), ada()], confirmed))
  expect present[0] == "does_not_know: King" and present[1..] == pairs

  absent = described(problems(drum(121), [bola()], confirmed))
  expect absent[..4].all(each => each.starts_with("not_traveling")) and absent[4..] == pairs
}

test "a change that has just enough time is no problem, and nor is an open role" {
  expect problems(drum(120), [ada()], all_by(ada(), [14, 12, 11])).is_empty()
}

test "a verdict lists its changes in the play's order, and an open role has no `from`" {
  confirmed = all_by(ada(), [11, 12])
  shown = of_play(drum(120), [bola(), ada()], confirmed, allowances.fewest_steps)
  expect shown.confirmed is some(listed)
    and listed.map(part => part.role.name) == ["Guard", "Crier"]
  expect shown.outcome.value is :can_go_on(staged)
    and staged.has_fewest_changes == true
    and staged.changes == [
      Change { role: Named { id: 14, name: "Drummer" }, from: none, to: ada().named() },
      Change { role: Named { id: 13, name: "King" }, from: none, to: bola().named() },
    ]
}

test "a verdict with no confirmed cast says nothing of one" {
  text = json.encode(of_play(drum(120), [bola(), ada()], Map(), allowances.fewest_steps))
  expect text.contains("can_go_on")
  expect not ["confirmed", "problems", "changes"].any(word => text.contains(word))
}
