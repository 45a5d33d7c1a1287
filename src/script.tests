// The field that's refused, in a play with these roles and one scene.
fn refused_field(roles: [Str], on_stage: [Str]) -> Text? {
  script = Script {
    title: "A play",
    roles: roles.map(each => Role { name: each, languages: [], change_seconds: 0 }),
    scenes: [Scene { name: "One", seconds: 60, roles: on_stage.map(each => Name(each)) }],
  }

  _ = script.appearances() catch e { return error.field_of(e) }
  none
}

test refused_field {
  ["Sidi", "Baroka"], ["baroka", "Sidi"] => none
  ["Sidi", "SIDI"], ["Sidi"]             => "roles[1].name"
  ["Sidi"], ["Sidi", "Sadiku"]           => "scenes[0].roles[1]"
  ["Sidi"], ["Sidi", "sidi"]             => "scenes[0].roles[1]"
  ["Sidi", "Baroka"], ["Sidi"]           => "roles[1]"
}

fn kept(roles: [(Int?, Str)]) -> List<Int?> {
  script = Script {
    title: "A play",
    roles: roles.map(((id, each)) => Role { id, name: each, languages: [], change_seconds: 0 }),
    scenes: [Scene { name: "One", seconds: 60, roles: [] }],
  }

  script.kept_ids(1, [SavedRole { id: 7, name: "Sidi" }, SavedRole { id: 8, name: "Baroka" }])
}

test "a role is continued by its id, or else by its name" {
  expect kept([(none, "BAROKA"), (none, "Sadiku"), (none, "Sidi")]) == [8, none, 7]
  expect kept([(8, "Sidi"), (7, "Baroka")]) == [8, 7]
  expect kept([(none, "Baroka"), (8, "The Bale")]) == [none, 8]
  expect kept([(9, "Sidi")]) fails error.Error { status: 400, .. }
  expect kept([(7, "Sidi"), (7, "Baroka")]) fails error.Error { status: 400, .. }
}
