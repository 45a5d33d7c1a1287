// The field that's refused, in a play with these roles and one scene.
fn refused_field(roles: [Str], on_stage: [Str]) -> Text? {
  script = Script {
    title: "A play",
    roles: roles.map(each => Role { name: each, languages: [], change_seconds: 0 }),
    scenes: [Scene { name: "One", seconds: 60, roles: on_stage.map(each => Name(each)) }],
  }

  _ = script.appearances() catch e { return error.field_of(e) }
  none
}

test refused_field {
  ["Sidi", "Baroka"], ["baroka", "Sidi"] => none
  ["Sidi", "SIDI"], ["Sidi"]             => "roles[1].name"
  ["Sidi"], ["Sidi", "Sadiku"]           => "scenes[0].roles[1]"
  ["Sidi"], ["Sidi", "sidi"]             => "scenes[0].roles[1]"
  ["Sidi", "Baroka"], ["Sidi"]           => "roles[1]"
}
