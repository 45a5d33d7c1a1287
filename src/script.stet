// A play as the stage manager writes it down, where a scene lists its roles by name.
import error
import json { Json }
import ./casting/rules { Seconds }
import ./name { Name }

pub data Script is Json { title: Name, roles: Roles, scenes: Scenes }
pub data Role is Json { name: Name, languages: Languages, change_seconds: Seconds }
pub data Scene is Json { name: Name, seconds: Seconds, roles: List<Name> }

type Roles = List<Role> where 1 <= it.size <= 100
type Scenes = List<Scene> where 1 <= it.size <= 100
type Languages = List<Name> where it.size <= 10

// Returns the positions of each scene's roles. It refuses a slip that could hide a clash, such as a
// misspelled role or one that was left out of every scene.
pub fn Script.appearances(self) -> List<Set<Size>> {
  var positions = Map<Text, Size>()
  for at, role in @roles {
    key = name.key(role.name)
    if positions.has(key) {
      fail invalid("roles[{at}].name", "Another role has this name.")
    }

    positions[key] = at
  }

  var appearances = List<Set<Size>>()
  for at, scene in @scenes {
    var on_stage = Set<Size>()
    for i, role_name in scene.roles {
      field = "scenes[{at}].roles[{i}]"
      position = positions.get(name.key(role_name))
        else fail invalid(field, "The play has no role with this name.")
      if not on_stage.add(position) { fail invalid(field, "The scene already has this role.") }
    }

    appearances.push(on_stage)
  }

  for at in 0..@roles.size {
    if not appearances.any(on_stage => on_stage.has(at)) {
      fail invalid("roles[{at}]", "This role isn't in any scene.")
    }
  }

  appearances
}

fn invalid(field: Str, take reason: error.Sentence) -> error.Error {
  error.with_field(error.bad_request(reason), field)
}
