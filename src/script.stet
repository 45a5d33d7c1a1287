// A play as the stage manager writes it down, where a scene lists its roles by name.
import error
import json { Json }
import ./casting/rules { Seconds }
import ./name { Name }
import ./refusals { invalid }

// The ids and the version are those of a play that was read, so that it can be edited and sent
// back.
pub data Script is Json {
  id: Int? = none,
  version: Version?? = none,  // A null is refused, so it has to be told from one that's left out.
  title: Name,
  roles: Roles,
  scenes: Scenes,
}

pub data Role is Json { id: Int? = none, name: Name, languages: Languages, change_seconds: Seconds }
pub data Scene is Json { name: Name, seconds: Seconds, roles: List<Name> }

type Version = Int where it >= 1
type Roles = List<Role> where 1 <= it.size <= 100
type Scenes = List<Scene> where 1 <= it.size <= 100
type Languages = List<Name> where it.size <= 10

// Each role has a name of its own and is in a scene, and a scene only lists those, once each.
pub spec fn Script.has_no_slips(self) -> Bool {
  @roles.all_distinct(role => name.key(role.name))
    and every role in @roles {
      any scene in @scenes { scene.lists(role) }
    }
    and every scene in @scenes { scene.is_drawn_from(@roles) }
}

spec fn Scene.lists(self, role: Role) -> Bool {
  any each in @roles { name.key(each) == name.key(role.name) }
}

spec fn Scene.is_drawn_from(self, roles: [Role]) -> Bool {
  @roles.all_distinct(each => name.key(each)) and every each in @roles {
    any role in roles { name.key(each) == name.key(role.name) }
  }
}

// Whether `on_stage` has the positions of the roles that this scene lists, and no others.
spec fn Scene.has_on_stage(self, roles: [Role], on_stage: Set<Size>) -> Bool {
  every position: Size {
    on_stage.has(position) == (position < roles.size and @lists(roles[position]))
  }
}

// Returns the positions of each scene's roles. It refuses a slip that could hide a clash, such as a
// misspelled role or one that was left out of every scene.
pub fn Script.appearances(self) -> List<Set<Size>> {
  claim succeeds == @has_no_slips()
  claim if succeeds {
    result.size == @scenes.size
      and every at, scene in @scenes { scene.has_on_stage(@roles, result[at]) }
  }

  var positions = Map<Text, Size>()
  for at, role in @roles {
    invariant every key, position in positions {
      position < at and name.key(@roles[position].name) == key
    }

    invariant every i in 0..at { positions.get(name.key(@roles[i].name)) == i }

    key = name.key(role.name)
    if positions.has(key) {
      fail invalid("roles[{at}].name", "Another role has this name.")
    }

    positions[key] = at
  }

  var appearances = List<Set<Size>>()
  for at, scene in @scenes {
    invariant appearances.size == at
    invariant every done in 0..at {
      @scenes[done].is_drawn_from(@roles) and @scenes[done].has_on_stage(@roles, appearances[done])
    }

    var on_stage = Set<Size>()
    for i, role_name in scene.roles {
      invariant scene.roles[..i].all_distinct(each => name.key(each))
      invariant every j in 0..i {
        positions.get(name.key(scene.roles[j])) is some(position) and on_stage.has(position)
      }

      invariant every position in on_stage {
        position < @roles.size
          and any j in 0..i { name.key(scene.roles[j]) == name.key(@roles[position].name) }
      }

      field = "scenes[{at}].roles[{i}]"
      position = positions.get(name.key(role_name))
        else fail invalid(field, "The play has no role with this name.")
      if not on_stage.add(position) { fail invalid(field, "The scene already has this role.") }
    }

    appearances.push(on_stage)
  }

  for at in 0..@roles.size {
    invariant every done in 0..at {
      any scene in @scenes { scene.lists(@roles[done]) }
    }

    if not appearances.any(on_stage => on_stage.has(at)) {
      prove every i, scene in @scenes { not appearances[i].has(at) and not scene.lists(@roles[at]) }
      fail invalid("roles[{at}]", "This role isn't in any scene.")
    }
  }

  appearances
}

// Refuses a script that was read from some other version than the saved one. A new play has none.
pub fn Script.check_version(self, saved: Int?) {
  claim succeeds == (@version is none or (@version is some(some(sent)) and saved == sent))

  given = @version else return
  current = saved else fail invalid("version", "A new play has no version yet.")
  sent = given else fail invalid("version", "A version can't be null.")
  if sent != current {
    fail error.conflict(
      "The play has changed. Read it again, and redo the edit.",
      code: "play_changed",
    )
  }
}

pub data SavedRole { id: Int, name: Text }

// Any id that it gives is this play's, or one of its roles' that no other role gives.
spec fn Script.has_good_ids(self, play_id: Int?, saved: [SavedRole]) -> Bool {
  (@id is none or @id == play_id) and every at, role in @roles {
    if role.id is some(id) {
      any each in saved { each.id == id } and every other in 0..at { @roles[other].id != id }
    }
  }
}

// It has the saved role's id, or has none and has its name.
pub spec fn Role.matches(self, saved: SavedRole) -> Bool {
  @id == saved.id or (@id is none and name.key(@name) == name.key(saved.name))
}

// Returns the id that each role keeps, or none for a new role. Actors' parts go by those ids. A
// role that gives no id continues the saved one of its name, unless another role has asked for
// that.
pub fn Script.kept_ids(self, play_id: Int?, saved: [SavedRole]) -> List<Int?> {
  claim succeeds == @has_good_ids(play_id, saved)

  // Actors' parts never move to some other role.
  claim if succeeds {
    result.size == @roles.size and every at, role in @roles {
      (role.id is none or result[at] == role.id)
        and if result[at] is some(id) {
          any each in saved { each.id == id and role.matches(each) }
        }
    }
  }

  // A role that's still in the script isn't cut.
  claim if succeeds and saved.all_distinct(each => name.key(each.name)) {
    every each in saved {
      if any role in @roles { role.matches(each) } { result.has(each.id) }
    }
  }

  // Two roles are never saved as one.
  claim if succeeds
      and @roles.all_distinct(role => name.key(role.name))
      and saved.all_distinct(each => each.id) {
    every at, id in result {
      id is none or every other in 0..at { result[other] != id }
    }
  }

  if @id is not none and @id != play_id { fail invalid("id", "This isn't the play's id.") }

  var asked_for = Set<Int>()
  for at, role in @roles {
    invariant every id: Int {
      asked_for.has(id) == any done in 0..at { @roles[done].id == id }
    }

    invariant every done in 0..at {
      if @roles[done].id is some(id) {
        any each in saved { each.id == id } and every other in 0..done { @roles[other].id != id }
      }
    }

    id = role.id else continue
    field = "roles[{at}].id"
    if not saved.any(each => each.id == id) { fail invalid(field, "The play has no such role.") }
    if not asked_for.add(id) { fail invalid(field, "Another role has this id.") }
  }

  var by_name = Map<Text, Int>()
  for at, role in saved {
    invariant every key, id in by_name {
      not asked_for.has(id)
        and any done in 0..at { saved[done].id == id and name.key(saved[done].name) == key }
    }

    invariant every done in 0..at {
      asked_for.has(saved[done].id) or by_name.has(name.key(saved[done].name))
    }

    if not asked_for.has(role.id) { by_name[name.key(role.name)] = role.id }
  }

  @roles.map(role => role.id else by_name.get(name.key(role.name)))
}
