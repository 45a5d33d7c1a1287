// What it means for a play to be cast. The claims in this folder are stated in these terms.
//
// A role is known by its position in the play, and an actor by their position among the day's
// travelers. A cast is a list that has the actor of each role.

pub type Seconds = Int where 0 <= it <= 86_400

pub data Role {
  id: Int,
  change_seconds: Seconds,  // How long it takes to get into this role, from another.
}

// Scenes follow each other without a pause, so an interval is a scene with no roles.
pub data Scene { seconds: Seconds, role_ids: Set<Int> }

pub data Play { roles: List<Role>, scenes: List<Scene> }

// Someone who is traveling that day, and the ids of the roles that they know.
pub data Traveler { parts: Set<Int> }

pub spec fn is_valid(play: Play, travelers: [Traveler], cast: [Size]) -> Bool {
  is_covered(play, travelers, cast) and has_one_role_a_scene(play, cast) and has_time(play, cast)
}

// Every role gets exactly one actor, who knows it and is traveling.
pub spec fn is_covered(play: Play, travelers: [Traveler], cast: [Size]) -> Bool {
  cast.size == play.roles.size and every at, role in play.roles {
    cast[at] < travelers.size and travelers[cast[at]].parts.has(role.id)
  }
}

// How many roles have their confirmed actors.
pub spec fn kept(confirmed: [Size?], cast: [Size]) -> Int {
  range_list(0, confirmed.size).count(at => at < cast.size and confirmed[at] == cast[at])
}

pub spec fn keeps_all(confirmed: [Size?], cast: [Size]) -> Bool {
  cast.size == confirmed.size
    and every at, actor in confirmed { actor is none or actor == cast[at] }
}

// Everyone in the cast has a role that's confirmed for them, or that nobody else in it could add to
// their own.
pub spec fn needs_everyone(
  play: Play,
  travelers: [Traveler],
  confirmed: [Size?],
  cast: [Size],
) -> Bool {
  cast.size == play.roles.size == confirmed.size and every actor in cast {
    any at, role in play.roles {
      cast[at] == actor
        and (confirmed[at] == actor or every other in cast {
          other == actor or not could_add(play, travelers, cast, other, role)
        })
    }
  }
}

// No role could go back to its confirmed actor, with the rest of the cast left as it is.
pub spec fn has_no_needless_changes(
  play: Play,
  travelers: [Traveler],
  confirmed: [Size?],
  cast: [Size],
) -> Bool {
  cast.size == play.roles.size == confirmed.size and every at, role in play.roles {
    if confirmed[at] is some(actor) and actor != cast[at] {
      not could_add(play, travelers, cast, actor, role)
    }
  }
}

pub spec fn could_add(
  play: Play,
  travelers: [Traveler],
  cast: [Size],
  actor: Size,
  role: Role,
) -> Bool {
  cast.size == play.roles.size
    and actor < travelers.size
    and travelers[actor].parts.has(role.id)
    and every at, own in play.roles {
      if cast[at] == actor {
        not share_a_scene(play.scenes, role, own)
          and has_time_to_change(play.scenes, role, own)
          and has_time_to_change(play.scenes, own, role)
      }
    }
}

// The cast would be valid if the traveler who has the role at `learned` knew it.
pub spec fn is_valid_once_learned(
  play: Play,
  travelers: [Traveler],
  cast: [Size],
  learned: Size,
) -> Bool {
  has_one_role_a_scene(play, cast)
    and has_time(play, cast)
    and learned < cast.size
    and every at, role in play.roles {
      cast[at] < travelers.size and (at == learned or travelers[cast[at]].parts.has(role.id))
    }
}

// The cast keeps all three rules among these `roles`, whatever it does with the others.
pub spec fn covers(play: Play, travelers: [Traveler], cast: [Size], roles: [Size]) -> Bool {
  cast.size == play.roles.size
    and every at in roles {
      at < cast.size
        and cast[at] < travelers.size
        and travelers[cast[at]].parts.has(play.roles[at].id)
    }
    and every a in roles {
      every b in roles {
        if a != b and cast[a] == cast[b] {
          not share_a_scene(play.scenes, play.roles[a], play.roles[b])
            and has_time_to_change(play.scenes, play.roles[a], play.roles[b])
        }
      }
    }
}

// With this one left out, the travelers could cover the rest of `roles`.
pub spec fn is_in_the_way(play: Play, travelers: [Traveler], roles: [Size], role: Size) -> Bool {
  any cast: List<Size> {
    covers(play, travelers, cast, roles.filter(other => other != role))
  }
}

pub spec fn is_known_by_at_most(play: Play, travelers: [Traveler], limit: Int) -> Bool {
  every role in play.roles {
    travelers.count(traveler => traveler.parts.has(role.id)) <= limit
  }
}

// No actor plays two roles in the same scene.
pub spec fn has_one_role_a_scene(play: Play, cast: [Size]) -> Bool {
  every_double(play, cast, (first, second) => not share_a_scene(play.scenes, first, second))
}

// The time between an actor's different roles is never shorter than the costume change.
pub spec fn has_time(play: Play, cast: [Size]) -> Bool {
  every_double(play, cast, (first, second) => has_time_to_change(play.scenes, first, second))
}

// Whether `holds` is true of every two roles that have the same actor, in both orders.
pub spec fn every_double(play: Play, cast: [Size], holds: fn(Role, Role) -> Bool) -> Bool {
  cast.size == play.roles.size and every a, first in play.roles {
    every b, second in play.roles {
      if a != b and cast[a] == cast[b] { holds(first, second) }
    }
  }
}

pub spec fn share_a_scene(scenes: [Scene], first: Role, second: Role) -> Bool {
  any scene in scenes {
    scene.role_ids.has(first.id) and scene.role_ids.has(second.id)
  }
}

// From the end of any scene of `from` to the start of any later scene of `to`.
pub spec fn has_time_to_change(scenes: [Scene], from: Role, to: Role) -> Bool {
  every later in 0..scenes.size {
    every earlier in 0..later {
      if scenes[earlier].role_ids.has(from.id) and scenes[later].role_ids.has(to.id) {
        scenes[earlier + 1..later].sum(scene => scene.seconds) >= to.change_seconds
      }
    }
  }
}
