// What a verdict promises the director, in the terms that they read it in: the play as it's
// performed at the stop, and the ids and names in the reply.
//
// This says the spec's rules again on purpose. casting/rules.stet is about a copy of the play, and
// about positions, so a slip in making that copy or in reading the answer back wouldn't show there.
// Here a cast is a list that has the member id of each role's actor.
import ./name
import ./plays { Play, Role, Scene }
import ./verdict { BlockedRole, Change, Confirmed, Named, Part, Problem, Rescue, Traveler }

pub spec fn has_unique_ids(play: Play, travelers: [Traveler]) -> Bool {
  play.roles.all_distinct(role => role.id) and travelers.all_distinct(traveler => traveler.id)
}

// ## The play at a stop

// It's the saved play, except that an interval that's longer than the limit lasts just the limit.
pub spec fn is_performance(performed: Play, saved: Play, limit: Int?) -> Bool {
  performed.id == saved.id
    and performed.title == saved.title
    and identical(performed.roles, saved.roles)
    and performed.scenes.size == saved.scenes.size
    and every at, scene in saved.scenes {
      identical(performed.scenes[at].role_ids, scene.role_ids)
        and performed.scenes[at].seconds == seconds_under(limit, scene)
    }
}

pub spec fn seconds_under(limit: Int?, scene: Scene) -> Int {
  if limit is some(longest) and scene.role_ids.is_empty() and scene.seconds > longest {
    longest
  } else {
    scene.seconds
  }
}

pub spec fn running_seconds(play: Play) -> Int { play.scenes.sum(scene => scene.seconds) }

// The time for which someone is on stage.
pub spec fn acted_seconds(play: Play) -> Int {
  play.scenes.sum(scene => if scene.role_ids.is_empty() { 0 } else { scene.seconds })
}

// ## The three rules

pub spec fn is_valid(play: Play, travelers: [Traveler], actors: [Int]) -> Bool {
  actors.size == play.roles.size
    and every at, role in play.roles { knows(travelers, actors[at], role) }
    and doubles_safely(play, actors)
}

pub spec fn doubles_safely(play: Play, actors: [Int]) -> Bool {
  actors.size == play.roles.size and every a, first in play.roles {
    every b, second in play.roles {
      if a != b and actors[a] == actors[b] { can_follow(play.scenes, first, second) }
    }
  }
}

pub spec fn knows(travelers: [Traveler], actor: Int, role: Role) -> Bool {
  any traveler in travelers { traveler.id == actor and traveler.parts.has(role.id) }
}

// The two are never in one scene, and there's always time to change from the one into the other.
pub spec fn can_follow(scenes: [Scene], from: Role, to: Role) -> Bool {
  every later, scene in scenes {
    if scene.role_ids.has(to.id) {
      not scene.role_ids.has(from.id) and every earlier in 0..later {
        if scenes[earlier].role_ids.has(from.id) {
          scenes[earlier + 1..later].sum(between => between.seconds) >= to.change_seconds
        }
      }
    }
  }
}

// ## A play that can go on

// The cast lists the play's roles in order, under the right names, and keeps the rules.
pub spec fn is_staged(play: Play, travelers: [Traveler], cast: [Part]) -> Bool {
  is_valid(play, travelers, cast.map(part => part.actor.id)) and every at, part in cast {
    names_role(part.role, play.roles[at])
      and any traveler in travelers { names_actor(part.actor, traveler) }
  }
}

// Everyone in the cast has a role that's confirmed for them, or that nobody else in it could add to
// their own.
pub spec fn needs_everyone(
  play: Play,
  travelers: [Traveler],
  confirmed: Confirmed,
  actors: [Int],
) -> Bool {
  actors.size == play.roles.size and every actor in actors {
    any at, role in play.roles {
      actors[at] == actor
        and (is_confirmed(confirmed, role.id, actor) or every other in actors {
          other == actor or not could_add(play, travelers, actors, other, role)
        })
    }
  }
}

pub spec fn could_add(
  play: Play,
  travelers: [Traveler],
  actors: [Int],
  actor: Int,
  role: Role,
) -> Bool {
  actors.size == play.roles.size and knows(travelers, actor, role) and every at, own in play.roles {
    if actors[at] == actor {
      can_follow(play.scenes, own, role) and can_follow(play.scenes, role, own)
    }
  }
}

// ## A confirmed cast

pub spec fn is_confirmed(confirmed: Confirmed, role_id: Int, actor: Int) -> Bool {
  confirmed.get(role_id) is some(named) and named.id == actor
}

// How many roles have their confirmed actors.
pub spec fn kept(play: Play, confirmed: Confirmed, actors: [Int]) -> Int {
  range_list(0, play.roles.size)
    .count(at => at < actors.size and is_confirmed(confirmed, play.roles[at].id, actors[at]))
}

pub spec fn has_fewest_changes(
  play: Play,
  travelers: [Traveler],
  confirmed: Confirmed,
  actors: [Int],
) -> Bool {
  every other: List<Int> {
    if is_valid(play, travelers, other) {
      kept(play, confirmed, other) <= kept(play, confirmed, actors)
    }
  }
}

// No role could go back to its confirmed actor, with the rest of the cast left as it is.
pub spec fn has_no_needless_changes(
  play: Play,
  travelers: [Traveler],
  confirmed: Confirmed,
  actors: [Int],
) -> Bool {
  actors.size == play.roles.size and every at, role in play.roles {
    if confirmed.get(role.id) is some(named) and named.id != actors[at] {
      not could_add(play, travelers, actors, named.id, role)
    }
  }
}

// The changes are just the parts of the cast that aren't confirmed.
pub spec fn lists_changes(confirmed: Confirmed, cast: [Part], changes: [Change]) -> Bool {
  every change in changes {
    any part in cast { is_change(confirmed, part, change) }
  }
    and every part in cast {
      is_confirmed(confirmed, part.role.id, part.actor.id)
        or any change in changes { is_change(confirmed, part, change) }
    }
}

pub spec fn is_change(confirmed: Confirmed, part: Part, change: Change) -> Bool {
  not is_confirmed(confirmed, part.role.id, part.actor.id)
    and change.role == part.role
    and change.from == confirmed.get(part.role.id)
    and change.to == part.actor
}

pub spec fn has_no_open_roles(play: Play, confirmed: Confirmed) -> Bool {
  every role in play.roles { confirmed.has(role.id) }
}

// The confirmed roles keep the three rules, whatever happens to the open ones.
pub spec fn is_sound(play: Play, travelers: [Traveler], confirmed: Confirmed) -> Bool {
  every a, first in play.roles {
    if confirmed.get(first.id) is some(actor) {
      knows(travelers, actor.id, first) and every b, second in play.roles {
        if a != b and is_confirmed(confirmed, second.id, actor.id) {
          can_follow(play.scenes, first, second)
        }
      }
    }
  }
}

// ## Its problems

pub spec fn lists_problems(
  play: Play,
  travelers: [Traveler],
  confirmed: Confirmed,
  problems: [Problem],
) -> Bool {
  every problem in problems {
    is_role_problem(play, travelers, confirmed, problem)
      or is_pair_problem(play, confirmed, problem)
  }
    and every role in play.roles { reports_role(travelers, confirmed, problems, role) }
    and every b, second in play.roles {
      every a in 0..b {
        reports_pair(play, confirmed, problems, play.roles[a], second)
      }
    }
}

pub spec fn is_role_problem(
  play: Play,
  travelers: [Traveler],
  confirmed: Confirmed,
  problem: Problem,
) -> Bool {
  problem.roles.size == 1 and any role in play.roles {
    names_role(problem.roles[0], role)
      and confirmed.get(role.id) == problem.actor
      and not knows(travelers, problem.actor.id, role)
      and if any traveler in travelers { traveler.id == problem.actor.id } {
        problem.reason is :does_not_know
      } else {
        problem.reason is :not_traveling
      }
  }
}

pub spec fn is_pair_problem(play: Play, confirmed: Confirmed, problem: Problem) -> Bool {
  problem.roles.size == 2 and any b, second in play.roles {
    any a in 0..b {
      names_role(problem.roles[0], play.roles[a])
        and names_role(problem.roles[1], second)
        and confirmed.get(play.roles[a].id) == problem.actor
        and is_bad_double(play, confirmed, play.roles[a], second)
        and if are_in_one_scene(play.scenes, play.roles[a], second) {
          problem.reason is :same_scene
        } else {
          problem.reason is :no_time_to_change
        }
    }
  }
}

pub spec fn is_bad_double(play: Play, confirmed: Confirmed, first: Role, second: Role) -> Bool {
  confirmed.get(first.id) is some(actor)
    and is_confirmed(confirmed, second.id, actor.id)
    and not (can_follow(play.scenes, first, second) and can_follow(play.scenes, second, first))
}

pub spec fn are_in_one_scene(scenes: [Scene], first: Role, second: Role) -> Bool {
  any scene in scenes {
    scene.role_ids.has(first.id) and scene.role_ids.has(second.id)
  }
}

// If the role has a problem, it's one of these.
pub spec fn reports_role(
  travelers: [Traveler],
  confirmed: Confirmed,
  problems: [Problem],
  role: Role,
) -> Bool {
  if confirmed.get(role.id) is some(actor) and not knows(travelers, actor.id, role) {
    any problem in problems { problem.roles.size == 1 and problem.roles[0].id == role.id }
  }
}

pub spec fn reports_pair(
  play: Play,
  confirmed: Confirmed,
  problems: [Problem],
  first: Role,
  second: Role,
) -> Bool {
  if is_bad_double(play, confirmed, first, second) {
    any problem in problems {
      problem.roles.size == 2
        and problem.roles[0].id == first.id
        and problem.roles[1].id == second.id
    }
  }
}

// ## A play that can't

// The cast keeps the rules among the blocked roles, whatever it does with the others.
pub spec fn covers(
  play: Play,
  travelers: [Traveler],
  actors: [Int],
  blocked: [BlockedRole],
) -> Bool {
  actors.size == play.roles.size
    and every at, role in play.roles {
      if is_listed(blocked, role) { knows(travelers, actors[at], role) }
    }
    and every a, first in play.roles {
      every b, second in play.roles {
        if a != b
            and actors[a] == actors[b]
            and is_listed(blocked, first)
            and is_listed(blocked, second) {
          can_follow(play.scenes, first, second)
        }
      }
    }
}

// With any one of the blocked roles left out, the travelers could cover the rest.
pub spec fn has_no_blameless_roles(
  play: Play,
  travelers: [Traveler],
  blocked: [BlockedRole],
) -> Bool {
  every left_out in blocked {
    any actors: List<Int> {
      covers(play, travelers, actors, blocked.filter(each => each.role.id != left_out.role.id))
    }
  }
}

pub spec fn is_listed(blocked: [BlockedRole], role: Role) -> Bool {
  any each in blocked { each.role.id == role.id }
}

// It's one of the play's roles, with just the travelers who know it.
pub spec fn is_described(play: Play, travelers: [Traveler], blocked: BlockedRole) -> Bool {
  any role in play.roles { names_role(blocked.role, role) }
    and every named in blocked.known_by {
      any traveler in travelers {
        names_actor(named, traveler) and traveler.parts.has(blocked.role.id)
      }
    }
    and every traveler in travelers {
      if traveler.parts.has(blocked.role.id) {
        any named in blocked.known_by { names_actor(named, traveler) }
      }
    }
}

// ## Rescues

// The cast would be valid if the traveler who has the role at `learned` knew it.
pub spec fn is_valid_once_learned(
  play: Play,
  travelers: [Traveler],
  actors: [Int],
  learned: Int,
) -> Bool {
  doubles_safely(play, actors)
    and 0 <= learned < actors.size
    and any traveler in travelers { traveler.id == actors[learned] }
    and every at, role in play.roles { at == learned or knows(travelers, actors[at], role) }
}

pub spec fn works(play: Play, travelers: [Traveler], rescue: Rescue) -> Bool {
  any traveler in travelers { names_actor(rescue.actor, traveler) } and any at, role in play.roles {
    names_role(rescue.role, role) and any actors: List<Int> {
      is_valid_once_learned(play, travelers, actors, at) and actors[at] == rescue.actor.id
    }
  }
}

pub spec fn has_every_rescue(play: Play, travelers: [Traveler], rescues: [Rescue]) -> Bool {
  every actors: List<Int> {
    every at, role in play.roles {
      if is_valid_once_learned(play, travelers, actors, at) {
        any rescue in rescues { rescue.role.id == role.id and rescue.actor.id == actors[at] }
      }
    }
  }
}

// The rescue lists those of its role's languages that are new to its actor, once each.
pub spec fn has_its_languages(play: Play, travelers: [Traveler], rescue: Rescue) -> Bool {
  any role in play.roles {
    role.id == rescue.role.id and any traveler in travelers {
      traveler.id == rescue.actor.id
        and are_new(rescue.new_languages, role.languages, traveler.languages)
    }
  }
}

pub spec fn are_new(listed: [Text], needed: [Text], spoken: [Text]) -> Bool {
  listed.all_distinct(language => name.key(language))
    and every language in listed { needed.has(language) and not has_name(spoken, language) }
    and every language in needed { has_name(spoken, language) or has_name(listed, language) }
}

pub spec fn has_name(names: [Text], wanted: Text) -> Bool {
  any each in names { name.key(each) == name.key(wanted) }
}

pub spec fn has_easiest_first(rescues: [Rescue]) -> Bool {
  every later, rescue in rescues {
    every earlier in 0..later {
      rescues[earlier].new_languages.size <= rescue.new_languages.size
    }
  }
}

// ## Plays so small that a search never runs out

// Even trying every cast is quick.
pub spec fn is_small_enough_to_decide(play: Play, travelers: [Traveler]) -> Bool {
  (play.roles.size <= 10 and is_known_by_at_most(play, travelers, 2))
    or (play.roles.size <= 7 and is_known_by_at_most(play, travelers, 3))
}

// It's quick to do that once for each role, to find which are in the way.
pub spec fn is_small_enough_to_narrow(play: Play, travelers: [Traveler]) -> Bool {
  (play.roles.size <= 8 and is_known_by_at_most(play, travelers, 2))
    or (play.roles.size <= 6 and is_known_by_at_most(play, travelers, 3))
}

// It's quick to do that once for each role and each traveler who could learn it.
pub spec fn is_small_enough_to_list_rescues(play: Play, travelers: [Traveler]) -> Bool {
  play.roles.size <= 4 and travelers.size <= 4
}

pub spec fn is_known_by_at_most(play: Play, travelers: [Traveler], limit: Int) -> Bool {
  every role in play.roles {
    travelers.count(traveler => traveler.parts.has(role.id)) <= limit
  }
}

// ## Names

pub spec fn names_role(named: Named, role: Role) -> Bool {
  named.id == role.id and named.name == role.name
}

pub spec fn names_actor(named: Named, traveler: Traveler) -> Bool {
  named.id == traveler.id and named.name == traveler.name
}
