// What's wrong with a confirmed cast, given the play and the travelers as they now are.
part of verdict

pub type Reason = not_traveling | does_not_know | same_scene | no_time_to_change
pub data Problem { reason: Reason, actor: Named, roles: List<Named> }

pub fn problems(play: Play, travelers: [Traveler], confirmed: Confirmed) -> List<Problem> {
  var found = role_problems(play, travelers, confirmed)
  found.append(pair_problems(play, confirmed))
  found
}

fn role_problems(play: Play, travelers: [Traveler], confirmed: Confirmed) -> List<Problem> {
  var found = List<Problem>()
  for role in play.roles {
    actor = confirmed.get(role.id) else continue
    reason = why_not_play(travelers, actor.id, role) else continue
    found.push(Problem { reason, actor, roles: [named(role)] })
  }

  found
}

fn why_not_play(travelers: [Traveler], actor_id: Int, role: plays.Role) -> Reason? {
  traveler = travelers.first_where(each => each.id == actor_id) else return :not_traveling
  if traveler.parts.has(role.id) { none } else { :does_not_know }
}

fn pair_problems(play: Play, confirmed: Confirmed) -> List<Problem> {
  timed = timings(play)
  var found = List<Problem>()
  for a, first in play.roles {
    actor = confirmed.get(first.id) else continue
    for b in a + 1..play.roles.size {
      second = play.roles[b]
      if confirmed.get(second.id)?.id != actor.id { continue }

      reason = why_not_double(timed.scenes, timed.roles[a], timed.roles[b]) else continue
      found.push(Problem { reason, actor, roles: [named(first), named(second)] })
    }
  }

  found
}

fn why_not_double(scenes: [rules.Scene], first: rules.Role, second: rules.Role) -> Reason? {
  if clashes.meet(scenes, first, second) { return :same_scene }
  if clashes.is_rushed(scenes, first, second) or clashes.is_rushed(scenes, second, first) {
    return :no_time_to_change
  }

  none
}
