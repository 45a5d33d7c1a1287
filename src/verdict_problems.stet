// What's wrong with a confirmed cast, given the play and the travelers as they now are.
part of verdict

pub type Reason = not_traveling | does_not_know | same_scene | no_time_to_change
pub data Problem { reason: Reason, actor: Named, roles: List<Named> }

pub fn problems(play: Play, travelers: [Traveler], confirmed: Confirmed) -> List<Problem> {
  require has_unique_ids(play, travelers)
  claim promises.lists_problems(play, travelers, confirmed, result)
  claim result.is_empty() == promises.is_sound(play, travelers, confirmed)

  var found = role_problems(play, travelers, confirmed)
  found.append(pair_problems(play, confirmed))
  found
}

fn role_problems(play: Play, travelers: [Traveler], confirmed: Confirmed) -> List<Problem> {
  proved require promises.has_unique_ids(play, travelers)
  claim every problem in result {
    promises.is_role_problem(play, travelers, confirmed, problem)
  }

  claim every role in play.roles { promises.reports_role(travelers, confirmed, result, role) }

  var found = List<Problem>()
  for role in play.roles {
    actor = confirmed.get(role.id) else continue
    reason = why_not_play(travelers, actor.id, role) else continue
    found.push(Problem { reason, actor, roles: [named(role)] })
  }

  found
}

fn why_not_play(travelers: [Traveler], actor_id: Int, role: plays.Role) -> Reason? {
  traveler = travelers.first_where(each => each.id == actor_id) else return :not_traveling
  if traveler.parts.has(role.id) { none } else { :does_not_know }
}

fn pair_problems(play: Play, confirmed: Confirmed) -> List<Problem> {
  claim every problem in result { promises.is_pair_problem(play, confirmed, problem) }
  claim every b, second in play.roles {
    every a in 0..b {
      promises.reports_pair(play, confirmed, result, play.roles[a], second)
    }
  }

  timed = timings(play)
  proof same_doubles(play, timed)
  proof same_meetings(play, timed)
  var found = List<Problem>()
  for a, first in play.roles {
    invariant every problem in found { promises.is_pair_problem(play, confirmed, problem) }
    invariant reports_pairs_before(play, confirmed, found, a)

    actor = confirmed.get(first.id) else continue
    for b in a + 1..play.roles.size {
      invariant every problem in found { promises.is_pair_problem(play, confirmed, problem) }
      invariant reports_pairs_before(play, confirmed, found, a)
      invariant every done in a + 1..b {
        promises.reports_pair(play, confirmed, found, first, play.roles[done])
      }

      second = play.roles[b]
      if confirmed.get(second.id)?.id != actor.id { continue }

      reason = why_not_double(timed.scenes, timed.roles[a], timed.roles[b]) else continue
      found.push(Problem { reason, actor, roles: [named(first), named(second)] })
    }
  }

  found
}

fn why_not_double(scenes: [rules.Scene], first: rules.Role, second: rules.Role) -> Reason? {
  if clashes.meet(scenes, first, second) { return :same_scene }
  if clashes.is_rushed(scenes, first, second) or clashes.is_rushed(scenes, second, first) {
    return :no_time_to_change
  }

  none
}
