// Leaves out of a list of stuck roles those that aren't in the way.
import ./clashes { Clashes }
import ./effort
import ./search { Budget, Options }

// `is_complete` is false if the steps ran out, and then some of the roles may be blameless.
pub data Blame { roles: List<Size>, is_complete: Bool }

// Without this role, the rest of `roles` could be cast.
pub spec fn is_in_the_way(clashes: Clashes, options: Options, roles: [Size], role: Size) -> Bool {
  any cast: List<Size> { fits_without(clashes, options, roles, role, cast) }
}

spec fn are_in_the_way(
  clashes: Clashes,
  options: Options,
  roles: [Size],
  guilty: Set<Size>,
) -> Bool {
  every role in guilty { is_in_the_way(clashes, options, roles, role) }
}

pub spec fn fits_without(
  clashes: Clashes,
  options: Options,
  roles: [Size],
  left_out: Size,
  cast: [Size],
) -> Bool {
  cast.size == options.size
    and every role in roles {
      role < options.size and (role == left_out or options[role].has(cast[role]))
    }
    and every a in roles {
      every b in roles {
        if a != left_out and b != left_out and clashes.between(a, b) { cast[a] != cast[b] }
      }
    }
}

// Tries to cast the others without each role in turn. The roles that are left keep their order.
pub fn narrow(clashes: Clashes, options: Options, stuck: [Size], steps: Int) -> Blame {
  proved require search.are_roles(stuck, options.size), search.is_hopeless(clashes, options, stuck)
  claim search.are_roles(result.roles, options.size)
  claim search.is_hopeless(clashes, options, result.roles)
  claim if result.is_complete {
    every role in result.roles { is_in_the_way(clashes, options, result.roles, role) }
  }

  claim every choices: Size {
    if effort.has_at_most(options, choices) and steps > effort.to_narrow(options.size, choices) {
      result.is_complete
    }
  }

  proof pigeonhole_in_range(stuck, role => role, 0, options.size)
  var roles = copy stuck, guilty = Set<Size>(), budget = Budget { steps }

  // A role with few clashes and many actors is the likeliest to be blameless.
  in_turn =
    stuck.sorted_by(role => stuck.count(other => clashes.has(role, other)) - options[role].size)
  for at, role in in_turn {
    invariant search.are_roles(roles, options.size) and search.is_hopeless(clashes, options, roles)
    invariant every each in roles { guilty.has(each) or in_turn[at..].has(each) }
    invariant are_in_the_way(clashes, options, roles, guilty)
    invariant every choices: Size {
      if effort.has_at_most(options, choices) {
        steps - budget.steps <= at * effort.to_decide(options.size, choices)
      }
    }

    if guilty.has(role) or not roles.has(role) { continue }

    match search.solve_some(clashes, options, roles.filter(each => each != role), edit budget) {
      :found(cast) => convict(clashes, options, roles, role, cast, edit guilty)
      :stuck(fewer) => roles.retain(each => fewer.has(each))
      :gave_up => return Blame { roles, is_complete: false }
    }
  }

  Blame { roles, is_complete: true }
}

// `cast` shows that `role` is in the way. If only one other role keeps it from one of its actors,
// that actor could change over, which shows the same of the other role without a search.
fn convict(
  clashes: Clashes,
  options: Options,
  roles: [Size],
  role: Size,
  cast: [Size],
  edit guilty: Set<Size>,
) {
  proved require fits_without(clashes, options, roles, role, cast), roles.has(role)
  proved require are_in_the_way(clashes, options, roles, guilty)
  claim are_in_the_way(clashes, options, roles, guilty)
  claim guilty.has(role) and every each in old guilty { guilty.has(each) }

  guilty.add(role)
  for actor in options[role] {
    [rival] = roles.filter(other => cast[other] == actor and clashes.has(role, other)) else continue
    if guilty.has(rival) { continue }

    var changed = copy cast
    changed[role] = actor

    // allow(may-not-terminate): each call has one more role that's guilty.
    convict(clashes, options, roles, rival, changed, edit guilty)
  }
}
