// Gives each role one of its possible actors, so that roles that clash get different ones.
//
// That's list coloring, which has no fast method for every case. So the search has a budget, and
// says when it gave up. Any other answer is exact.
part search_proofs

import ./clashes { Clashes }
import ./effort
import ./shortage

// The actors who could play each role. The first is tried first.
pub type Options = List<List<Size>>

pub type Outcome =
  | found(List<Size>)  // A cast.
  | stuck(List<Size>)  // Roles that can't all be given an actor, whatever happens to the others.
  | gave_up

// Work is counted and not timed, so the same question always gets the same answer.
pub data Budget { steps: Int }

pub fn Budget.spend(edit self, steps: Size) {
  if @steps > 0 { @steps -= steps }
}

// Pays for making one copy of `options`.
pub fn Budget.spend_on(edit self, options: Options) {
  claim every choices: Size {
    if effort.has_at_most(options, choices) { old @steps - @steps <= options.size * (choices + 20) }
  }

  @spend(options.sum(actors => actors.size + 20))
}

pub fn Budget.is_spent(self) -> Bool { @steps <= 0 }

// Whether `cast` will do as far as `roles` go.
pub spec fn fits(clashes: Clashes, options: Options, roles: [Size], cast: [Size]) -> Bool {
  cast.size == options.size
    and every role in roles { role < options.size and options[role].has(cast[role]) }
    and every a in roles {
      every b in roles {
        if clashes.between(a, b) { cast[a] != cast[b] }
      }
    }
}

pub spec fn fits_all(clashes: Clashes, options: Options, cast: [Size]) -> Bool {
  cast.size == options.size
    and every role, actors in options { actors.has(cast[role]) }
    and every a in 0..cast.size {
      every b in 0..cast.size {
        if clashes.between(a, b) { cast[a] != cast[b] }
      }
    }
}

pub spec fn is_hopeless(clashes: Clashes, options: Options, roles: [Size]) -> Bool {
  every cast: List<Size> { not fits(clashes, options, roles, cast) }
}

// Whether each of these is one of a play's `count` roles, and none is there twice.
pub spec fn are_roles(roles: [Size], count: Int) -> Bool {
  roles.all_distinct(role => role) and every role in roles { role < count }
}

pub fn solve_all(clashes: Clashes, options: Options, edit budget: Budget) -> Outcome {
  claim if result is :found(cast) { fits_all(clashes, options, cast) }
  claim if result is :stuck(roles) {
    are_roles(roles, options.size) and is_hopeless(clashes, options, roles)
  }

  claim if result is :gave_up { budget.is_spent() }
  claim every choices: Size {
    if effort.has_at_most(options, choices) {
      old budget.steps - budget.steps <= effort.to_decide(options.size, choices)
    }
  }

  roles = up_to(options.size)
  unknown = roles.filter(role => options[role].is_empty())
  if not unknown.is_empty() { return :stuck(unknown) }

  solve_some(clashes, options, roles, edit budget)
}

// Casts just these roles. What the cast has for any other role means nothing.
pub fn solve_some(
  clashes: Clashes,
  options: Options,
  roles: [Size],
  edit budget: Budget,
) -> Outcome {
  proved require are_roles(roles, options.size)
  claim if result is :found(cast) { fits(clashes, options, roles, cast) }
  claim if result is :stuck(stuck) {
    every role in stuck { roles.has(role) } and is_hopeless(clashes, options, stuck)
  }

  claim if result is :stuck(stuck) { are_roles(stuck, options.size) }
  claim if roles.is_empty() { result is :found(_) }
  claim if result is :gave_up { budget.is_spent() }
  claim every choices: Size {
    if effort.has_at_most(options, choices) {
      old budget.steps - budget.steps <= effort.to_decide(options.size, choices)
    }
  }

  proof pigeonhole_in_range(roles, each => each, 0, options.size)
  proof effort.fewer_are_quicker(roles.size, options.size, options.size)

  // Most plays that can't go on have a crowd that's too large, so look for that first.
  budget.spend(roles.size * roles.size)
  crowd = roles.filter(role => clashes.largest_crowd.has(role))
  if shortage.find(clashes, options, crowd, edit budget) is some(short) { return :stuck(short) }

  solve(clashes, options, roles, edit budget)
}

pub fn up_to(count: Size) -> List<Size> {
  claim every n: Size { result.has(n) == (n < count) }
  claim result.size == count and are_roles(result, count)

  List.filled_by(count, n => n)
}

// Casts the roles in `open`. What the cast has for any other role means nothing.
fn solve(clashes: Clashes, options: Options, open: [Size], edit budget: Budget) -> Outcome {
  proved require are_roles(open, options.size)
  claim if result is :found(cast) { fits(clashes, options, open, cast) }
  claim if result is :stuck(roles) {
    every role in roles { open.has(role) } and is_hopeless(clashes, options, roles)
  }

  claim if result is :stuck(roles) { are_roles(roles, options.size) }
  claim if open.is_empty() { result is :found(_) }
  claim if result is :gave_up { budget.is_spent() }
  claim every choices: Size {
    if effort.has_at_most(options, choices) {
      old budget.steps - budget.steps <= effort.to_search(open.size, options.size, choices)
    }
  }

  // Begin with the role that has the fewest actors, since a dead end shows there soonest.
  role = scarcest(clashes, options, open) else return :found(List.filled(options.size, 0))
  rest = open.filter(each => each != role)

  prove open.size <= options.size by { pigeonhole_in_range(open, each => each, 0, options.size) }
  prove rest.size == open.size - 1

  // Each actor is tried at most once, which is what limits the steps.
  spec var tries = 0
  var untried = copy options[role]
  var blamed: List<Size> = [role]
  while untried.first() is some(first) {
    invariant blamed.has(role) and every each in blamed { open.has(each) }
    invariant are_roles(blamed, options.size)
    invariant every each in untried { options[role].has(each) }
    invariant every cast: List<Size> {
      if fits(clashes, options, blamed, cast) { untried.has(cast[role]) }
    }

    invariant 0 <= tries <= options[role].size - untried.size
    invariant every choices: Size {
      if effort.has_at_most(options, choices) {
        old budget.steps - budget.steps
            <= effort.to_search_some(tries, open.size, options.size, choices)
          and old budget.steps - budget.steps <= effort.to_search(open.size, options.size, choices)
      }
    }

    proof effort.each_try_adds_up(tries, open.size, options.size)
    spec tries += 1
    actor = copy first
    if budget.is_spent() { return :gave_up }
    budget.spend(open.size * open.size)
    budget.spend_on(options)

    left = narrowed(clashes, options, role, actor)

    // allow(may-not-terminate): each call has one role fewer.
    match solve(clashes, left, rest, edit budget) {
      :gave_up => return :gave_up
      :found(others) => {
        var cast = copy others
        cast[role] = actor
        return :found(cast)
      }
      :stuck(roles) => {
        // If this choice took nothing from those roles, no other choice can help them.
        if not roles.any(each => clashes.has(role, each) and options[each].has(actor)) {
          return :stuck(roles)
        }

        // Anyone who is like this actor would get stuck in the same way.
        wider = merged(blamed, roles)
        proof rules_out(clashes, options, left, role, actor, roles, blamed, wider)
        blamed = wider
        untried.retain(other => not are_alike(options, roles, actor, other))
        suspects = merged(blamed, open)
        prove suspects.size <= options.size by {
          pigeonhole_in_range(suspects, each => each, 0, options.size)
        }

        if shortage.find(clashes, options, suspects, edit budget) is some(short) {
          return :stuck(short)
        }
      }
    }
  }

  :stuck(blamed)
}

// Of the roles that have the fewest actors, the one that clashes with the most others.
fn scarcest(clashes: Clashes, options: Options, open: [Size]) -> Size? {
  claim if result is some(role) { open.has(role) } else { open.is_empty() }

  fewest = try open.map(role => options[role].size).min()
  open.min_by(role => {
    if options[role].size > fewest { 1 } else { -open.count(other => clashes.has(role, other)) }
  })
}

// The options that are left once `actor` has `role`.
fn narrowed(clashes: Clashes, options: Options, role: Size, actor: Size) -> Options {
  claim result.size == options.size
  claim every at in 0..options.size {
    every other: Size {
      result[at].has(other)
        == (options[at].has(other) and not (other == actor and clashes.between(role, at)))
    }
  }

  claim every at in 0..options.size { result[at].size <= options[at].size }

  List.filled_by(options.size, at => {
    if clashes.has(role, at) {
      options[at].filter(other => other != actor)
    } else {
      copy options[at]
    }
  })
}

// Whether two actors could trade places in any cast of these roles.
fn are_alike(options: Options, roles: [Size], actor: Size, other: Size) -> Bool {
  roles.all(role => options[role].has(actor) == options[role].has(other))
}

fn merged(first: [Size], second: [Size]) -> List<Size> {
  claim every role: Size { result.has(role) == (first.has(role) or second.has(role)) }
  claim if first.all_distinct(role => role) and second.all_distinct(role => role) {
    result.all_distinct(role => role)
  }

  var both = copy first
  both.append(second.filter(role => not first.has(role)))
  both
}
