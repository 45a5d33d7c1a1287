// Finds roles that all clash with each other, and have too few actors between them. Trying actors
// one by one would take billions of steps to see that fifteen roles can't be played by fourteen.
import ./clashes { Clashes }
import ./effort
import ./search { Budget, Options }

// Looks among `candidates`, favoring the early ones. It may miss a shortage, but never invents one.
pub fn find(
  clashes: Clashes,
  options: Options,
  candidates: [Size],
  edit budget: Budget,
) -> List<Size>? {
  claim if result is some(roles) {
    every role in roles { candidates.has(role) } and search.is_hopeless(clashes, options, roles)
  }

  claim if result is some(roles) { roles.all_distinct(role => role) }
  claim every choices: Size {
    if effort.has_at_most(options, choices) and candidates.size <= options.size {
      old budget.steps - budget.steps <= effort.to_find_shortage(options.size, choices)
    }
  }

  var crowd = List<Size>()
  for role in candidates {
    if crowd.all(other => clashes.has(role, other)) { crowd.push(role) }
  }

  budget.spend(candidates.size * crowd.size)
  roles = try unmatched(options, crowd, edit budget)
  if not roles.all(role => candidates.has(role)) or not is_short(clashes, options, roles) {
    panic("the roles that a matching gets stuck on are always short of actors")
  }

  roles
}

fn is_short(clashes: Clashes, options: Options, roles: [Size]) -> Bool {
  claim if result { search.is_hopeless(clashes, options, roles) }

  for i, role in roles {
    if not roles[..i].all(other => clashes.has(role, other)) { return false }
  }

  var actors = Set<Size>()
  for role in roles { actors.extend(options[role]) }

  prove every cast: List<Size> {
    if search.fits(clashes, options, roles, cast) { roles.size <= actors.size }
  } by {
    pigeonhole(roles, role => cast.get(role) else 0, actors.keys())
  }

  actors.size < roles.size
}

// Gives each role of the crowd an actor of its own, by augmenting paths. If some role can't have
// one, returns it with the roles that hold the actors it could reach.
fn unmatched(options: Options, crowd: [Size], edit budget: Budget) -> List<Size>? {
  claim every choices: Size {
    if effort.has_at_most(options, choices) {
      old budget.steps - budget.steps <= crowd.size * effort.to_place(options.size, choices)
    }
  }

  var holders = Map<Size, Size>()
  for at, role in crowd {
    invariant every choices: Size {
      if effort.has_at_most(options, choices) {
        old budget.steps - budget.steps <= at * effort.to_place(options.size, choices)
      }
    }

    var asked = Set<Size>()
    is_placed = place(options, role, edit holders, edit asked)
    pay_for_asking(options, asked.keys(), edit budget)
    if not is_placed { return asked.keys() }
  }

  none
}

fn pay_for_asking(options: Options, asked: [Size], edit budget: Budget) {
  proved require asked.all_distinct(role => role)
  claim every choices: Size {
    if effort.has_at_most(options, choices) {
      old budget.steps - budget.steps <= effort.to_place(options.size, choices)
    }
  }

  for at, role in asked {
    invariant every choices: Size {
      if effort.has_at_most(options, choices) {
        old budget.steps - budget.steps <= at * (20 * choices)
      }
    }

    budget.spend(20 * options[role].size)
  }

  proof pigeonhole_in_range(asked, role => role, 0, options.size)
}

// Finds an actor for `role`, asking the roles that hold its actors to take others if need be.
fn place(
  options: Options,
  role: Size,
  edit holders: Map<Size, Size>,
  edit asked: Set<Size>,
) -> Bool {
  asked.add(role)
  if options[role].first_where(actor => not holders.has(actor)) is some(free) {
    holders[free] = role
    return true
  }

  for actor in options[role] {
    holder = copy (holders.get(actor) else panic("none of these actors is free"))

    // allow(may-not-terminate): no role is asked twice.
    if not asked.has(holder) and place(options, holder, edit holders, edit asked) {
      holders[actor] = role
      return true
    }
  }

  false
}
