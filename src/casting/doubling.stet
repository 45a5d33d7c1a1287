// Doubles roles, so that a cast needs as few actors as it can.
import ./allowances
import ./clashes { Clashes }
import ./mending
import ./pins { Pins }
import ./rules
import ./search { Budget, Options }

// Someone else in the cast could add this role to their own.
pub spec fn is_stand_in(
  clashes: Clashes,
  options: Options,
  cast: [Size],
  role: Size,
  other: Size,
) -> Bool {
  role < cast.size
    and cast.size == options.size
    and other != cast[role]
    and cast.has(other)
    and options[role].has(other)
    and every own in 0..cast.size { cast[own] != other or not clashes.between(role, own) }
}

// This role isn't with its confirmed actor, who could add it to their own.
pub spec fn can_go_back(
  clashes: Clashes,
  options: Options,
  confirmed: Pins,
  cast: [Size],
  role: Size,
) -> Bool {
  role < cast.size
    and cast.size == options.size == confirmed.size
    and confirmed[role] is some(actor)
    and actor != cast[role]
    and options[role].has(actor)
    and every own in 0..cast.size { cast[own] != actor or not clashes.between(role, own) }
}

pub spec fn has_no_needless_changes(
  clashes: Clashes,
  options: Options,
  confirmed: Pins,
  cast: [Size],
) -> Bool {
  every role in 0..cast.size { not can_go_back(clashes, options, confirmed, cast, role) }
}

pub spec fn needs_everyone(
  clashes: Clashes,
  options: Options,
  confirmed: Pins,
  cast: [Size],
) -> Bool {
  confirmed.size == cast.size and every actor in cast {
    any role in 0..cast.size {
      cast[role] == actor
        and (confirmed[role] == actor
          or every other in cast { not is_stand_in(clashes, options, cast, role, other) })
    }
  }
}

// Returns a cast with the fewest actors, or the best that was found within its allowance. It keeps
// at least as many of the confirmed roles as `first` does, though perhaps not the same ones.
pub fn smallest_cast(
  clashes: Clashes,
  options: Options,
  confirmed: Pins,
  first: [Size],
) -> List<Size> {
  proved require search.fits_all(clashes, options, first), confirmed.size == options.size
  claim search.fits_all(clashes, options, result)
  claim rules.kept(confirmed, result) >= rules.kept(confirmed, first)
  claim if rules.keeps_all(confirmed, first) { rules.keeps_all(confirmed, result) }
  claim needs_everyone(clashes, options, confirmed, result)
  claim has_no_needless_changes(clashes, options, confirmed, result)

  var best = copy first, budget = Budget { steps: allowances.doubling }

  // Start with those who are already in the cast. That's quick, and gives the full search a lower
  // number to beat.
  in_cast = options.map(actors => actors.filter(actor => first.has(actor)))
  shrink(clashes, in_cast, confirmed, first, [], edit best, edit budget)
  shrink(clashes, options, confirmed, copy best, [], edit best, edit budget)
  proof keeps_all_too(confirmed, first, best)
  tidied(clashes, options, confirmed, best)
}

proof fn keeps_all_too(confirmed: Pins, first: [Size], cast: [Size]) {
  require cast.size == first.size, rules.kept(confirmed, cast) >= rules.kept(confirmed, first)
  claim if rules.keeps_all(confirmed, first) { rules.keeps_all(confirmed, cast) }
}

// The search can spend all of its steps on one actor, and never reach another who is easy to do
// without. So this drops anyone who has a stand-in for each of their roles, and none that's
// confirmed for them. It also gives a role back to its confirmed actor, if they're free to take it.
// Either can make room for the other. It needs no budget, as each round has one change fewer, or
// else one actor fewer.
fn tidied(clashes: Clashes, options: Options, confirmed: Pins, first: [Size]) -> List<Size> {
  proved require search.fits_all(clashes, options, first), confirmed.size == options.size
  claim search.fits_all(clashes, options, result)
  claim needs_everyone(clashes, options, confirmed, result)
  claim has_no_needless_changes(clashes, options, confirmed, result)
  claim every role, actor in first { confirmed[role] != actor or result[role] == actor }

  var cast = copy first
  loop {
    if needless_change(clashes, options, confirmed, cast) is some((role, actor)) {
      cast[role] = actor
      continue
    }

    roles = search.up_to(cast.size)
    stand_ins = List.filled_by(cast.size, role => {
      if confirmed[role] == cast[role] { none } else { stand_in(clashes, options, cast, role) }
    })

    spare = cast.first_where(
      actor => roles.all(role => cast[role] != actor or stand_ins[role] is not none)
    ) else return cast
    cast = List.filled_by(cast.size, role => {
      if cast[role] == spare and stand_ins[role] is some(other) { other } else { cast[role] }
    })
  }
}

// A role that could go back to its confirmed actor, and that actor.
fn needless_change(
  clashes: Clashes,
  options: Options,
  confirmed: Pins,
  cast: [Size],
) -> (Size, Size)? {
  proved require cast.size == options.size == confirmed.size
  claim if result is some((role, actor)) {
    can_go_back(clashes, options, confirmed, cast, role) and confirmed[role] == actor
  } else {
    has_no_needless_changes(clashes, options, confirmed, cast)
  }

  roles = search.up_to(cast.size)
  for role, pin in confirmed {
    actor = pin else continue
    if actor != cast[role]
        and options[role].has(actor)
        and roles.all(own => cast[own] != actor or not clashes.has(role, own)) {
      return (role, actor)
    }
  }

  none
}

fn stand_in(clashes: Clashes, options: Options, cast: [Size], role: Size) -> Size? {
  proved require role < cast.size, cast.size == options.size
  claim if result is some(other) { is_stand_in(clashes, options, cast, role, other) }
  claim if result is none {
    every other in cast { not is_stand_in(clashes, options, cast, role, other) }
  }

  roles = search.up_to(cast.size)
  cast.first_where(other => {
    other != cast[role]
      and options[role].has(other)
      and roles.all(own => cast[own] != other or not clashes.has(role, own))
  })
}

// Looks for a cast that's smaller than `best`, among those that use all of the `kept` actors. To be
// smaller than `cast` it has to leave out one of its actors, so each is left out in turn.
fn shrink(
  clashes: Clashes,
  options: Options,
  confirmed: Pins,
  cast: [Size],
  take kept: List<Size>,
  edit best: List<Size>,
  edit budget: Budget,
) {
  proved require confirmed.size == options.size
  claim best == old best or search.fits_all(clashes, options, best)
  claim rules.kept(confirmed, best) >= rules.kept(confirmed, old best)

  for actor in actors_of(cast) {
    if budget.is_spent() or kept.size >= actor_count(best) { return }
    if kept.has(actor) { continue }

    budget.spend_on(options)
    without = options.map(actors => actors.filter(other => other != actor))
    goal = mending.kept(confirmed, best)
    if mending.keeping(clashes, without, confirmed, goal, edit budget) is some(other) {
      if actor_count(other) < actor_count(best) { best = other }

      // allow(may-not-terminate): each call has one actor fewer.
      shrink(clashes, without, confirmed, other, copy kept, edit best, edit budget)
    }

    kept.push(actor)
  }
}

// Those with the fewest roles come first, as they're the easiest to do without.
fn actors_of(cast: [Size]) -> List<Size> {
  Set.of(cast).keys().sorted_by(actor => cast.count(each => each == actor))
}

fn actor_count(cast: [Size]) -> Size { Set.of(cast).size }
