// Takes out of a cast the changes and the actors that it plainly doesn't need.
//
// The searches before this can run out with an easy gain left. Doubling, for one, can spend all of
// its steps on one actor, and never reach another who is easy to do without.
import ./clashes { Clashes }
import ./pins { Pins }
import ./rules
import ./search { Options }

// ## What's needless

// The actor doesn't have this role, but knows it, and has none that clashes with it.
pub spec fn could_add(
  clashes: Clashes,
  options: Options,
  cast: [Size],
  actor: Size,
  role: Size,
) -> Bool {
  role < cast.size
    and cast.size == options.size
    and actor != cast[role]
    and options[role].has(actor)
    and every own in 0..cast.size { cast[own] != actor or not clashes.between(role, own) }
}

pub spec fn is_stand_in(
  clashes: Clashes,
  options: Options,
  cast: [Size],
  role: Size,
  other: Size,
) -> Bool {
  cast.has(other) and could_add(clashes, options, cast, other, role)
}

pub spec fn can_go_back(
  clashes: Clashes,
  options: Options,
  confirmed: Pins,
  cast: [Size],
  role: Size,
) -> Bool {
  role < confirmed.size == cast.size
    and confirmed[role] is some(actor)
    and could_add(clashes, options, cast, actor, role)
}

pub spec fn has_no_needless_changes(
  clashes: Clashes,
  options: Options,
  confirmed: Pins,
  cast: [Size],
) -> Bool {
  every role in 0..cast.size { not can_go_back(clashes, options, confirmed, cast, role) }
}

pub spec fn needs_everyone(
  clashes: Clashes,
  options: Options,
  confirmed: Pins,
  cast: [Size],
) -> Bool {
  confirmed.size == cast.size and every actor in cast {
    any role in 0..cast.size {
      cast[role] == actor
        and (confirmed[role] == actor
          or every other in cast { not is_stand_in(clashes, options, cast, role, other) })
    }
  }
}

// ## Taking it out

// Gives a role back to its confirmed actor, if they're free to take it. Drops anyone who has a
// stand-in for each of their roles, and none that's confirmed for them. Either can make room for
// the other. It needs no budget, as each round has one change fewer, or else one actor fewer.
pub fn drop_changes_and_actors(
  clashes: Clashes,
  options: Options,
  confirmed: Pins,
  first: [Size],
) -> List<Size> {
  proved require search.fits_all(clashes, options, first), confirmed.size == options.size
  claim search.fits_all(clashes, options, result)
  claim needs_everyone(clashes, options, confirmed, result)
  claim has_no_needless_changes(clashes, options, confirmed, result)
  claim every role, actor in first { confirmed[role] != actor or result[role] == actor }
  claim rules.kept(confirmed, result) >= rules.kept(confirmed, first)

  var cast = copy first
  loop {
    if needless_change(clashes, options, confirmed, cast) is some((role, actor)) {
      cast[role] = actor
      continue
    }

    roles = search.up_to(cast.size)
    stand_ins = List.filled_by(cast.size, role => {
      if confirmed[role] == cast[role] { none } else { stand_in(clashes, options, cast, role) }
    })

    spare = cast.first_where(
      actor => roles.all(role => cast[role] != actor or stand_ins[role] is not none)
    ) else return cast
    cast = List.filled_by(cast.size, role => {
      if cast[role] == spare and stand_ins[role] is some(other) { other } else { cast[role] }
    })
  }
}

// A role that could go back to its confirmed actor, and that actor.
fn needless_change(
  clashes: Clashes,
  options: Options,
  confirmed: Pins,
  cast: [Size],
) -> (Size, Size)? {
  proved require cast.size == options.size == confirmed.size
  claim if result is some((role, actor)) {
    can_go_back(clashes, options, confirmed, cast, role) and confirmed[role] == actor
  } else {
    has_no_needless_changes(clashes, options, confirmed, cast)
  }

  for role, pin in confirmed {
    actor = pin else continue
    if can_add(clashes, options, cast, actor, role) { return (role, actor) }
  }

  none
}

// Someone else in the cast who could add this role to their own.
fn stand_in(clashes: Clashes, options: Options, cast: [Size], role: Size) -> Size? {
  proved require role < cast.size, cast.size == options.size
  claim if result is some(other) { is_stand_in(clashes, options, cast, role, other) }
  claim if result is none {
    every other in cast { not is_stand_in(clashes, options, cast, role, other) }
  }

  cast.first_where(other => can_add(clashes, options, cast, other, role))
}

fn can_add(clashes: Clashes, options: Options, cast: [Size], actor: Size, role: Size) -> Bool {
  proved require role < cast.size, cast.size == options.size
  claim result == could_add(clashes, options, cast, actor, role)

  if actor == cast[role] or not options[role].has(actor) { return false }
  for own, holder in cast {
    if holder == actor and clashes.has(role, own) { return false }
  }

  true
}
