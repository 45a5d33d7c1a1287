// Finds the cast that keeps the most roles with their confirmed actors.
//
// It pins each role to its confirmed actor, and casts the others around those. If that gets stuck
// on a knot, one of the knot's roles has to change, so each is unpinned in turn. Knots are
// remembered, which settles most choices without casting anything.
import ./clashes { Clashes }
import ./pins { Pins }
import ./search { Budget, Options }

pub data Mended { cast: List<Size>, has_fewest_changes: Bool }

type Answer = found(List<Size>) | impossible | gave_up

// How many of the pinned roles have those actors in `cast`.
pub fn kept(pinned: Pins, cast: [Size]) -> Size {
  var count: Size = 0
  for role, pin in pinned {
    if pin == cast[role] { count += 1 }
  }

  count
}

// Returns none if the play can't be cast, or if the steps ran out before any cast was found.
pub fn mend(clashes: Clashes, options: Options, confirmed: Pins, steps: Int) -> Mended? {
  var budget = Budget { steps }, knots = List<List<Size>>()
  pinned = possible(options, confirmed)
  held = List.filled(options.size, false)
  :found(first) = untie(clashes, options, pinned, held, 0, edit knots, edit budget) else return none

  // Each cast is better than the last, so there's a fair one to show if the steps run out.
  var best = copy first
  loop {
    match untie(clashes, options, pinned, held, kept(pinned, best) + 1, edit knots, edit budget) {
      :found(better) => best = better
      :impossible => return Mended { cast: best, has_fewest_changes: true }
      :gave_up => return Mended { cast: best, has_fewest_changes: false }
    }
  }
}

// Finds any cast that keeps at least `goal` of the confirmed roles.
pub fn keeping(
  clashes: Clashes,
  options: Options,
  confirmed: Pins,
  goal: Int,
  edit budget: Budget,
) -> List<Size>? {
  if goal == 0 {
    :found(cast) = search.solve_all(clashes, options, edit budget) else return none
    return cast
  }

  var knots = List<List<Size>>()
  pinned = possible(options, confirmed)
  held = List.filled(options.size, false)
  :found(cast) =
    untie(clashes, options, pinned, held, goal, edit knots, edit budget) else return none
  cast
}

// The confirmed roles whose actors could still play them.
fn possible(options: Options, confirmed: Pins) -> Pins {
  List.filled_by(options.size, role => {
    if confirmed[role] is some(actor) and options[role].has(actor) { actor } else { none }
  })
}

// Looks for a cast that keeps at least `goal` of the pins, among them all those that are `held`.
fn untie(
  clashes: Clashes,
  options: Options,
  pinned: Pins,
  take held: List<Bool>,
  goal: Int,
  edit knots: List<List<Size>>,
  edit budget: Budget,
) -> Answer {
  tied = still_tied(knots, pinned, held)
  if most_kept(pinned, tied) < goal { return :impossible }
  if budget.is_spent() { return :gave_up }
  budget.spend(2 * pinned.size + 2 * knots.size + 10 * tied.size)

  choices = if tied.first() is some(shortest) {
    copy shortest
  } else {
    match pins.cast_around(clashes, options, pinned, edit budget) {
      :found(cast) => return :found(cast)
      :gave_up => return :gave_up
      :stuck(knot) => {
        knots.push(knot)
        knot.filter(role => not held[role])
      }
    }
  }

  for role in choices {
    var fewer = copy pinned
    fewer[role] = none

    // allow(may-not-terminate): each call has one pin fewer.
    answer = untie(clashes, options, fewer, copy held, goal, edit knots, edit budget)
    if answer is not :impossible { return answer }
    held[role] = true
  }

  :impossible
}

// The knots whose roles are all still pinned, shortest first. A held role is left out of its knot,
// since it can't be the one that changes.
fn still_tied(knots: [List<Size>], pinned: Pins, held: [Bool]) -> List<List<Size>> {
  var tied = List<List<Size>>()
  for knot in knots {
    if knot.all(role => pinned[role] is not none) { tied.push(knot.filter(role => not held[role])) }
  }

  tied.sort_by(knot => knot.size)
  tied
}

// Knots that have no role in common each cost a pin.
fn most_kept(pinned: Pins, knots: [List<Size>]) -> Int {
  var is_unused = pinned.map(pin => pin is not none)
  var most: Int = is_unused.count(each => each)
  for knot in knots {
    if knot.all(role => is_unused[role]) {
      for role in knot { is_unused[role] = false }
      most -= 1
    }
  }

  most
}
