// Finds the cast that keeps the most roles with their confirmed actors.
//
// It pins each role to its confirmed actor, and casts the others around those. If that gets stuck
// on a knot, one of the knot's roles has to change, so each is unpinned in turn. Knots are
// remembered, which settles most choices without casting anything. That can take too long to get
// anywhere near the confirmed cast, so nearby.stet gives it a close one to beat.
part mending_proofs

import ./allowances
import ./clashes { Clashes }
import ./nearby
import ./pins { Pins }
import ./rules
import ./search { Budget, Options }

pub data Proposal { cast: List<Size>, has_fewest_changes: Bool }

type Answer = found(List<Size>) | impossible | gave_up

// How many of the pinned roles have those actors in `cast`.
pub fn kept(pinned: Pins, cast: [Size]) -> Size {
  claim result == rules.kept(pinned, cast)

  var count: Size = 0
  for role, pin in pinned {
    if pin == cast[role] { count += 1 }
  }

  count
}

// Returns none if the play can't be cast, or if the steps ran out before any cast was found.
pub fn mend(
  clashes: Clashes,
  options: Options,
  confirmed: Pins,
  steps: allowances.Mending,
) -> Proposal? {
  proved require confirmed.size == options.size
  claim if result is some(mended) { search.fits_all(clashes, options, mended.cast) }
  claim if result is some(mended) and mended.has_fewest_changes {
    every cast: List<Size> {
      if search.fits_all(clashes, options, cast) {
        rules.kept(confirmed, cast) <= rules.kept(confirmed, mended.cast)
      }
    }
  }

  claim if steps.first_search > 0
      and pins.are_possible(options, confirmed)
      and pins.is_whole(clashes, confirmed) {
    result is some(mended) and mended.has_fewest_changes and rules.keeps_all(confirmed, mended.cast)
  }

  var best: List<Size>? = none, knots = List<List<Size>>()
  pinned = possible(options, confirmed)
  proof only_possible_are_kept(clashes, options, confirmed, pinned)

  // A short search settles most plays. The rest of it is of most use against a cast that's close.
  if improve(clashes, options, pinned, steps.first_search, edit best, edit knots) {
    return Proposal { cast: try best, has_fewest_changes: true }
  }

  if close_cast(clashes, options, confirmed, best, steps.trial_and_error) is some(close) {
    best = close
  }

  if best is none { return none }

  has_fewest_changes = improve(clashes, options, pinned, steps.last_search, edit best, edit knots)
  Proposal { cast: try best, has_fewest_changes }
}

// Looks for a cast that's close to the confirmed one, starting from one that's `known` if there is
// one. It may not be the closest.
pub fn close_cast(
  clashes: Clashes,
  options: Options,
  confirmed: Pins,
  known: List<Size>?,
  steps: Int,
) -> List<Size>? {
  proved require confirmed.size == options.size
  claim if result is some(cast) { search.fits_all(clashes, options, cast) }

  pinned = possible(options, confirmed)
  start: Pins = if known is some(cast) { cast.map(actor => some(actor)) } else { copy pinned }
  suggested = try nearby.suggest(clashes, options, pinned, start, steps)

  // With no open roles to search, this only checks it.
  var budget = Budget { steps: 0 }
  if suggested.size == options.size
      and pins.cast_around(clashes, options, possible(options, suggested), edit budget)
        is :found(cast) {
    return cast
  }

  panic("a suggestion is always a whole cast that fits")
}

// Replaces `best` with better casts, until it can show that there's none, and then returns true.
// Returns false if the steps run out first.
fn improve(
  clashes: Clashes,
  options: Options,
  pinned: Pins,
  steps: Int,
  edit best: List<Size>?,
  edit knots: List<List<Size>>,
) -> Bool {
  proved require pins.are_possible(options, pinned), are_knots(clashes, options, pinned, knots)
  proved require if best is some(cast) { search.fits_all(clashes, options, cast) }
  claim are_knots(clashes, options, pinned, knots)
  claim if best is some(cast) { search.fits_all(clashes, options, cast) }
  claim if result and best is some(found) {
    every cast: List<Size> {
      if search.fits_all(clashes, options, cast) {
        rules.kept(pinned, cast) <= rules.kept(pinned, found)
      }
    }
  }

  claim if steps > 0
      and old best is none
      and (old knots).is_empty()
      and pins.is_whole(clashes, pinned) {
    result and best is some(cast) and rules.keeps_all(pinned, cast)
  }

  var budget = Budget { steps }
  held = List.filled(options.size, false)
  loop {
    var goal = 0
    if best is some(cast) {
      proof keeps_every_pin(pinned, cast)
      goal = kept(pinned, cast) + 1
    }

    match untie(
      clashes,
      options,
      proof_only(pinned),
      pinned,
      held,
      goal,
      search.up_to(knots.size),
      edit knots,
      edit budget,
    ) {
      :found(better) => best = better
      :impossible => return true
      :gave_up => return false
    }
  }
}

// Finds any cast that keeps at least `goal` of the confirmed roles.
pub fn keeping(
  clashes: Clashes,
  options: Options,
  confirmed: Pins,
  goal: Int,
  edit budget: Budget,
) -> List<Size>? {
  proved require confirmed.size == options.size
  claim if result is some(cast) {
    search.fits_all(clashes, options, cast) and rules.kept(confirmed, cast) >= goal
  }

  if goal == 0 {
    :found(cast) = search.solve_all(clashes, options, edit budget) else return none
    return cast
  }

  var knots = List<List<Size>>()
  pinned = possible(options, confirmed)
  held = List.filled(options.size, false)
  :found(cast) = untie(
    clashes,
    options,
    proof_only(pinned),
    pinned,
    held,
    goal,
    [],
    edit knots,
    edit budget,
  ) else return none
  cast
}

// The confirmed roles whose actors could still play them.
fn possible(options: Options, confirmed: Pins) -> Pins {
  proved require confirmed.size == options.size
  claim is_possible_part(options, confirmed, result)

  List.filled_by(options.size, role => {
    if confirmed[role] is some(actor) and options[role].has(actor) { actor } else { none }
  })
}

// Looks for a cast that keeps at least `goal` of the pins, among them all those that are `held`.
// `all` has the pins that the search began with, and `suspects` has the positions of the knots that
// may still be tied.
fn untie(
  clashes: Clashes,
  options: Options,
  all: ProofOnly<Pins>,
  pinned: Pins,
  take held: List<Bool>,
  goal: Int,
  suspects: [Size],
  edit knots: List<List<Size>>,
  edit budget: Budget,
) -> Answer {
  proved require pins.are_possible(options, all), is_within(pinned, all), held.size == pinned.size
  proved require are_knots(clashes, options, all, knots)
  claim are_knots(clashes, options, all, knots)
  claim if result is :found(cast) {
    search.fits_all(clashes, options, cast) and rules.kept(pinned, cast) >= goal
  }

  claim if result is :impossible {
    every cast: List<Size> {
      not meets_goal(clashes, options, pinned, old held, goal, cast)
    }
  }

  claim if goal > pin_count(pinned) { result is :impossible }
  claim if goal == 0
      and (old knots).is_empty()
      and old budget.steps > 0
      and pins.is_whole(clashes, pinned) {
    result is :found(cast) and rules.keeps_all(pinned, cast)
  }

  var tied_at = still_tied(knots, suspects, pinned, edit budget), seen = knots.size
  tied = left_to_change(knots, tied_at, held, edit budget)
  if most_kept(pinned, tied) < goal { return :impossible }
  if budget.is_spent() { return :gave_up }
  budget.spend(2 * pinned.size)

  choices = if tied.first() is some(shortest) {
    copy shortest
  } else {
    match pins.cast_around(clashes, options, pinned, edit budget) {
      :found(cast) => return :found(cast)
      :gave_up => return :gave_up
      :stuck(knot) => {
        knots.push(knot)
        knot.filter(role => not held[role])
      }
    }
  }

  spec first_held = held
  prove every cast: List<Size> {
    if meets_goal(clashes, options, pinned, first_held, goal, cast) {
      pins.breaks(pinned, choices, cast)
    }
  }

  for role in choices {
    invariant every cast: List<Size> {
      if meets_goal(clashes, options, pinned, first_held, goal, cast) { holds(pinned, held, cast) }
    }

    var fewer = copy pinned
    fewer[role] = none
    for new in seen..knots.size { tied_at.push(new) }
    seen = knots.size

    // allow(may-not-terminate): each call has one pin fewer.
    answer = untie(clashes, options, all, fewer, copy held, goal, tied_at, edit knots, edit budget)
    if answer is not :impossible { return answer }

    // That call has ruled out every cast that changes this role, so any that's left keeps it.
    prove every cast: List<Size> {
      if meets_goal(clashes, options, pinned, first_held, goal, cast)
          and pinned[role] != cast[role] {
        meets_goal(clashes, options, fewer, held, goal, cast)
      }
    }

    held[role] = true
  }

  :impossible
}

// The positions of those knots whose roles are all still pinned.
fn still_tied(
  knots: [List<Size>],
  suspects: [Size],
  pinned: Pins,
  edit budget: Budget,
) -> List<Size> {
  claim every at in result { at < knots.size and is_tied(knots[at], pinned) }

  var tied = List<Size>()
  for at in suspects {
    budget.spend(8 + knots[at].size / 2)
    if knots[at].all(role => pinned[role] is not none) { tied.push(at) }
  }

  tied
}

// These knots, shortest first. A held role is left out of its knot, since it can't be the one that
// changes.
fn left_to_change(
  knots: [List<Size>],
  positions: [Size],
  held: [Bool],
  edit budget: Budget,
) -> List<List<Size>> {
  claim every rest in result {
    any at in positions { at < knots.size and is_rest_of(knots[at], rest, held) }
  }

  var rests = List<List<Size>>()
  for at in positions {
    budget.spend(30 + knots[at].size)
    var rest = copy knots[at]
    rest.retain(role => not held[role])
    rests.push(rest)
  }

  rests.sort_by_int(rest => rest.size)
  rests
}

// Knots that have no role in common each cost a pin.
fn most_kept(pinned: Pins, knots: [List<Size>]) -> Int {
  claim result <= pin_count(pinned)
  claim if knots.is_empty() { result == pin_count(pinned) }
  claim every cast: List<Size> {
    if breaks_each(pinned, knots, cast) { rules.kept(pinned, cast) <= result }
  }

  var is_unused = pinned.map(pin => pin is not none)
  var most: Int = is_unused.count(each => each)
  for knot in knots {
    invariant every cast: List<Size> {
      if breaks_each(pinned, knots, cast) {
        rules.kept(pinned, cast) + lost_among(pinned, is_unused, cast) <= most
      }
    }

    if knot.all(role => is_unused[role]) {
      spec before = is_unused
      for role in knot { is_unused[role] = false }

      proof knot_costs_a_pin(pinned, knot, before, is_unused)
      most -= 1
    }
  }

  most
}
