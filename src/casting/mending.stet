// Finds the cast that keeps the most roles with their confirmed actors.
//
// knots.stet has an exact search, which is asked again and again for a cast that keeps one more.
// That can take too long to get anywhere near the confirmed cast, so nearby.stet finds a close one
// for it to beat, by trial and error.
import ./allowances
import ./clashes { Clashes }
import ./knots { Untier }
import ./nearby
import ./pins { Pins }
import ./rules
import ./search { Budget, Options }

pub data Proposal { cast: List<Size>, has_fewest_changes: Bool }

// How many of the pinned roles have those actors in `cast`.
pub fn kept(pinned: Pins, cast: [Size]) -> Size {
  claim result == rules.kept(pinned, cast)

  var count: Size = 0
  for role, pin in pinned {
    if pin == cast[role] { count += 1 }
  }

  count
}

// Returns none if the play can't be cast, or if the steps ran out before any cast was found.
pub fn mend(
  clashes: Clashes,
  options: Options,
  confirmed: Pins,
  steps: allowances.Mending,
) -> Proposal? {
  proved require confirmed.size == options.size
  claim if result is some(mended) { search.fits_all(clashes, options, mended.cast) }
  claim if result is some(mended) and mended.has_fewest_changes {
    every cast: List<Size> {
      if search.fits_all(clashes, options, cast) {
        rules.kept(confirmed, cast) <= rules.kept(confirmed, mended.cast)
      }
    }
  }

  claim if steps.first_search > 0
      and pins.are_possible(options, confirmed)
      and pins.is_whole(clashes, confirmed) {
    result is some(mended) and mended.has_fewest_changes and rules.keeps_all(confirmed, mended.cast)
  }

  pinned = possible(options, confirmed)
  proof only_possible_are_kept(clashes, options, confirmed, pinned)
  var best: List<Size>? = none, untier = Untier(clashes, options, pinned)

  // A short search settles most plays. A longer one is of most use against a cast that's close.
  if improve(edit untier, edit best, steps.first_search) {
    return Proposal { cast: try best, has_fewest_changes: true }
  }

  if close_cast(clashes, options, confirmed, best, steps.trial_and_error) is some(close) {
    best = close
  }

  if best is none { return none }

  has_fewest_changes = improve(edit untier, edit best, steps.last_search)
  Proposal { cast: try best, has_fewest_changes }
}

// Looks for a cast that's close to the confirmed one, starting from one that's `known` if there is
// one. It may not be the closest.
pub fn close_cast(
  clashes: Clashes,
  options: Options,
  confirmed: Pins,
  known: List<Size>?,
  steps: Int,
) -> List<Size>? {
  proved require confirmed.size == options.size
  claim if result is some(cast) { search.fits_all(clashes, options, cast) }

  pinned = possible(options, confirmed)
  start: Pins = if known is some(cast) { cast.map(actor => some(actor)) } else { copy pinned }
  suggested = try nearby.suggest(clashes, options, pinned, start, steps)

  // With no open roles to search, this only checks it.
  var budget = Budget { steps: 0 }
  if suggested.size == options.size
      and pins.cast_around(clashes, options, possible(options, suggested), edit budget)
        is :found(cast) {
    return cast
  }

  panic("a suggestion is always a whole cast that fits")
}

// Replaces `best` with better casts, until it can show that there's none, and then returns true.
// Returns false if the steps run out first.
fn improve(edit untier: Untier, edit best: List<Size>?, steps: Int) -> Bool {
  proved require if best is some(cast) { search.fits_all(untier.clashes, untier.options, cast) }
  claim if best is some(cast) { search.fits_all(untier.clashes, untier.options, cast) }
  claim if result and best is some(found) {
    every cast: List<Size> {
      if search.fits_all(untier.clashes, untier.options, cast) {
        rules.kept(untier.pinned, cast) <= rules.kept(untier.pinned, found)
      }
    }
  }

  claim if steps > 0
      and old best is none
      and (old untier.knots).is_empty()
      and pins.is_whole(untier.clashes, untier.pinned) {
    result and best is some(cast) and rules.keeps_all(untier.pinned, cast)
  }

  var budget = Budget { steps }
  loop {
    var goal = 0
    if best is some(cast) {
      proof keeps_every_pin(untier.pinned, cast)
      goal = kept(untier.pinned, cast) + 1
    }

    match untier.find(goal, edit budget) {
      :found(better) => best = better
      :impossible => return true
      :gave_up => return false
    }
  }
}

proof fn keeps_every_pin(pinned: Pins, cast: [Size]) {
  claim if rules.keeps_all(pinned, cast) { rules.kept(pinned, cast) == pins.count(pinned) }
}

// Finds any cast that keeps at least `goal` of the confirmed roles.
pub fn keeping(
  clashes: Clashes,
  options: Options,
  confirmed: Pins,
  goal: Int,
  edit budget: Budget,
) -> List<Size>? {
  proved require confirmed.size == options.size
  claim if result is some(cast) {
    search.fits_all(clashes, options, cast) and rules.kept(confirmed, cast) >= goal
  }

  // No role has to be kept, as when nothing is confirmed, so any cast will do. The plain search
  // finds one without spending any of the budget on pins.
  if goal == 0 {
    :found(cast) = search.solve_all(clashes, options, edit budget) else return none
    return cast
  }

  pinned = possible(options, confirmed)
  var untier = Untier(clashes, options, pinned)
  :found(cast) = untier.find(goal, edit budget) else return none
  cast
}

// The confirmed roles whose actors could still play them.
fn possible(options: Options, confirmed: Pins) -> Pins {
  proved require confirmed.size == options.size
  claim is_possible_part(options, confirmed, result)

  List.filled_by(options.size, role => {
    if confirmed[role] is some(actor) and options[role].has(actor) { actor } else { none }
  })
}

spec fn is_possible_part(options: Options, confirmed: Pins, pinned: Pins) -> Bool {
  pins.are_possible(options, pinned)
    and pins.are_within(pinned, confirmed)
    and every role, pin in confirmed {
      if pin is some(actor) and options[role].has(actor) { pinned[role] == actor }
    }
}

proof fn only_possible_are_kept(clashes: Clashes, options: Options, confirmed: Pins, pinned: Pins) {
  require is_possible_part(options, confirmed, pinned)
  claim every cast: List<Size> {
    if search.fits_all(clashes, options, cast) {
      rules.kept(pinned, cast) == rules.kept(confirmed, cast)
    }
  }
}
