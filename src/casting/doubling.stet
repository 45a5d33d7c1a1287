// Doubles roles, so that a cast needs as few actors as it can.
import ./allowances
import ./clashes { Clashes }
import ./mending
import ./pins { Pins }
import ./rules
import ./search { Budget, Options }

// Returns a cast with the fewest actors, or the best that was found within its allowance. It keeps
// at least as many of the confirmed roles as `first` does, though perhaps not the same ones.
pub fn smallest_cast(
  clashes: Clashes,
  options: Options,
  confirmed: Pins,
  first: [Size],
) -> List<Size> {
  proved require search.fits_all(clashes, options, first), confirmed.size == options.size
  claim search.fits_all(clashes, options, result)
  claim rules.kept(confirmed, result) >= rules.kept(confirmed, first)
  claim if rules.keeps_all(confirmed, first) { rules.keeps_all(confirmed, result) }

  var best = copy first, budget = Budget { steps: allowances.doubling }

  // Start with those who are already in the cast. That's quick, and gives the full search a lower
  // number to beat.
  in_cast = options.map(actors => actors.filter(actor => first.has(actor)))
  shrink(clashes, in_cast, confirmed, first, [], edit best, edit budget)
  shrink(clashes, options, confirmed, copy best, [], edit best, edit budget)
  proof keeps_all_too(confirmed, first, best)
  best
}

proof fn keeps_all_too(confirmed: Pins, first: [Size], cast: [Size]) {
  require cast.size == first.size, rules.kept(confirmed, cast) >= rules.kept(confirmed, first)
  claim if rules.keeps_all(confirmed, first) { rules.keeps_all(confirmed, cast) }
}

// Looks for a cast that's smaller than `best`, among those that use all of the `kept` actors. To be
// smaller than `cast` it has to leave out one of its actors, so each is left out in turn.
fn shrink(
  clashes: Clashes,
  options: Options,
  confirmed: Pins,
  cast: [Size],
  take kept: List<Size>,
  edit best: List<Size>,
  edit budget: Budget,
) {
  proved require confirmed.size == options.size
  claim best == old best or search.fits_all(clashes, options, best)
  claim rules.kept(confirmed, best) >= rules.kept(confirmed, old best)

  for actor in actors_of(cast) {
    if budget.is_spent() or kept.size >= actor_count(best) { return }
    if kept.has(actor) { continue }

    budget.spend_on(options)
    without = options.map(actors => actors.filter(other => other != actor))
    goal = mending.kept(confirmed, best)
    if mending.keeping(clashes, without, confirmed, goal, edit budget) is some(other) {
      if actor_count(other) < actor_count(best) { best = other }

      // allow(may-not-terminate): each call has one actor fewer.
      shrink(clashes, without, confirmed, other, copy kept, edit best, edit budget)
    }

    kept.push(actor)
  }
}

// Those with the fewest roles come first, as they're the easiest to do without.
fn actors_of(cast: [Size]) -> List<Size> {
  Set.of(cast).keys().sorted_by(actor => cast.count(each => each == actor))
}

fn actor_count(cast: [Size]) -> Size { Set.of(cast).size }
