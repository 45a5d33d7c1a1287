part of knots

spec fn holds(pinned: Pins, held: [Bool], cast: [Size]) -> Bool {
  held.size == pinned.size == cast.size and every role, is_held in held {
    if is_held { pinned[role] == cast[role] }
  }
}

spec fn meets_goal(
  clashes: Clashes,
  options: Options,
  pinned: Pins,
  held: [Bool],
  goal: Int,
  cast: [Size],
) -> Bool {
  search.fits_all(clashes, options, cast)
    and holds(pinned, held, cast)
    and rules.kept(pinned, cast) >= goal
}

spec fn is_tied(knot: [Size], pinned: Pins) -> Bool {
  every role in knot { role < pinned.size and pinned[role] is not none }
}

// `rest` has those of the knot's roles that aren't held.
spec fn is_rest_of(knot: [Size], rest: [Size], held: [Bool]) -> Bool {
  every role in knot { role < held.size and (held[role] or rest.has(role)) }
}

spec fn breaks_each(pinned: Pins, knots: [List<Size>], cast: [Size]) -> Bool {
  cast.size == pinned.size and every knot in knots { pins.breaks(pinned, knot, cast) }
}

spec fn lost_among(pinned: Pins, is_counted: [Bool], cast: [Size]) -> Int {
  range_list(0, pinned.size).count(
    role => is_counted.get(role) == true and not (role < cast.size and pinned[role] == cast[role])
  )
}

// ## Counting

proof fn knot_costs_a_pin(pinned: Pins, knot: [Size], before: [Bool], after: [Bool]) {
  require before.size == after.size == pinned.size
  require every role in knot { role < before.size and before[role] }
  require every role in 0..before.size { after[role] == (before[role] and not knot.has(role)) }
  claim every cast: List<Size> {
    if pins.breaks(pinned, knot, cast) {
      lost_among(pinned, after, cast) < lost_among(pinned, before, cast)
    }
  } by {
    if knot.first_where(role => role < cast.size and pinned[role] != cast[role]) is some(broken) {
      fewer_lost(pinned, before, after, cast, broken)
    }
  }
}

proof fn fewer_lost(pinned: Pins, before: [Bool], after: [Bool], cast: [Size], broken: Size) {
  require before.size == after.size == pinned.size, broken < pinned.size, broken < cast.size
  require every role in 0..before.size { before[role] or not after[role] }
  require before[broken], not after[broken], pinned[broken] != cast[broken]
  claim lost_among(pinned, after, cast) < lost_among(pinned, before, cast)

  without = before.with_item_at(broken, false)
  prove lost_among(pinned, without, cast) == lost_among(pinned, before, cast) - 1
}
