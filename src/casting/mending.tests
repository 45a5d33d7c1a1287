import random

const plenty = 20_000_000

// The steps are shared among the stages in the same proportions as in allowances.stet.
fn mended(
  options: Options,
  scenes: [List<Size>],
  confirmed: Pins,
  steps: Int = plenty,
) -> Proposal? {
  first_search = steps.ceil_div(10)
  stages = allowances.Mending {
    first_search,
    trial_and_error: steps / 2,
    last_search: steps - first_search,
  }

  mend(clashes.of_scenes(options.size, scenes), options, confirmed, stages)
}

test "a role is only moved to make room for another" {
  expect mended([[0, 3], [2], [0, 2]], [[0, 1], [1, 2]], [3, 1, 2])
    == Proposal { cast: [3, 2, 0], has_fewest_changes: true }
}

test "one role is given up to keep two" {
  expect mended([[0, 1], [0, 1], [0, 1]], [[0, 1], [0, 2]], [0, 0, 0])
    == Proposal { cast: [1, 0, 0], has_fewest_changes: true }
}

test "a play that can't be cast isn't mended" {
  expect mended([[0], [0], [1, 2]], [[0, 1]], [0, none, 1]) is none
}

test "a whole cast that still fits is kept, however few the steps" {
  everyone = search.up_to(100)
  expect mended(List.filled(100, everyone), [everyone], everyone.map(actor => some(actor)), 1)
    == Proposal { cast: everyone, has_fewest_changes: true }
}

// Everyone is on stage at once, and only knows the roles that are just before their own. So the
// dropout's place is passed down the line, three roles at a time, to the only spare actor.
test "a dropout's place is passed along the shortest chain" {
  options: Options = List.filled_by(
    20,
    role => search.up_to(21).filter(actor => actor != 0 and role <= actor <= role + 3),
  )
  confirmed: Pins = List.filled_by(20, role => some(role))
  expect mended(options, [search.up_to(20)], confirmed) is some(best)
    and best.has_fewest_changes
    and kept(confirmed, best.cast) == 13
}

// In each group, the first role's actor has gone, and any of three others could give way to it.
test "the choices in one part of a play aren't tried again for each choice in another" {
  var options: Options = [], scenes: List<List<Size>> = [], confirmed: Pins = []
  for group in 0..25 {
    options.append([[1, 2, 3], [1, 4], [2, 4], [3, 4]])
    scenes.push(List.filled_by(4, i => group * 4 + i))
    confirmed.append([0, 1, 2, 3])
  }

  expect mended(options, scenes, confirmed) is some(best)
    and best.has_fewest_changes
    and kept(confirmed, best.cast) == 50
}

// ## Against trying every cast

fn some_of(edit rng: random.Rng, count: Size, percent: Int) -> List<Size> {
  var chosen = List<Size>()
  for n in 0..count {
    if rng.below(100) < percent { chosen.push(n) }
  }

  chosen
}

fn every_cast(options: Options, scenes: [List<Size>]) -> List<List<Size>> {
  var casts: List<List<Size>> = [[]]
  for actors in options {
    casts = casts.flat_map(cast => actors.map(actor => cast + [actor]))
  }

  casts.filter(
    cast => scenes.all(roles => Set.of(roles.map(role => cast[role])).size == roles.size)
  )
}

fn changes(confirmed: Pins, cast: [Size]) -> Int {
  search.up_to(cast.size).count(role => confirmed[role] != cast[role])
}

// Returns its options, its scenes and a confirmed cast.
fn small_play(edit rng: random.Rng) -> (Options, List<List<Size>>, Pins) {
  var options: Options = []
  var scenes: List<List<Size>> = []
  var confirmed: Pins = []
  for _ in 0..6 {
    options.push(some_of(edit rng, 4, 75))
    scenes.push(some_of(edit rng, 6, 30))
    confirmed.push(if rng.below(6) == 0 { none } else { rng.below(4) })
  }

  (options, scenes, confirmed)
}

test "with any number of steps, a cast that's said to have the fewest changes has" (seed: u64) {
  var rng = random.new(seed)
  (options, scenes, confirmed) = small_play(edit rng)
  casts = every_cast(options, scenes)
  fewest = casts.map(cast => changes(confirmed, cast)).min()
  full = mended(options, scenes, confirmed)
  expect (full?.has_fewest_changes else false) == not casts.is_empty()
  for answer in [full, mended(options, scenes, confirmed, rng.below(5_000))] {
    best = answer else continue
    expect casts.has(best.cast)
    expect not best.has_fewest_changes or changes(confirmed, best.cast) == fewest
  }
}

// The seeds are fixed, since trial and error isn't promised to find it.
test "trial and error finds a small play's closest cast, from the confirmed one or any other" {
  set_time_limit(120s)
  for seed in 0..200 {
    var rng = random.new(seed)
    (options, scenes, confirmed) = small_play(edit rng)
    casts = every_cast(options, scenes)
    fewest = casts.map(cast => changes(confirmed, cast)).min()
    for known in [none, rng.choice(casts).map(cast => copy cast)] {
      close = close_cast(clashes.of_scenes(options.size, scenes), options, confirmed, known, 50_000)
      expect close.map(cast => changes(confirmed, cast)) == fewest
      if close is some(cast) { expect casts.has(cast) }
    }
  }
}
