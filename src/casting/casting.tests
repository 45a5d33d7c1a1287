import random
import ./rules { Role, Scene }

const plenty = 100_000_000

fn cast_afresh(play: Play, travelers: [Traveler], steps: Int) -> Casting {
  cast_play(play, travelers, List.filled(play.roles.size, none), steps)
}

// ## A model
// This is written from the spec's words, and shares nothing with the code. It follows each actor
// through the evening.

fn obeys_spec(play: Play, travelers: [Traveler], cast: [Size]) -> Bool {
  if cast.size != play.roles.size { return false }
  for at, role in play.roles {
    if not (travelers.get(cast[at]) is some(actor) and actor.parts.has(role.id)) { return false }
  }

  for actor in 0..travelers.size {
    var clock = 0, wearing: Int? = none, went_off = 0
    for scene in play.scenes {
      for at, role in play.roles {
        if cast[at] != actor or not scene.role_ids.has(role.id) { continue }

        if wearing is some(id) and id != role.id and clock - went_off < role.change_seconds {
          return false
        }

        wearing = role.id
        went_off = clock + scene.seconds
      }

      clock += scene.seconds
    }
  }

  play.scenes.all(scene => {
    var on_stage = List<Size>()
    for at, role in play.roles {
      if scene.role_ids.has(role.id) { on_stage.push(cast[at]) }
    }

    Set.of(on_stage).size == on_stage.size
  })
}

fn valid_casts(play: Play, travelers: [Traveler]) -> List<List<Size>> {
  var casts: List<List<Size>> = [[]]
  for role in play.roles {
    var longer = List<List<Size>>()
    for actor, traveler in travelers {
      if traveler.parts.has(role.id) { longer.append(casts.map(cast => cast + [actor])) }
    }

    casts = longer
  }

  casts.filter(cast => obeys_spec(play, travelers, cast))
}

// Times are multiples of 30 seconds, so that a change often has exactly the time that it needs.
fn random_play(edit rng: random.Rng, role_count: Size, scene_count: Size, percent_on: Int) -> Play {
  var play = Play { roles: [], scenes: [] }
  for at in 0..role_count {
    play.roles.push(Role { id: 500 - at, change_seconds: 30 * rng.below(4) })
  }

  for _ in 0..scene_count {
    play.scenes.push(Scene {
      seconds: 30 * rng.below(4),
      role_ids: some_ids(edit rng, play, percent_on),
    })
  }

  play
}

fn random_travelers(
  edit rng: random.Rng,
  play: Play,
  count: Size,
  percent_known: Int,
) -> List<Traveler> {
  var travelers = List<Traveler>()
  for _ in 0..count {
    travelers.push(Traveler { parts: some_ids(edit rng, play, percent_known) })
  }

  travelers
}

fn some_ids(edit rng: random.Rng, play: Play, percent: Int) -> Set<Int> {
  var ids = Set<Int>()
  for role in play.roles {
    if rng.below(100) < percent { ids.add(role.id) }
  }

  ids
}

fn with_only(play: Play, roles: [Size]) -> Play {
  Play { roles: roles.map(at => play.roles[at]), scenes: play.scenes }
}

test "small plays are cast just when trying every cast finds one" (seed: u64) {
  var rng = random.new(seed)
  play = random_play(edit rng, 1 + rng.below(6), rng.below(7), 30)
  travelers = random_travelers(edit rng, play, rng.below(5), 65)
  casts = valid_casts(play, travelers)
  match cast_afresh(play, travelers, plenty) {
    :goes_on(cast, _) => expect casts.has(cast)
    :blocked(blocked) => {
      expect casts.is_empty()
      expect valid_casts(with_only(play, blocked.roles), travelers).is_empty()
      for left_out in blocked.roles {
        rest = with_only(play, blocked.roles.filter(role => role != left_out))
        expect not valid_casts(rest, travelers).is_empty()
      }
    }
    :undecided => expect false
  }
}

// It's too slow to try every cast of these, so the search offers one and the model checks it.
test "any one blocked role of a play of 18 is all that stops the rest" (seed: u64) {
  set_time_limit(120s)
  var rng = random.new(seed)
  play = random_play(edit rng, 18, 12, 10 + rng.below(15))
  travelers = random_travelers(edit rng, play, 5 + rng.below(4), 40 + rng.below(30))
  :blocked(blocked) = cast_afresh(play, travelers, plenty) else return
  for left_out in blocked.roles {
    rest = with_only(play, blocked.roles.filter(role => role != left_out))
    expect cast_afresh(rest, travelers, plenty) is :goes_on(cast, _)
      and obeys_spec(rest, travelers, cast)
  }
}

fn taught(travelers: [Traveler], actor: Size, role: Role) -> List<Traveler> {
  var after = copy travelers
  after[actor].parts.add(role.id)
  after
}

test "the rescues are just the parts that would get a small play cast" (seed: u64) {
  var rng = random.new(seed)
  play = random_play(edit rng, 1 + rng.below(5), rng.below(6), 35)
  travelers = random_travelers(edit rng, play, rng.below(5), 45)
  :blocked(blocked) = cast_afresh(play, travelers, plenty) else return

  var expected = List<(Size, Size)>()
  for at, role in play.roles {
    for actor in 0..travelers.size {
      if not valid_casts(play, taught(travelers, actor, role)).is_empty() {
        expected.push((at, actor))
      }
    }
  }

  expect blocked.rescues.is_complete
  expect blocked.rescues.found.map(rescue => (rescue.role, rescue.actor())).sorted() == expected
}

test "with few steps, an answer is right or says that it's unfinished" (seed: u64) {
  var rng = random.new(seed)
  play = random_play(edit rng, 5, 4, 35)
  travelers = random_travelers(edit rng, play, 4, 55)
  match (cast_afresh(play, travelers, rng.below(2_000)), cast_afresh(play, travelers, plenty)) {
    (:undecided, _) => {}
    (:goes_on(cast, _), _) => expect obeys_spec(play, travelers, cast)
    (:blocked(hurried), :blocked(full)) => {
      expect not hurried.rescues.is_complete or hurried.rescues == full.rescues
      expect not hurried.has_no_blameless_roles or hurried.roles == full.roles
      expect valid_casts(with_only(play, hurried.roles), travelers).is_empty()
    }
    else => expect false
  }
}

test "a small play's cast has the fewest actors that any could" (seed: u64) {
  var rng = random.new(seed)
  play = random_play(edit rng, 3 + rng.below(4), rng.below(6), 20)
  travelers = random_travelers(edit rng, play, 3 + rng.below(4), 50)
  :goes_on(cast, _) = cast_afresh(play, travelers, plenty) else return
  expect Set.of(cast).size == valid_casts(play, travelers).map(each => Set.of(each).size).min()
}

test "the actor who knows the most is left out, if two others can cover the play" {
  play = Play { roles: List.filled_by(6, id => Role { id, change_seconds: 0 }), scenes: [] }
  parts: List<List<Int>> = [[0, 1, 3, 4], [0, 1, 2], [3, 4, 5]]
  travelers = parts.map(ids => Traveler { parts: Set.of(ids) })
  expect cast_afresh(play, travelers, plenty) == :goes_on([1, 1, 1, 2, 2, 2], true)
}

fn is_finished(casting: Casting) -> Bool {
  match casting {
    :goes_on(_, _) => true
    :blocked(blocked) => blocked.has_no_blameless_roles and blocked.rescues.is_complete
    :undecided => false
  }
}

test "plays of 30 roles are decided quickly, with all of their rescues" {
  set_time_limit(120s)
  var rng = random.new(2027)
  play = random_play(edit rng, 30, 20, each(10, 30))
  travelers = random_travelers(edit rng, play, each(8, 14, 20), each(15, 60))
  expect is_finished(cast_afresh(play, travelers, allowances.fewest_steps))
}

test "a crowded play of 100 roles, with too few travelers, is decided quickly" {
  var rng = random.new(2027)
  play = random_play(edit rng, 100, 100, 40)
  expect is_finished(
    cast_afresh(play, random_travelers(edit rng, play, 90, 90), allowances.fewest_steps)
  )
}

test "each of 100 roles in one scene, with 99 travelers, is seen to be in the way" {
  roles = List.filled_by(100, id => Role { id, change_seconds: 0 })
  all = Set.of(roles.map(role => role.id))
  play = Play { roles, scenes: [Scene { seconds: 60, role_ids: all }] }
  expect cast_afresh(play, List.filled(99, Traveler { parts: all }), allowances.fewest_steps)
      is :blocked(blocked)
    and blocked.roles.size == 100
    and blocked.has_no_blameless_roles
}

// Eleven of this play's roles all clash with each other.
test "a play of 20 roles that needs 11 actors is seen to be blocked with 10" {
  var rng = random.new(43)
  play = random_play(edit rng, 20, 12, 30)
  expect cast_afresh(play, random_travelers(edit rng, play, 10, 80), allowances.fewest_steps)
    is :blocked(_)
}

// The most of these roles that all need different actors, found by trying every way to pick them.
fn most_apart(conflicts: clashes.Clashes, roles: [Size]) -> Int {
  var most = 0
  for at, role in roles {
    if roles.size - at <= most { break }
    others = roles[at + 1..].filter(other => conflicts.has(role, other))
    most = max(most, 1 + most_apart(conflicts, others))
  }

  most
}

// The seeds are fixed, since the search isn't promised to finish on every play of these sizes.
test "a play with more clashing roles than there are travelers is blocked, and has no rescue" {
  set_time_limit(120s)
  role_count = each(16, 22, 30)
  percent_on = each(15, 30)
  for seed in 0..50 {
    var rng = random.new(seed)
    play = random_play(edit rng, role_count, 12, percent_on)
    needed = most_apart(clashes.of_play(play), search.up_to(role_count))
    travelers = random_travelers(edit rng, play, needed - 1, 50 + rng.below(40))
    expect cast_afresh(play, travelers, allowances.fewest_steps) is :blocked(blocked)
      and blocked.rescues == Rescues { found: [], is_complete: true }
  }
}

test "a play of 24 roles isn't cast with an actor whose roles the others could add to theirs" {
  var rng = random.new(14)
  play = random_play(edit rng, 24, 20, 15)
  travelers = random_travelers(edit rng, play, 18, 60)
  :goes_on(cast, _) = cast_afresh(play, travelers, plenty) else panic("it can be cast")

  var needed = Set<Size>()
  for role, actor in cast {
    has_stand_in = cast.any(other => {
      recast = List.filled_by(cast.size, at => if at == role { other } else { cast[at] })
      other != actor and obeys_spec(play, travelers, recast)
    })

    if not has_stand_in { needed.add(actor) }
  }

  expect needed == Set.of(cast)
}

// ## Confirmed casts

// What the director wants as little of as possible: first changes, and then actors.
fn cost(confirmed: Pins, cast: [Size]) -> (Int, Int) {
  (search.up_to(cast.size).count(role => confirmed[role] != cast[role]), Set.of(cast).size)
}

test "a small play gets the fewest changes, then the fewest actors, or is blocked as before" (
  seed: u64,
) {
  var rng = random.new(seed), confirmed: Pins = []
  play = random_play(edit rng, 3 + rng.below(4), rng.below(6), 25)
  travelers = random_travelers(edit rng, play, 3 + rng.below(4), 55)
  for _ in play.roles {
    confirmed.push(if rng.below(4) == 0 { none } else { rng.below(travelers.size) })
  }

  casts = valid_casts(play, travelers)
  casting = cast_play(play, travelers, confirmed, plenty)
  if casts.map(cast => cost(confirmed, cast)).min() is some(least) {
    expect casting is :goes_on(cast, true) and casts.has(cast) and cost(confirmed, cast) == least
  } else {
    expect casting == cast_afresh(play, travelers, plenty)
  }
}

test "of two ways to make one change, the one that needs fewer actors is proposed" {
  roles = List.filled_by(3, id => Role { id, change_seconds: 0 })
  play = Play { roles, scenes: [Scene { seconds: 60, role_ids: Set.of([0, 1]) }] }
  (moved, stays) = each((0, 1), (1, 0))
  parts: List<List<Int>> = [[0, 1], [2, moved], [stays]]
  travelers = parts.map(ids => Traveler { parts: Set.of(ids) })
  expect cast_play(play, travelers, [0, 0, 1], plenty) is :goes_on(cast, true)
    and cast[moved] == 1
    and cast[stays] == 0
}

test "a whole confirmed cast goes on even when the search for a fresh one would give up" {
  var rng = random.new(2027)
  play = random_play(edit rng, 100, 100, 5)
  travelers = List.filled_by(100, _ => Traveler { parts: Set.of(play.roles.map(role => role.id)) })
  cast = search.up_to(100)
  expect cast_afresh(play, travelers, 1_000) is :undecided
  expect cast_play(play, travelers, cast.map(actor => some(actor)), 1_000) == :goes_on(cast, true)
}

// A play that `cast` fits with little to spare: most roles with different actors share a scene.
fn play_around(edit rng: random.Rng, cast: [Size], percent_clashing: Int) -> Play {
  var scenes = List<Scene>()
  for a in 0..cast.size {
    for b in 0..a {
      if cast[a] != cast[b] and rng.below(100) < percent_clashing {
        scenes.push(Scene { seconds: 60, role_ids: Set.of([a, b]) })
      }
    }
  }

  Play { roles: List.filled_by(cast.size, id => Role { id, change_seconds: 0 }), scenes }
}

// The seeds are fixed, since a play that's built to defeat the search still could.
test "a dropout or two from a play of 20 roles, each known by four, gets the fewest changes" {
  set_time_limit(120s)
  actor_count: Size = each(7, 11, 14, 20)
  percent_clashing = each(50, 80, 100)
  var most_changes = 0
  for seed in 0..25 {
    var rng = random.new(seed)
    cast: List<Size> = List.filled_by(20, role => role % actor_count)
    play = play_around(edit rng, cast, percent_clashing)
    var travelers = List.filled(actor_count + 2, Traveler { parts: Set() })
    for role, actor in cast {
      travelers[actor].parts.add(role)
      for _ in 0..3 { travelers[rng.below(travelers.size)].parts.add(role) }
    }

    for dropout in 0..1 + rng.below(2) { travelers[dropout].parts = Set() }
    confirmed: Pins = cast.map(actor => some(actor))
    match cast_play(play, travelers, confirmed, allowances.fewest_steps) {
      :goes_on(mended, has_fewest_changes) => {
        expect has_fewest_changes and obeys_spec(play, travelers, mended)
        most_changes = max(most_changes, cost(confirmed, mended).0)
      }
      other => expect other is :blocked(_)
    }
  }

  expect most_changes >= 3
}
