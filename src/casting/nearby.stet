// Looks for a cast that's close to the confirmed one by trial and error, which gets there far
// sooner than an exact search. Nothing is proved of it, so its answer is only a suggestion.
//
// An open role takes an actor from whichever roles are easiest to recast, and those become open.
// Once a whole cast has been found, roles are sent back to their confirmed actors as needed, so
// that the next whole cast has fewer changes.
import random
import ./clashes { Clashes }
import ./pins { Pins }
import ./search { Budget, Options }

// Returns the closest whole cast that it finds, starting from `start`. Every pin has to be one of
// its role's options.
pub fn suggest(clashes: Clashes, options: Options, pinned: Pins, start: Pins, steps: Int) -> Pins? {
  if options.any(actors => actors.is_empty()) { return none }

  var trial = Trial(clashes, options, pinned, steps)
  for role, pin in start {
    if pin is some(actor) { trial.give(role, actor) } else { trial.open.push(role) }
  }

  var best: Pins? = none, to_beat: Int = options.size + 1
  while not trial.budget.is_spent() {
    if trial.open.is_empty() and trial.moved < to_beat {
      best = trial.cast
      to_beat = trial.moved
    }

    if to_beat == 0 { break }
    if trial.moved >= to_beat { trial.send_one_back() } else { trial.fill_one(options) }
  }

  best
}

// Part of a cast, in which no two roles that clash have the same actor.
type Trial {
  pinned: Pins,
  neighbors: List<List<Size>>,  // The roles that clash with each.
  cast: Pins,
  open: List<Size> = [],
  moved: Int = 0,  // How many pinned roles have some other actor.
  // A role gains weight while it's open, so the hard ones come to be left alone.
  weights: List<Int>,
  barred_until: List<List<Int>>,  // The turn at which each role may have each actor back.
  turn: Int = 0,
  rng: random.Rng,
  budget: Budget,
}

// This is added to the cost of undoing a recent move, so it's only done if there's no other.
const barred = 1 << 40

// A move counts as recent for this many turns, and for a few more by chance, which breaks cycles.
const fewest_turns_barred = 3
const most_extra_turns_barred = 2

// What each open role's weight grows by, whenever another role is filled.
const weight_for_waiting = 2

// Every so often each weight is halved, so that old trouble is forgotten. A little is added back,
// so that none falls to nothing.
const turns_between_halvings = 1000
const weight_added_back = 2

fn Trial.new(clashes: Clashes, options: Options, pinned: Pins, steps: Int) -> Trial {
  roles = search.up_to(options.size)
  actor_count = options.flat_map(actors => actors.map(actor => actor + 1)).max() else 0
  Trial {
    pinned,
    neighbors: roles.map(role => roles.filter(other => clashes.has(role, other))),
    cast: List.filled(roles.size, none),
    weights: List.filled(roles.size, 1),
    barred_until: List.filled(roles.size, List.filled(actor_count, 0)),
    rng: random.new(0),  // The seed is fixed, so that the same records get the same cast.
    budget: Budget { steps },
  }
}

fn Trial.is_moved(self, role: Size) -> Bool {
  @pinned[role] is some(pin) and @cast[role] is some(actor) and actor != pin
}

fn Trial.set(edit self, role: Size, actor: Size?) {
  if @is_moved(role) { @moved -= 1 }
  @cast[role] = actor
  if @is_moved(role) { @moved += 1 }
}

// Any role that clashes with this one loses the actor, for a few turns at least.
fn Trial.give(edit self, role: Size, actor: Size) {
  @turn += 1
  for other in @neighbors[role].filter(other => @cast[other] == actor) {
    @set(other, none)
    @open.push(other)
    @barred_until[other][actor] =
      @turn + fewest_turns_barred + @rng.below(most_extra_turns_barred + 1)
  }

  @set(role, actor)
  @budget.spend(@neighbors[role].size + 20)
}

// The weight that this role would take from each actor's other roles.
fn Trial.costs(edit self, role: Size) -> List<Int> {
  var costs = @barred_until[role].map(until => if until > @turn { barred } else { 0 })
  for other in @neighbors[role] {
    if @cast[other] is some(actor) { costs[actor] += @weights[other] }
  }

  @budget.spend(@neighbors[role].size + costs.size / 4 + 20)
  costs
}

// Ties are broken by chance.
fn Trial.pick(edit self, choices: [Size], costs: [Int]) -> Size {
  least = costs.min()
  tied = search.up_to(choices.size).filter(at => costs[at] == least)
  @budget.spend(choices.size + 20)
  choices[tied[@rng.below(tied.size)]]
}

fn Trial.fill_one(edit self, options: Options) {
  role = @open.swap_remove(@rng.below(@open.size))
  var costs = @costs(role)

  // The role leans toward its confirmed actor, by half of its own weight.
  if @pinned[role] is some(actor) { costs[actor] -= @weights[role] / 2 }
  @give(role, @pick(options[role], options[role].map(actor => costs[actor])))

  for each in @open { @weights[each] += weight_for_waiting }
  if @turn % turns_between_halvings == 0 {
    for edit weight in @weights { weight = weight / 2 + weight_added_back }
  }
}

fn Trial.send_one_back(edit self) {
  moved = search.up_to(@cast.size).filter(role => @is_moved(role))
  var costs = List<Int>()
  for role in moved { costs.push(@costs(role)[@pin_of(role)]) }
  role = @pick(moved, costs)
  @give(role, @pin_of(role))
  @budget.spend(@cast.size)
}

fn Trial.pin_of(self, role: Size) -> Size { @pinned[role] else panic("a moved role has a pin") }
