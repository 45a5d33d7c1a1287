// The exact search for a cast that keeps enough roles with the actors that they're pinned to.
//
// It casts the open roles around the pins. If that gets stuck on a knot, one of the knot's roles
// has to change, so each is unpinned in turn. Knots are remembered, which settles most choices
// without casting anything.
part knots_proofs

import ./clashes { Clashes }
import ./pins { Pins }
import ./rules
import ./search { Budget, Options }

pub type Answer = found(List<Size>) | impossible | gave_up

// It keeps the knots that it has met, so asking it again with a higher goal doesn't start over.
pub type Untier {
  pub readonly clashes: read Clashes,
  pub readonly options: read Options,
  pub readonly pinned: read Pins,
  pub readonly knots: List<List<Size>>,
}
  claim pins.are_possible(@options, @pinned)
  claim every knot in @knots { pins.is_knot(@clashes, @options, @pinned, knot) }

pub fn Untier.new(clashes: Clashes, options: Options, pinned: Pins) -> Untier {
  proved require pins.are_possible(options, pinned)

  Untier { clashes, options, pinned, knots: [] }
}

// Looks for a cast that keeps at least `goal` of the pins.
pub fn Untier.find(edit self, goal: Int, edit budget: Budget) -> Answer {
  claim if result is :found(cast) {
    search.fits_all(@clashes, @options, cast) and rules.kept(@pinned, cast) >= goal
  }

  claim if result is :impossible {
    every cast: List<Size> {
      if search.fits_all(@clashes, @options, cast) { rules.kept(@pinned, cast) < goal }
    }
  }

  claim if goal > pins.count(@pinned) { result is :impossible }
  claim if goal == 0
      and (old @knots).is_empty()
      and old budget.steps > 0
      and pins.is_whole(@clashes, @pinned) {
    result is :found(cast) and rules.keeps_all(@pinned, cast)
  }

  trunk = Branch { pinned: copy @pinned, held: List.filled(@pinned.size, false) }
  @untie(trunk, Shortlist { tied: [], knots_checked: 0 }, goal, edit budget)
}

// The choices that have been made on the way to one point in the search.
data Branch {
  pinned: Pins,      // The pins that haven't been given up.
  held: List<Bool>,  // Which of those have to stay.
}

// Of the first `knots_checked` knots, the positions of those whose roles were all still pinned.
// Pins are only given up along a branch, so the others needn't be looked at again further along it.
data Shortlist { tied: List<Size>, knots_checked: Size }

// Looks for such a cast along one branch. `earlier` is the shortlist of the branch that it grew
// from.
fn Untier.untie(
  edit self,
  branch: Branch,
  earlier: Shortlist,
  goal: Int,
  edit budget: Budget,
) -> Answer {
  proved require pins.are_within(branch.pinned, @pinned), branch.held.size == @pinned.size
  claim if result is :found(cast) {
    search.fits_all(@clashes, @options, cast) and rules.kept(branch.pinned, cast) >= goal
  }

  claim if result is :impossible {
    every cast: List<Size> {
      not meets_goal(@clashes, @options, branch.pinned, branch.held, goal, cast)
    }
  }

  claim if goal > pins.count(branch.pinned) { result is :impossible }
  claim if goal == 0
      and (old @knots).is_empty()
      and old budget.steps > 0
      and pins.is_whole(@clashes, branch.pinned) {
    result is :found(cast) and rules.keeps_all(branch.pinned, cast)
  }

  pinned = branch.pinned
  shortlist = earlier.updated(@knots, pinned, edit budget)
  ways_to_untie = left_to_change(@knots, shortlist.tied, branch.held, edit budget)
  if most_kept(pinned, ways_to_untie) < goal { return :impossible }
  if budget.is_spent() { return :gave_up }
  budget.spend(2 * pinned.size)

  // One of these roles has to change. With no known knot to go by, it takes a search to find them.
  choices = if ways_to_untie.first() is some(shortest) {
    copy shortest
  } else {
    match pins.cast_around(@clashes, @options, pinned, edit budget) {
      :found(cast) => return :found(cast)
      :gave_up => return :gave_up
      :stuck(knot) => {
        @knots.push(knot)
        knot.filter(role => not branch.held[role])
      }
    }
  }

  prove every cast: List<Size> {
    if meets_goal(@clashes, @options, pinned, branch.held, goal, cast) {
      pins.breaks(pinned, choices, cast)
    }
  }

  var held = copy branch.held
  for role in choices {
    invariant every cast: List<Size> {
      if meets_goal(@clashes, @options, pinned, branch.held, goal, cast) {
        holds(pinned, held, cast)
      }
    }

    var next = Branch { pinned, held }
    next.pinned[role] = none

    // allow(may-not-terminate): each call has one pin fewer.
    answer = @untie(next, shortlist, goal, edit budget)
    if answer is not :impossible { return answer }

    // That call has ruled out every cast that changes this role, so any that's left keeps it.
    prove every cast: List<Size> {
      if meets_goal(@clashes, @options, pinned, branch.held, goal, cast)
          and pinned[role] != cast[role] {
        meets_goal(@clashes, @options, next.pinned, held, goal, cast)
      }
    }

    held[role] = true
  }

  :impossible
}

// Checks its own knots again, and those that have been found since it was made.
fn Shortlist.updated(self, knots: [List<Size>], pinned: Pins, edit budget: Budget) -> Shortlist {
  claim every at in result.tied { at < knots.size and is_tied(knots[at], pinned) }

  var tied = List<Size>()
  for at in @tied {
    if check_tied(knots[at], pinned, edit budget) { tied.push(at) }
  }

  for at in @knots_checked..knots.size {
    if check_tied(knots[at], pinned, edit budget) { tied.push(at) }
  }

  Shortlist { tied, knots_checked: knots.size }
}

fn check_tied(knot: [Size], pinned: Pins, edit budget: Budget) -> Bool {
  budget.spend(8 + knot.size / 2)
  knot.all(role => pinned[role] is not none)
}

// These knots, shortest first. A held role is left out of its knot, since it can't be the one that
// changes.
fn left_to_change(
  knots: [List<Size>],
  positions: [Size],
  held: [Bool],
  edit budget: Budget,
) -> List<List<Size>> {
  claim every rest in result {
    any at in positions { at < knots.size and is_rest_of(knots[at], rest, held) }
  }

  var rests = List<List<Size>>()
  for at in positions {
    budget.spend(30 + knots[at].size)
    var rest = copy knots[at]
    rest.retain(role => not held[role])
    rests.push(rest)
  }

  rests.sort_by_int(rest => rest.size)
  rests
}

// Knots that have no role in common each cost a pin.
fn most_kept(pinned: Pins, knots: [List<Size>]) -> Int {
  claim result <= pins.count(pinned)
  claim if knots.is_empty() { result == pins.count(pinned) }
  claim every cast: List<Size> {
    if breaks_each(pinned, knots, cast) { rules.kept(pinned, cast) <= result }
  }

  var is_unused = pinned.map(pin => pin is not none)
  var most: Int = is_unused.count(each => each)
  for knot in knots {
    invariant every cast: List<Size> {
      if breaks_each(pinned, knots, cast) {
        rules.kept(pinned, cast) + lost_among(pinned, is_unused, cast) <= most
      }
    }

    if knot.all(role => is_unused[role]) {
      spec before = is_unused
      for role in knot { is_unused[role] = false }

      proof knot_costs_a_pin(pinned, knot, before, is_unused)
      most -= 1
    }
  }

  most
}
