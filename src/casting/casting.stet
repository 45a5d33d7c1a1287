// Casts one play from one day's travelers.
import ./allowances
import ./blame { Blame }
import ./clashes { Clashes }
import ./doubling
import ./effort
import ./mending { Proposal }
import ./needless
import ./pins { Pins }
import ./rescues { Rescues }
import ./rules { Play, Traveler }
import ./search { Budget, Options }

pub type Casting =
  | goes_on(cast: List<Size>, has_fewest_changes: Bool)
  | blocked(Blocked)
  | undecided  // The search ran out of steps.

pub data Blocked {
  roles: List<Size>,             // The travelers can't cover these between them.
  has_no_blameless_roles: Bool,  // It's false if the search for those ran out.
  rescues: Rescues,
}

// `confirmed` has each role's confirmed actor, if it has one who is traveling.
//
// Deciding whether the play can go on may take `steps`. So may narrowing down its blocked roles,
// and so may finding its rescues. allowances.stet says what a proposal may take.
pub fn cast_play(play: Play, travelers: [Traveler], confirmed: Pins, steps: Int) -> Casting {
  proved require confirmed.size == play.roles.size
  claim if result is :goes_on(cast, _) { rules.is_valid(play, travelers, cast) }
  claim if result is :goes_on(cast, _) { rules.needs_everyone(play, travelers, confirmed, cast) }
  claim if result is :goes_on(cast, _) {
    rules.has_no_needless_changes(play, travelers, confirmed, cast)
  }

  claim if result is :goes_on(cast, true) {
    every other: List<Size> {
      if rules.is_valid(play, travelers, other) {
        rules.kept(confirmed, other) <= rules.kept(confirmed, cast)
      }
    }
  }

  // A whole confirmed cast that keeps the rules goes on as it is, whatever its size.
  claim if confirmed.all(actor => actor is not none) and any cast: List<Size> {
    rules.is_valid(play, travelers, cast) and rules.keeps_all(confirmed, cast)
  } {
    result is :goes_on(shown, true) and rules.keeps_all(confirmed, shown)
  }

  claim if result is :blocked(_) {
    every cast: List<Size> { not rules.is_valid(play, travelers, cast) }
  }

  claim if result is :blocked(blocked) {
    search.are_roles(blocked.roles, play.roles.size)
      and every cast: List<Size> { not rules.covers(play, travelers, cast, blocked.roles) }
  }

  claim if result is :blocked(blocked) and blocked.has_no_blameless_roles {
    every role in blocked.roles { rules.is_in_the_way(play, travelers, blocked.roles, role) }
  }

  claim if result is :blocked(blocked) {
    every rescue in blocked.rescues.found {
      rules.is_valid_once_learned(play, travelers, rescue.cast, rescue.role)
    }
  }

  claim if result is :blocked(blocked) { rescues.has_no_repeats(blocked.rescues.found) }
  claim if result is :blocked(blocked) and blocked.rescues.is_complete {
    every cast: List<Size> {
      every role in 0..play.roles.size {
        if rules.is_valid_once_learned(play, travelers, cast, role) {
          rescues.lists(blocked.rescues.found, role, cast[role])
        }
      }
    }
  }

  // It only gives up if it was given too few steps for a play of this size.
  claim every choices: Size {
    if rules.is_known_by_at_most(play, travelers, choices)
        and steps > effort.to_decide(play.roles.size, choices) {
      result is not :undecided
    }
  }

  claim every choices: Size {
    if result is :blocked(blocked)
        and rules.is_known_by_at_most(play, travelers, choices)
        and steps > effort.to_narrow(play.roles.size, choices) {
      blocked.has_no_blameless_roles
    }
  }

  claim if result is :blocked(blocked)
      and steps > effort.to_list_rescues(play.roles.size, travelers.size) {
    blocked.rescues.is_complete
  }

  conflicts = clashes.of_play(play)
  options = options_for(play, travelers)

  // Mending is usually much quicker than casting afresh. It only ever finds a cast, so whether and
  // why a play is blocked has nothing to do with what was confirmed.
  mended = if confirmed.any(actor => actor is not none) {
    mending.mend(conflicts, options, confirmed, allowances.mending)
  } else {
    none
  }

  var budget = Budget { steps }
  proposal = mended else match search.solve_all(conflicts, options, edit budget) {
    :found(fresh) => from_fresh_cast(conflicts, options, confirmed, fresh)
    :stuck(stuck) => return :blocked(explained(conflicts, options, stuck, travelers.size, steps))
    :gave_up => return :undecided
  }

  doubled = doubling.smallest_cast(conflicts, options, confirmed, proposal.cast)
  cast = needless.drop_changes_and_actors(conflicts, options, confirmed, doubled)
  proof nothing_is_needless_by_the_rules(play, travelers, conflicts, options, confirmed, cast)
  :goes_on(cast, proposal.has_fewest_changes)
}

// What to propose, given a cast that was found without looking at the confirmed one.
fn from_fresh_cast(
  conflicts: Clashes,
  options: Options,
  confirmed: Pins,
  fresh: [Size],
) -> Proposal {
  proved require confirmed.size == options.size

  // With nothing confirmed, no cast has fewer changes than another.
  if confirmed.all(actor => actor is none) {
    return Proposal { cast: copy fresh, has_fewest_changes: true }
  }

  // Mending has already used trial and error, but it had to start from the confirmed roles, and
  // never completed a cast. Starting from a whole one, it can only get closer.
  steps = allowances.mending.trial_and_error
  close = mending.close_cast(conflicts, options, confirmed, copy fresh, steps)
  Proposal { cast: close else copy fresh, has_fewest_changes: false }
}

fn explained(
  conflicts: Clashes,
  options: Options,
  stuck: [Size],
  actor_count: Size,
  steps: Int,
) -> Blocked {
  proved require search.are_roles(stuck, options.size),
    search.is_hopeless(conflicts, options, stuck)

  Blame { roles, is_complete } = blame.narrow(conflicts, options, stuck, steps)
  Blocked {
    roles,
    has_no_blameless_roles: is_complete,
    rescues: rescues.find(conflicts, options, roles, actor_count, steps),
  }
}

// Confirming never changes a status, except from undecided, nor the blocked roles or the rescues.
pub proof fn only_settles_undecided(
  play: Play,
  travelers: [Traveler],
  confirmed: Pins,
  open: Pins,
  steps: Int,
) {
  require confirmed.size == open.size == play.roles.size, every actor in open { actor is none }
  claim if cast_play(play, travelers, open, steps) returns without {
    if cast_play(play, travelers, confirmed, steps) returns shown {
      match without {
        :goes_on(_, _) => shown is :goes_on(_, _)
        :blocked(_) => shown == without
        :undecided => true
      }
    }
  }
}

// needless.stet goes by clashes and options. This says the same of the play and its travelers.
proof fn nothing_is_needless_by_the_rules(
  play: Play,
  travelers: [Traveler],
  conflicts: Clashes,
  options: Options,
  confirmed: Pins,
  cast: [Size],
) {
  require options.size == cast.size == play.roles.size
  require every a, first in play.roles {
    every b, second in play.roles {
      conflicts.between(a, b) == (a != b and not clashes.can_double(play.scenes, first, second))
    }
  }

  require every at, role in play.roles {
    every actor, traveler in travelers { options[at].has(actor) == traveler.parts.has(role.id) }
  }

  require needless.needs_everyone(conflicts, options, confirmed, cast)
  require needless.has_no_needless_changes(conflicts, options, confirmed, cast)
  claim rules.needs_everyone(play, travelers, confirmed, cast)
  claim rules.has_no_needless_changes(play, travelers, confirmed, cast)
}

// Those who know the most of the play come first, as they're the likeliest to double.
fn options_for(play: Play, travelers: [Traveler]) -> Options {
  claim result.size == play.roles.size
  claim every at, role in play.roles {
    every actor: Size {
      result[at].has(actor) == (actor < travelers.size and travelers[actor].parts.has(role.id))
    }
  }

  claim every at, role in play.roles {
    result[at].size == travelers.count(traveler => traveler.parts.has(role.id))
  }

  known = travelers.map(traveler => play.roles.count(role => traveler.parts.has(role.id)))
  actors = search.up_to(travelers.size).sorted_by(actor => -known[actor])
  play.roles.map(role => actors.filter(actor => travelers[actor].parts.has(role.id)))
}
