// Casts one play from one day's travelers.
import ./clashes { Clashes }
import ./doubling
import ./effort
import ./mending
import ./pins { Pins }
import ./rescues { Rescues }
import ./rules { Play, Traveler }
import ./search { Budget, Options }

pub type Casting =
  | goes_on(cast: List<Size>, has_fewest_changes: Bool)
  | blocked(Blocked)
  | undecided  // The search ran out of steps.

pub data Blocked {
  roles: List<Size>,  // The travelers can't cover these between them.
  rescues: Rescues,
}

// This is fixed, so that a proposal doesn't depend on which route asks for it.
const steps_to_mend = 50_000_000

// `confirmed` has each role's confirmed actor, if it has one who is traveling.
//
// Deciding whether the play can go on may take `steps`, and finding its rescues as many again.
pub fn cast_play(play: Play, travelers: [Traveler], confirmed: Pins, steps: Int) -> Casting {
  claim if result is :goes_on(cast, _) { rules.is_valid(play, travelers, cast) }
  claim if result is :goes_on(cast, _) { rules.needs_everyone(play, travelers, cast) }
  claim if result is :blocked(_) {
    every cast: List<Size> { not rules.is_valid(play, travelers, cast) }
  }

  claim if result is :blocked(blocked) {
    search.are_roles(blocked.roles, play.roles.size)
      and every cast: List<Size> { not rules.covers(play, travelers, cast, blocked.roles) }
  }

  claim if result is :blocked(blocked) {
    every rescue in blocked.rescues.found {
      rules.is_valid_once_learned(play, travelers, rescue.cast, rescue.role)
    }
  }

  claim if result is :blocked(blocked) { rescues.has_no_repeats(blocked.rescues.found) }
  claim if result is :blocked(blocked) and blocked.rescues.is_complete {
    every cast: List<Size> {
      every role in 0..play.roles.size {
        if rules.is_valid_once_learned(play, travelers, cast, role) {
          rescues.lists(blocked.rescues.found, role, cast[role])
        }
      }
    }
  }

  // It only gives up if it was given too few steps for a play of this size.
  claim every choices: Size {
    if rules.is_known_by_at_most(play, travelers, choices)
        and steps > effort.to_decide(play.roles.size, choices) {
      result is not :undecided
    }
  }

  claim if result is :blocked(blocked)
      and steps > effort.to_list_rescues(play.roles.size, travelers.size) {
    blocked.rescues.is_complete
  }

  conflicts = clashes.of_play(play)
  options = options_for(play, travelers)

  // Mending is usually much quicker than casting afresh. It only ever finds a cast, so whether and
  // why a play is blocked has nothing to do with what was confirmed.
  is_fresh = confirmed.all(actor => actor is none)
  if not is_fresh and mending.mend(conflicts, options, confirmed, steps_to_mend) is some(mended) {
    smallest = doubling.smallest_cast(conflicts, options, confirmed, mended.cast)
    return :goes_on(smallest, mended.has_fewest_changes)
  }

  var budget = Budget { steps }
  match search.solve_all(conflicts, options, edit budget) {
    :found(cast) => :goes_on(doubling.smallest_cast(conflicts, options, confirmed, cast), is_fresh)
    :stuck(roles) => :blocked(Blocked {
      roles,
      rescues: rescues.find(conflicts, options, roles, travelers.size, steps),
    })
    :gave_up => :undecided
  }
}

// Those who know the most of the play come first, as they're the likeliest to double.
fn options_for(play: Play, travelers: [Traveler]) -> Options {
  claim result.size == play.roles.size
  claim every at, role in play.roles {
    every actor: Size {
      result[at].has(actor) == (actor < travelers.size and travelers[actor].parts.has(role.id))
    }
  }

  claim every at, role in play.roles {
    result[at].size == travelers.count(traveler => traveler.parts.has(role.id))
  }

  known = travelers.map(traveler => play.roles.count(role => traveler.parts.has(role.id)))
  actors = search.up_to(travelers.size).sorted_by(actor => -known[actor])
  play.roles.map(role => actors.filter(actor => travelers[actor].parts.has(role.id)))
}
