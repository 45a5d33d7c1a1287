// Casts one play from one day's travelers.
import ./clashes { Clashes }
import ./rules { Play, Traveler }
import ./search { Budget, Options }

pub type Casting =
  | goes_on(List<Size>)  // The cast.
  | blocked(List<Size>)  // Roles that the travelers can't cover between them.
  | undecided            // The search ran out of steps.

pub fn cast_play(play: Play, travelers: [Traveler], steps: Int) -> Casting {
  claim if result is :goes_on(cast) { rules.is_valid(play, travelers, cast) }
  claim if result is :blocked(_) {
    every cast: List<Size> { not rules.is_valid(play, travelers, cast) }
  }

  conflicts = clashes.of_play(play)
  options = options_for(play, travelers)
  var budget = Budget { steps }
  match search.solve_all(conflicts, options, edit budget) {
    :found(cast) => :goes_on(cast)
    :stuck(roles) => :blocked(roles)
    :gave_up => :undecided
  }
}

// Those who know the most of the play come first, as they're the likeliest to double.
fn options_for(play: Play, travelers: [Traveler]) -> Options {
  claim result.size == play.roles.size
  claim every at, role in play.roles {
    every actor: Size {
      result[at].has(actor) == (actor < travelers.size and travelers[actor].parts.has(role.id))
    }
  }

  known = travelers.map(traveler => play.roles.count(role => traveler.parts.has(role.id)))
  actors = search.up_to(travelers.size).sorted_by(actor => -known[actor])
  play.roles.map(role => actors.filter(actor => travelers[actor].parts.has(role.id)))
}
