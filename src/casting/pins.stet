// Casts a play around some roles whose actors are already chosen.
import ./clashes { Clashes }
import ./search { Budget, Options, Outcome }

// The actor that each role is pinned to, or none if it's open.
pub type Pins = List<Size?>

// Finds a cast that keeps every pin. If there's none, it's stuck on a knot: some pinned roles that
// no cast can leave as they all are. A knot is empty if the play can't be cast even with no pins.
pub fn cast_around(clashes: Clashes, options: Options, pins: Pins, edit budget: Budget) -> Outcome {
  roles = search.up_to(options.size)
  pinned = roles.filter(role => pins[role] is not none)
  open = roles.filter(role => pins[role] is none)
  budget.spend(pinned.size * (pinned.size + open.sum(role => options[role].size)))
  budget.spend_on(options)

  for role in pinned {
    if pins[role] is some(actor) and rival(clashes, pins, pinned, role, actor) is some(other) {
      return :stuck([role, other])
    }
  }

  left: Options = List.filled_by(options.size, role => {
    if pins[role] is not none { return [] }
    options[role].filter(actor => rival(clashes, pins, pinned, role, actor) is none)
  })

  match search.solve_some(clashes, left, open, edit budget) {
    :found(cast) => :found(List.filled_by(options.size, role => pins[role] else cast[role]))
    :stuck(stuck) => :stuck(rivals_of(clashes, options, pins, pinned, stuck))
    :gave_up => :gave_up
  }
}

// A pinned role that keeps `actor` out of `role`.
fn rival(clashes: Clashes, pins: Pins, pinned: [Size], role: Size, actor: Size) -> Size? {
  pinned.first_where(other => pins[other] == actor and clashes.has(role, other))
}

// Enough of the pinned roles to keep the same actors out of `roles` as all of them do.
fn rivals_of(
  clashes: Clashes,
  options: Options,
  pins: Pins,
  pinned: [Size],
  roles: [Size],
) -> List<Size> {
  var rivals = List<Size>()
  for role in roles {
    for actor in options[role] {
      if rival(clashes, pins, rivals, role, actor) is none
          and rival(clashes, pins, pinned, role, actor) is some(other) {
        rivals.push(other)
      }
    }
  }

  rivals
}
