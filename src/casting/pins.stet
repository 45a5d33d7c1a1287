// Casts a play around some roles whose actors are already chosen.
import ./clashes { Clashes }
import ./rules
import ./search { Budget, Options, Outcome }

// The actor that each role is pinned to, or none if it's open.
pub type Pins = List<Size?>

pub spec fn count(pins: Pins) -> Int { pins.count(pin => pin is not none) }

// Each role is pinned to one of its own options, if at all.
pub spec fn are_possible(options: Options, pins: Pins) -> Bool {
  pins.size == options.size and every role, pin in pins {
    if pin is some(actor) { options[role].has(actor) }
  }
}

// These are some of `all`.
pub spec fn are_within(pins: Pins, all: Pins) -> Bool {
  pins.size == all.size and every role, pin in pins { pin is none or pin == all[role] }
}

pub spec fn breaks(pins: Pins, roles: [Size], cast: [Size]) -> Bool {
  any role in roles {
    role < pins.size and role < cast.size and pins[role] != cast[role]
  }
}

// A knot is some pinned roles that no cast can leave as they all are. It's empty if the play can't
// be cast even with no pins.
pub spec fn is_knot(clashes: Clashes, options: Options, pins: Pins, roles: [Size]) -> Bool {
  every role in roles { role < pins.size and pins[role] is not none } and every cast: List<Size> {
    if search.fits_all(clashes, options, cast) { breaks(pins, roles, cast) }
  }
}

// Every role is pinned, and no actor has two that clash.
pub spec fn is_whole(clashes: Clashes, pins: Pins) -> Bool {
  every a, pin in pins {
    pin is not none and every b, other in pins {
      if clashes.between(a, b) { pin != other }
    }
  }
}

// Finds a cast that keeps every pin, or else a knot.
pub fn cast_around(clashes: Clashes, options: Options, pins: Pins, edit budget: Budget) -> Outcome {
  proved require are_possible(options, pins)
  claim if result is :found(cast) {
    search.fits_all(clashes, options, cast) and rules.keeps_all(pins, cast)
  }

  claim if result is :stuck(roles) { is_knot(clashes, options, pins, roles) }
  claim if is_whole(clashes, pins) { result is :found(_) }

  roles = search.up_to(options.size)
  pinned = roles.filter(role => pins[role] is not none)
  open = roles.filter(role => pins[role] is none)
  budget.spend(pinned.size * (pinned.size + open.sum(role => options[role].size)))
  budget.spend_on(options)

  for at, role in pinned {
    invariant every done in pinned[..at] {
      every other in pinned {
        if clashes.between(done, other) { pins[done] != pins[other] }
      }
    }

    if pins[role] is some(actor) and rival(clashes, pins, pinned, role, actor) is some(other) {
      return :stuck([role, other])
    }
  }

  left: Options = List.filled_by(options.size, role => {
    if pins[role] is not none { return [] }
    options[role].filter(actor => rival(clashes, pins, pinned, role, actor) is none)
  })

  prove every a, pin in pins {
    every b, other in pins {
      if pin is not none and clashes.between(a, b) { pin != other }
    }
  }

  prove every role in open { leaves_pins_alone(clashes, options, pins, role, left[role]) }

  match search.solve_some(clashes, left, open, edit budget) {
    :found(others) => {
      cast = List.filled_by(options.size, role => pins[role] else others[role])
      proof fits_around(clashes, options, pins, left, open, others, cast)
      :found(cast)
    }
    :stuck(stuck) => {
      knot = rivals_of(clashes, options, pins, pinned, stuck)
      prove every cast: List<Size> {
        if search.fits_all(clashes, options, cast) and not breaks(pins, knot, cast) {
          search.fits(clashes, left, stuck, cast)
        }
      }

      :stuck(knot)
    }
    :gave_up => :gave_up
  }
}

// Each of these actors is one of the role's options, and has no pinned role that clashes with it.
spec fn leaves_pins_alone(
  clashes: Clashes,
  options: Options,
  pins: Pins,
  role: Size,
  actors: [Size],
) -> Bool {
  role < options.size and every actor in actors {
    options[role].has(actor) and every other, pin in pins {
      if clashes.between(role, other) { pin != actor }
    }
  }
}

proof fn fits_around(
  clashes: Clashes,
  options: Options,
  pins: Pins,
  left: Options,
  open: [Size],
  others: [Size],
  cast: [Size],
) {
  require are_possible(options, pins), left.size == options.size == cast.size
  require every a, pin in pins {
    every b, other in pins {
      if pin is not none and clashes.between(a, b) { pin != other }
    }
  }

  require every role in open {
    role < left.size and leaves_pins_alone(clashes, options, pins, role, left[role])
  }

  require search.fits(clashes, left, open, others)
  require every role, pin in pins {
    pin == cast[role] or (open.has(role) and cast[role] == others[role])
  }

  claim search.fits_all(clashes, options, cast)
}

spec fn is_kept_out(clashes: Clashes, pins: Pins, pinned: [Size], role: Size, actor: Size) -> Bool {
  any other in pinned {
    other < pins.size and pins[other] == actor and clashes.between(role, other)
  }
}

// A pinned role that keeps `actor` out of `role`.
fn rival(clashes: Clashes, pins: Pins, pinned: [Size], role: Size, actor: Size) -> Size? {
  claim (result is not none) == is_kept_out(clashes, pins, pinned, role, actor)
  claim if result is some(other) {
    pinned.has(other)
      and other < pins.size
      and pins[other] == actor
      and clashes.between(role, other)
  }

  pinned.first_where(other => pins[other] == actor and clashes.has(role, other))
}

spec fn blocks_alike(
  clashes: Clashes,
  pins: Pins,
  all: [Size],
  few: [Size],
  role: Size,
  actors: [Size],
) -> Bool {
  every actor in actors {
    if is_kept_out(clashes, pins, all, role, actor) { is_kept_out(clashes, pins, few, role, actor) }
  }
}

// Enough of the pinned roles to keep the same actors out of `roles` as all of them do.
fn rivals_of(
  clashes: Clashes,
  options: Options,
  pins: Pins,
  pinned: [Size],
  roles: [Size],
) -> List<Size> {
  claim every role in result { pinned.has(role) }
  claim every role in roles {
    role < options.size and blocks_alike(clashes, pins, pinned, result, role, options[role])
  }

  var rivals = List<Size>()
  for role in roles {
    for actor in options[role] {
      if rival(clashes, pins, rivals, role, actor) is none
          and rival(clashes, pins, pinned, role, actor) is some(other) {
        rivals.push(other)
      }
    }
  }

  rivals
}
