// Finds each single role that one traveler could learn, so that a blocked play can go on.
import ./clashes { Clashes }
import ./effort
import ./search { Budget, Options }

// The cast shows that it works.
pub data Rescue { role: Size, cast: List<Size> } where role < cast.size

pub fn Rescue.actor(self) -> Size { @cast[@role] }

pub data Rescues { found: List<Rescue>, is_complete: Bool }

pub spec fn lists(found: [Rescue], role: Size, actor: Size) -> Bool {
  any rescue in found { rescue.role == role and rescue.actor() == actor }
}

pub spec fn has_no_repeats(found: [Rescue]) -> Bool {
  found.all_distinct(rescue => (rescue.role, rescue.actor()))
}

// Whether the cast fits, given that anyone may play `learned`.
pub spec fn fits_once_learned(
  clashes: Clashes,
  options: Options,
  actor_count: Size,
  cast: [Size],
  learned: Size,
) -> Bool {
  cast.size == options.size
    and learned < cast.size
    and cast[learned] < actor_count
    and every role in 0..cast.size { role == learned or options[role].has(cast[role]) }
    and every a in 0..cast.size {
      every b in 0..cast.size {
        if clashes.between(a, b) { cast[a] != cast[b] }
      }
    }
}

// Only one of the `stuck` roles is worth learning, since they stay stuck whatever else changes.
pub fn find(
  clashes: Clashes,
  options: Options,
  stuck: [Size],
  actor_count: Size,
  steps: Int,
) -> Rescues {
  proved require search.are_roles(stuck, options.size)
  proved require search.is_hopeless(clashes, options, stuck)
  claim has_no_repeats(result.found)
  claim every rescue in result.found {
    fits_once_learned(clashes, options, actor_count, rescue.cast, rescue.role)
  }

  claim if result.is_complete {
    every cast: List<Size> {
      every role in 0..options.size {
        if fits_once_learned(clashes, options, actor_count, cast, role) {
          lists(result.found, role, cast[role])
        }
      }
    }
  }

  claim if effort.has_at_most(options, actor_count)
      and steps > effort.to_list_rescues(options.size, actor_count) {
    result.is_complete
  }

  prove stuck.size <= options.size by { pigeonhole_in_range(stuck, role => role, 0, options.size) }
  var budget = Budget { steps }, found = List<Rescue>()
  for at, role in stuck {
    invariant if effort.has_at_most(options, actor_count) {
      steps - budget.steps <= at * effort.to_list_learners(options.size, actor_count)
    }

    invariant has_no_repeats(found) and every rescue in found { stuck[..at].has(rescue.role) }
    invariant every cast: List<Size> {
      every done in stuck[..at] {
        if fits_once_learned(clashes, options, actor_count, cast, done)
            and not options[done].has(cast[done]) {
          lists(found, done, cast[done])
        }
      }
    }

    more = learners_of(clashes, options, role, actor_count, edit budget)
    found.append(more.found)
    if not more.is_complete { return Rescues { found, is_complete: false } }
  }

  Rescues { found, is_complete: true }
}

// Offers the role to all who don't know it. Each cast that turns up names one learner, who is then
// left out of the offer, so there's only one search that fails.
fn learners_of(
  clashes: Clashes,
  options: Options,
  role: Size,
  actor_count: Size,
  edit budget: Budget,
) -> Rescues {
  proved require role < options.size
  claim has_no_repeats(result.found) and every rescue in result.found { rescue.role == role }
  claim every rescue in result.found {
    fits_once_learned(clashes, options, actor_count, rescue.cast, rescue.role)
  }

  claim if result.is_complete {
    every cast: List<Size> {
      if fits_once_learned(clashes, options, actor_count, cast, role)
          and not options[role].has(cast[role]) {
        lists(result.found, role, cast[role])
      }
    }
  }

  claim result.is_complete or budget.is_spent()
  claim if effort.has_at_most(options, actor_count) {
    old budget.steps - budget.steps <= effort.to_list_learners(options.size, actor_count)
  }

  var offered = copy options, found = List<Rescue>()
  offered[role] = search.up_to(actor_count).filter(actor => not options[role].has(actor))
  loop {
    invariant found.size + offered[role].size <= actor_count
    invariant if effort.has_at_most(options, actor_count) {
      effort.has_at_most(offered, actor_count)
        and old budget.steps - budget.steps
          <= found.size * effort.to_decide(options.size, actor_count)
    }

    invariant every rescue in found {
      rescue.role == role and not offered[role].has(rescue.actor())
    }

    invariant every actor in offered[role] { actor < actor_count }
    invariant every actor in 0..actor_count {
      options[role].has(actor) or offered[role].has(actor) or lists(found, role, actor)
    }

    match search.solve_all(clashes, offered, edit budget) {
      :found(cast) => {
        offered[role].retain(actor => actor != cast[role])
        found.push(Rescue { role, cast })
      }
      :stuck(_) => return Rescues { found, is_complete: true }
      :gave_up => return Rescues { found, is_complete: false }
    }
  }
}
