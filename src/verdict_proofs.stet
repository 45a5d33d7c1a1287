// Carries what casting/ proves, about positions in a copy of the play, over to promises.stet.
part of verdict

spec fn is_copy(play: Play, timed: rules.Play) -> Bool {
  timed.roles.size == play.roles.size
    and every at, role in play.roles {
      timed.roles[at].id == role.id and timed.roles[at].change_seconds == role.change_seconds
    }
    and timed.scenes.size == play.scenes.size
    and every at, scene in play.scenes {
      timed.scenes[at].seconds == scene.seconds
        and identical(timed.scenes[at].role_ids, scene.role_ids)
    }
}

// Two roles can have one actor in the copy just when they can in the saved play.
proof fn same_doubles(play: Play, timed: rules.Play) {
  require is_copy(play, timed)
  claim every a, first in play.roles {
    every b, second in play.roles {
      promises.can_follow(play.scenes, first, second)
        == (not rules.share_a_scene(timed.scenes, timed.roles[a], timed.roles[b])
          and rules.has_time_to_change(timed.scenes, timed.roles[a], timed.roles[b]))
    }
  }
}

spec fn is_company(travelers: [Traveler], company: [rules.Traveler]) -> Bool {
  company.size == travelers.size <= 1 << 48
    and every at, traveler in travelers { identical(company[at].parts, traveler.parts) }
}

// The same cast, with each actor's position among the travelers in place of their id.
spec fn positions_of(travelers: [Traveler], actors: [Int]) -> [Size] {
  opaque

  require travelers.size <= 1 << 48
  claim result.size == actors.size
  claim every at, actor in actors {
    if any traveler in travelers { traveler.id == actor } {
      result[at] < travelers.size and travelers[result[at]].id == actor
    }
  }

  actors.map(actor => travelers.find_where(traveler => traveler.id == actor) else 0)
}

// Whoever could add a role in the saved play could add it in the copy too.
proof fn stays_needed(
  play: Play,
  travelers: [Traveler],
  timed: rules.Play,
  company: [rules.Traveler],
  cast: [Size],
  actors: [Int],
) {
  require promises.has_unique_ids(play, travelers),
    is_copy(play, timed),
    is_company(travelers, company)
  require rules.needs_everyone(timed, company, cast), actors.size == cast.size
  require every at, actor in cast { actor < travelers.size and actors[at] == travelers[actor].id }
  claim promises.needs_everyone(play, travelers, actors)

  same_doubles(play, timed)
  prove every at, role in play.roles {
    every other in 0..cast.size {
      if promises.could_add(play, travelers, actors, actors[other], role) {
        rules.could_add(timed, company, cast, cast[other], timed.roles[at])
      }
    }
  }
}

// A cast of the listed roles would also be one in the copy, which has none.
proof fn stays_blocked(
  play: Play,
  travelers: [Traveler],
  timed: rules.Play,
  company: [rules.Traveler],
  positions: [Size],
  listed: [BlockedRole],
) {
  require promises.has_unique_ids(play, travelers),
    is_copy(play, timed),
    is_company(travelers, company)
  require every at in positions {
    at < play.roles.size and promises.is_listed(listed, play.roles[at])
  }

  require every cast: List<Size> { not rules.covers(timed, company, cast, positions) }
  claim every actors: List<Int> { not promises.covers(play, travelers, actors, listed) } by {
    same_doubles(play, timed)
    prove if promises.covers(play, travelers, actors, listed) {
      rules.covers(timed, company, positions_of(travelers, actors), positions)
    }
  }
}

spec fn is_same_rescue(
  play: Play,
  travelers: [Traveler],
  found: rescues.Rescue,
  listed: Rescue,
) -> Bool {
  found.role < play.roles.size
    and promises.names_role(listed.role, play.roles[found.role])
    and found.actor() < travelers.size
    and promises.names_actor(listed.actor, travelers[found.actor()])
}

spec fn are_same_rescues(
  play: Play,
  travelers: [Traveler],
  found: [rescues.Rescue],
  listed: [Rescue],
) -> Bool {
  every each in found {
    any rescue in listed { is_same_rescue(play, travelers, each, rescue) }
  }
    and every rescue in listed {
      any each in found { is_same_rescue(play, travelers, each, rescue) }
    }
}

// The cast that the search found for a rescue is the one that shows it works.
proof fn rescues_work(
  play: Play,
  travelers: [Traveler],
  timed: rules.Play,
  company: [rules.Traveler],
  found: [rescues.Rescue],
  listed: [Rescue],
) {
  require promises.has_unique_ids(play, travelers),
    is_copy(play, timed),
    is_company(travelers, company)
  require are_same_rescues(play, travelers, found, listed)
  require every each in found {
    rules.is_valid_once_learned(timed, company, each.cast, each.role)
  }

  claim every rescue in listed { promises.works(play, travelers, rescue) } by {
    if found.first_where(each => is_same_rescue(play, travelers, each, rescue)) is some(each) {
      same_doubles(play, timed)
      actors = each.cast.map(at => travelers.get(at)?.id else 0)
      prove promises.is_valid_once_learned(play, travelers, actors, each.role)
      prove actors[each.role] == rescue.actor.id
    }
  }
}

// Any rescue of the saved play is also one of the copy, so a complete search has found it.
proof fn none_is_missing(
  play: Play,
  travelers: [Traveler],
  timed: rules.Play,
  company: [rules.Traveler],
  found: [rescues.Rescue],
  listed: [Rescue],
) {
  require promises.has_unique_ids(play, travelers),
    is_copy(play, timed),
    is_company(travelers, company)
  require are_same_rescues(play, travelers, found, listed)
  claim if every cast: List<Size> {
    every role in 0..timed.roles.size {
      if rules.is_valid_once_learned(timed, company, cast, role) {
        rescues.lists(found, role, cast[role])
      }
    }
  } {
    promises.has_every_rescue(play, travelers, listed)
  }

  same_doubles(play, timed)
  prove every actors: List<Int> {
    every at in 0..play.roles.size {
      if promises.is_valid_once_learned(play, travelers, actors, at) {
        rules.is_valid_once_learned(timed, company, positions_of(travelers, actors), at)
      }
    }
  }
}
