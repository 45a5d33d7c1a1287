// What casting/ proves is about positions in a copy of the play. These carry that over to the play
// itself, in the words of promises.stet, or carry a fact about the play back to the copy.
part of verdict

// Two roles can have one actor in the copy just when they can in the performed play.
proof fn same_doubles(play: Play, timed: rules.Play) {
  require is_copy(play, timed)
  claim every a, first in play.roles {
    every b, second in play.roles {
      promises.can_follow(play.scenes, first, second)
        == (not rules.share_a_scene(timed.scenes, timed.roles[a], timed.roles[b])
          and rules.has_time_to_change(timed.scenes, timed.roles[a], timed.roles[b]))
    }
  }
}

proof fn same_meetings(play: Play, timed: rules.Play) {
  require is_copy(play, timed)
  claim every a, first in play.roles {
    every b, second in play.roles {
      promises.are_in_one_scene(play.scenes, first, second)
        == rules.share_a_scene(timed.scenes, timed.roles[a], timed.roles[b])
    }
  }
}

spec fn reports_pairs_before(play: Play, confirmed: Confirmed, found: [Problem], end: Int) -> Bool {
  every b, second in play.roles {
    every a in 0..b {
      a >= end or promises.reports_pair(play, confirmed, found, play.roles[a], second)
    }
  }
}

spec fn is_same_cast(travelers: [Traveler], cast: [Size], actors: [Int]) -> Bool {
  actors.size == cast.size
    and every at, actor in cast { actor < travelers.size and actors[at] == travelers[actor].id }
}

// The same cast, with each actor's position among the travelers in place of their id.
spec fn positions_of(travelers: [Traveler], actors: [Int]) -> [Size] {
  opaque

  require travelers.size <= 1 << 48
  claim result.size == actors.size
  claim every at, actor in actors {
    if any traveler in travelers { traveler.id == actor } {
      result[at] < travelers.size and travelers[result[at]].id == actor
    }
  }

  actors.map(actor => travelers.find_where(traveler => traveler.id == actor) else 0)
}

// Whoever could add a role in the performed play could add it in the copy too.
proof fn Translation.need_for_everyone_carries_over(self, cast: [Size], actors: [Int]) {
  require is_same_cast(@travelers, cast, actors)
  require rules.needs_everyone(@timed, @company, @pinned, cast)
  claim promises.needs_everyone(@play, @travelers, @confirmed, actors)

  same_doubles(@play, @timed)
  prove every at, role in @play.roles {
    every other in 0..cast.size {
      if promises.could_add(@play, @travelers, actors, actors[other], role) {
        rules.could_add(@timed, @company, cast, cast[other], @timed.roles[at])
      }
    }
  }
}

// A role that could go back in the performed play could go back in the copy too.
proof fn Translation.lack_of_needless_changes_carries_over(self, cast: [Size], actors: [Int]) {
  require is_same_cast(@travelers, cast, actors)
  require rules.has_no_needless_changes(@timed, @company, @pinned, cast)
  claim promises.has_no_needless_changes(@play, @travelers, @confirmed, actors)

  same_doubles(@play, @timed)
}

proof fn Translation.keeps_as_many(self, cast: [Size], actors: [Int]) {
  require is_same_cast(@travelers, cast, actors)
  claim promises.kept(@play, @confirmed, actors) == rules.kept(@pinned, cast)
}

proof fn Translation.valid_cast_carries_back(self, actors: [Int]) {
  require promises.is_valid(@play, @travelers, actors)
  claim rules.is_valid(@timed, @company, positions_of(@travelers, actors))
  claim is_same_cast(@travelers, positions_of(@travelers, actors), actors)

  same_doubles(@play, @timed)
}

// A cast that kept more of the performed play's confirmed roles would keep more in the copy too.
proof fn Translation.fewest_changes_carry_over(self, cast: [Size], actors: [Int]) {
  require is_same_cast(@travelers, cast, actors)
  claim if every other: List<Size> {
    if rules.is_valid(@timed, @company, other) {
      rules.kept(@pinned, other) <= rules.kept(@pinned, cast)
    }
  } {
    promises.has_fewest_changes(@play, @travelers, @confirmed, actors)
  }

  @keeps_as_many(cast, actors)
  prove every other: List<Int> {
    if promises.is_valid(@play, @travelers, other) {
      rules.is_valid(@timed, @company, positions_of(@travelers, other))
        and promises.kept(@play, @confirmed, other)
          == rules.kept(@pinned, positions_of(@travelers, other))
    }
  } by {
    if promises.is_valid(@play, @travelers, other) { @valid_cast_carries_back(other) }
  }
}

// A whole confirmed cast with no problems is a valid cast of the copy.
proof fn Translation.sound_cast_carries_back(self) {
  claim if promises.has_no_open_roles(@play, @confirmed)
      and promises.is_sound(@play, @travelers, @confirmed) {
    any cast: List<Size> {
      rules.is_valid(@timed, @company, cast) and rules.keeps_all(@pinned, cast)
    }
  }

  if promises.has_no_open_roles(@play, @confirmed)
      and promises.is_sound(@play, @travelers, @confirmed) {
    actors = @play.roles.map(role => @confirmed.get(role.id)?.id else 0)
    @valid_cast_carries_back(actors)
  }
}

proof fn Translation.small_size_carries_back(self) {
  claim if promises.is_known_by_at_most(@play, @travelers, 2) {
    rules.is_known_by_at_most(@timed, @company, 2)
  }

  claim if promises.is_known_by_at_most(@play, @travelers, 3) {
    rules.is_known_by_at_most(@timed, @company, 3)
  }
}

// A cast of the listed roles would also be one in the copy, which has none.
proof fn Translation.blockage_carries_over(self, positions: [Size], listed: [BlockedRole]) {
  require every at in positions {
    at < @play.roles.size and promises.is_listed(listed, @play.roles[at])
  }

  require every cast: List<Size> { not rules.covers(@timed, @company, cast, positions) }
  claim every actors: List<Int> { not promises.covers(@play, @travelers, actors, listed) } by {
    same_doubles(@play, @timed)
    prove if promises.covers(@play, @travelers, actors, listed) {
      rules.covers(@timed, @company, positions_of(@travelers, actors), positions)
    }
  }
}

// A cast of the rest in the copy is also one in the performed play.
proof fn Translation.blame_carries_over(self, positions: [Size], listed: [BlockedRole]) {
  require every each in listed {
    any at in positions { at < @play.roles.size and @play.roles[at].id == each.role.id }
  }

  claim if every at in positions { rules.is_in_the_way(@timed, @company, positions, at) } {
    promises.has_no_blameless_roles(@play, @travelers, listed)
  }

  same_doubles(@play, @timed)
  prove every left_out in listed {
    every at in positions {
      every cast: List<Size> {
        if at < @play.roles.size
            and @play.roles[at].id == left_out.role.id
            and rules.covers(@timed, @company, cast, positions.filter(other => other != at)) {
          promises.covers(
            @play,
            @travelers,
            cast.map(actor => @travelers.get(actor)?.id else 0),
            listed.filter(each => each.role.id != left_out.role.id),
          )
        }
      }
    }
  }
}

spec fn is_same_rescue(
  play: Play,
  travelers: [Traveler],
  found: rescues.Rescue,
  listed: Rescue,
) -> Bool {
  found.role < play.roles.size
    and promises.names_role(listed.role, play.roles[found.role])
    and found.actor() < travelers.size
    and promises.names_actor(listed.actor, travelers[found.actor()])
}

spec fn are_same_rescues(
  play: Play,
  travelers: [Traveler],
  found: [rescues.Rescue],
  listed: [Rescue],
) -> Bool {
  every each in found {
    any rescue in listed { is_same_rescue(play, travelers, each, rescue) }
  }
    and every rescue in listed {
      any each in found { is_same_rescue(play, travelers, each, rescue) }
    }
}

// The cast that the search found for a rescue is the one that shows it works.
proof fn Translation.working_rescues_carry_over(self, found: [rescues.Rescue], listed: [Rescue]) {
  require are_same_rescues(@play, @travelers, found, listed)
  require every each in found {
    rules.is_valid_once_learned(@timed, @company, each.cast, each.role)
  }

  claim every rescue in listed { promises.works(@play, @travelers, rescue) } by {
    if found.first_where(each => is_same_rescue(@play, @travelers, each, rescue)) is some(each) {
      same_doubles(@play, @timed)
      actors = each.cast.map(at => @travelers.get(at)?.id else 0)
      prove promises.is_valid_once_learned(@play, @travelers, actors, each.role)
      prove actors[each.role] == rescue.actor.id
    }
  }
}

// Any rescue of the performed play is also one of the copy, so a complete search has found it.
proof fn Translation.complete_rescues_carry_over(self, found: [rescues.Rescue], listed: [Rescue]) {
  require are_same_rescues(@play, @travelers, found, listed)
  claim if every cast: List<Size> {
    every role in 0..@timed.roles.size {
      if rules.is_valid_once_learned(@timed, @company, cast, role) {
        rescues.lists(found, role, cast[role])
      }
    }
  } {
    promises.has_every_rescue(@play, @travelers, listed)
  }

  same_doubles(@play, @timed)
  prove every actors: List<Int> {
    every at in 0..@play.roles.size {
      if promises.is_valid_once_learned(@play, @travelers, actors, at) {
        rules.is_valid_once_learned(@timed, @company, positions_of(@travelers, actors), at)
      }
    }
  }
}
