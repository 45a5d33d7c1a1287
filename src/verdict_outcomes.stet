// Puts the names back into what casting/ has found, and with that turns its claims into promises.
part of verdict

// ## A play that can go on

fn Translation.staged(self, cast: [Size], has_fewest_changes: Bool) -> Staged {
  proved require rules.is_valid(@timed, @company, cast)
  proved require rules.needs_everyone(@timed, @company, @pinned, cast)
  proved require rules.has_no_needless_changes(@timed, @company, @pinned, cast)
  proved require if has_fewest_changes {
    every other: List<Size> {
      if rules.is_valid(@timed, @company, other) {
        rules.kept(@pinned, other) <= rules.kept(@pinned, cast)
      }
    }
  }

  claim promises.is_staged(@play, @travelers, result.cast)
  claim promises.needs_everyone(
    @play,
    @travelers,
    @confirmed,
    result.cast.map(part => part.actor.id),
  )
  claim promises.has_no_needless_changes(
    @play,
    @travelers,
    @confirmed,
    result.cast.map(part => part.actor.id),
  )
  claim if result.has_fewest_changes == true {
    promises.has_fewest_changes(
      @play,
      @travelers,
      @confirmed,
      result.cast.map(part => part.actor.id),
    )
  }

  claim if rules.keeps_all(@pinned, cast) and every pin in @pinned { pin is not none } {
    every part in result.cast {
      promises.is_confirmed(@confirmed, part.role.id, part.actor.id)
    }
  }

  shown = parts_of(@play, @travelers, cast)
  spec actors = shown.map(part => part.actor.id)
  proof same_doubles(@play, @timed)
  proof @need_for_everyone_carries_over(cast, actors)
  proof @lack_of_needless_changes_carries_over(cast, actors)
  proof @fewest_changes_carry_over(cast, actors)
  with_changes(shown, @confirmed, has_fewest_changes)
}

fn parts_of(play: Play, travelers: [Traveler], cast: [Size]) -> List<Part> {
  List.filled_by(cast.size, at => Part {
    role: named(play.roles[at]),
    actor: travelers[cast[at]].named(),
  })
}

fn with_changes(take cast: List<Part>, confirmed: Confirmed, has_fewest_changes: Bool) -> Staged {
  claim result.cast == cast
  claim result.has_fewest_changes
    == if confirmed.is_empty() { none } else { some(has_fewest_changes) }
  claim if every part in cast {
    promises.is_confirmed(confirmed, part.role.id, part.actor.id)
  } {
    result.changes is none or (result.changes is some(changes) and changes.is_empty())
  }

  claim confirmed.is_empty()
    or (result.changes is some(changes) and promises.lists_changes(confirmed, cast, changes))

  if confirmed.is_empty() {
    return Staged { cast, changes: none, has_fewest_changes: none }
  }

  changes = cast
    .filter(part => confirmed.get(part.role.id)?.id != part.actor.id)
    .map(part => Change { role: part.role, from: confirmed.get(part.role.id), to: part.actor })
  Staged { cast, changes, has_fewest_changes }
}

// ## A play that can't

fn Translation.explained(self, blocked: casting.Blocked) -> Blocked {
  proved require search.are_roles(blocked.roles, @play.roles.size)
  proved require every cast: List<Size> { not rules.covers(@timed, @company, cast, blocked.roles) }
  proved require every rescue in blocked.rescues.found {
    rules.is_valid_once_learned(@timed, @company, rescue.cast, rescue.role)
  }

  claim every actors: List<Int> {
    not promises.covers(@play, @travelers, actors, result.blocked_roles)
  }

  claim if every at in blocked.roles { rules.is_in_the_way(@timed, @company, blocked.roles, at) } {
    promises.has_no_blameless_roles(@play, @travelers, result.blocked_roles)
  }

  claim every rescue in result.rescues { promises.works(@play, @travelers, rescue) }
  claim if every cast: List<Size> {
    every role in 0..@timed.roles.size {
      if rules.is_valid_once_learned(@timed, @company, cast, role) {
        rescues.lists(blocked.rescues.found, role, cast[role])
      }
    }
  } {
    promises.has_every_rescue(@play, @travelers, result.rescues)
  }

  listed = blocked_roles(@play, @travelers, blocked.roles)
  ranked = ranked_rescues(@play, @travelers, blocked.rescues.found)
  proof @blockage_carries_over(blocked.roles, listed)
  proof @blame_carries_over(blocked.roles, listed)
  proof @working_rescues_carry_over(blocked.rescues.found, ranked)
  proof @complete_rescues_carry_over(blocked.rescues.found, ranked)
  Blocked { blocked_roles: listed, rescues: ranked, has_all_rescues: blocked.rescues.is_complete }
}

fn blocked_roles(play: Play, travelers: [Traveler], positions: [Size]) -> List<BlockedRole> {
  proved require promises.has_unique_ids(play, travelers),
    search.are_roles(positions, play.roles.size)
  claim every at in positions { promises.is_listed(result, play.roles[at]) }
  claim every each in result {
    any at in positions { play.roles[at].id == each.role.id }
  }

  claim result.all_distinct(each => each.role.id)
  claim every each in result { promises.is_described(play, travelers, each) }

  positions.sorted().map(at => {
    role = play.roles[at]
    known_by =
      travelers.filter_map(each => if each.parts.has(role.id) { each.named() } else { none })
    BlockedRole { role: named(role), known_by }
  })
}
