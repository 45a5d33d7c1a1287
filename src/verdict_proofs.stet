part of verdict

spec fn is_copy(play: Play, timed: rules.Play) -> Bool {
  timed.roles.size == play.roles.size
    and every at, role in play.roles {
      timed.roles[at].id == role.id and timed.roles[at].change_seconds == role.change_seconds
    }
    and timed.scenes.size == play.scenes.size
    and every at, scene in play.scenes {
      timed.scenes[at].seconds == scene.seconds
        and identical(timed.scenes[at].role_ids, scene.role_ids)
    }
}

// Two roles can have one actor in the copy just when they can in the saved play.
proof fn same_doubles(play: Play, timed: rules.Play) {
  require is_copy(play, timed)
  claim every a, first in play.roles {
    every b, second in play.roles {
      promises.can_follow(play.scenes, first, second)
        == (not rules.share_a_scene(timed.scenes, timed.roles[a], timed.roles[b])
          and rules.has_time_to_change(timed.scenes, timed.roles[a], timed.roles[b]))
    }
  }

  prove every later in 0..play.scenes.size {
    every earlier in 0..later {
      play.scenes[earlier + 1..later].sum(scene => scene.seconds)
        == timed.scenes[earlier + 1..later].sum(scene => scene.seconds)
    }
  }
}

spec fn is_company(travelers: [Traveler], company: [rules.Traveler]) -> Bool {
  company.size == travelers.size <= 1 << 48
    and every at, traveler in travelers { identical(company[at].parts, traveler.parts) }
}

// The same cast, with each actor's position among the travelers in place of their id.
spec fn positions_of(travelers: [Traveler], actors: [Int]) -> [Size] {
  opaque

  require travelers.size <= 1 << 48
  claim result.size == actors.size
  claim every at, actor in actors {
    if any traveler in travelers { traveler.id == actor } {
      result[at] < travelers.size and travelers[result[at]].id == actor
    }
  }

  actors.map(actor => travelers.find_where(traveler => traveler.id == actor) else 0)
}

proof fn stays_blocked(
  play: Play,
  travelers: [Traveler],
  timed: rules.Play,
  company: [rules.Traveler],
  positions: [Size],
  listed: [BlockedRole],
) {
  require promises.has_unique_ids(play, travelers),
    is_copy(play, timed),
    is_company(travelers, company)
  require every at in positions {
    at < play.roles.size and promises.is_listed(listed, play.roles[at])
  }

  require every cast: List<Size> { not rules.covers(timed, company, cast, positions) }
  claim every actors: List<Int> { not promises.covers(play, travelers, actors, listed) } by {
    same_doubles(play, timed)
    prove if promises.covers(play, travelers, actors, listed) {
      rules.covers(timed, company, positions_of(travelers, actors), positions)
    }
  }
}
