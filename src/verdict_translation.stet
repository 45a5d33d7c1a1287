// casting/ works on a copy of the play and its travelers, which has no names, and in which an actor
// is a position in a list.
part of verdict

type Translation {
  // As the director knows them.
  play: read Play,
  travelers: [Traveler],
  confirmed: read Confirmed,
  // The same three, as casting/ takes them.
  timed: rules.Play,
  company: List<rules.Traveler>,
  pinned: Pins,
}
  claim promises.has_unique_ids(@play, @travelers)
  claim is_copy(@play, @timed)
  claim is_company(@travelers, @company)
  claim is_pinned(@play, @travelers, @confirmed, @pinned)

fn Translation.new(play: Play, travelers: [Traveler], confirmed: Confirmed) -> Translation {
  proved require promises.has_unique_ids(play, travelers)

  Translation {
    play,
    travelers,
    confirmed,
    timed: timings(play),
    company: travelers.map(traveler => rules.Traveler { parts: traveler.parts }),
    pinned: pins_of(play, travelers, confirmed),
  }
}

fn timings(play: Play) -> rules.Play {
  claim is_copy(play, result)

  rules.Play {
    roles: play.roles.map(role => rules.Role { id: role.id, change_seconds: role.change_seconds }),
    scenes: play.scenes.map(scene => rules.Scene {
      seconds: scene.seconds,
      role_ids: scene.role_ids,
    }),
  }
}

// Each role's confirmed actor, by their position among the travelers.
fn pins_of(play: Play, travelers: [Traveler], confirmed: Confirmed) -> Pins {
  proved require promises.has_unique_ids(play, travelers)
  claim is_pinned(play, travelers, confirmed, result)

  play.roles.map(role => {
    actor = try confirmed.get(role.id)
    travelers.find_where(traveler => traveler.id == actor.id)
  })
}

spec fn is_copy(play: Play, timed: rules.Play) -> Bool {
  timed.roles.size == play.roles.size
    and every at, role in play.roles {
      timed.roles[at].id == role.id and timed.roles[at].change_seconds == role.change_seconds
    }
    and timed.scenes.size == play.scenes.size
    and every at, scene in play.scenes {
      timed.scenes[at].seconds == scene.seconds
        and identical(timed.scenes[at].role_ids, scene.role_ids)
    }
}

spec fn is_company(travelers: [Traveler], company: [rules.Traveler]) -> Bool {
  company.size == travelers.size <= 1 << 48
    and every at, traveler in travelers { identical(company[at].parts, traveler.parts) }
}

// Each role is pinned to a traveler just if that's its confirmed actor.
spec fn is_pinned(play: Play, travelers: [Traveler], confirmed: Confirmed, pinned: Pins) -> Bool {
  pinned.size == play.roles.size and every at, role in play.roles {
    every position, traveler in travelers {
      (pinned[at] == position) == promises.is_confirmed(confirmed, role.id, traveler.id)
    }
  }
}
