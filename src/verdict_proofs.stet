part of verdict

spec fn is_copy(play: Play, timed: rules.Play) -> Bool {
  timed.roles.size == play.roles.size
    and every at, role in play.roles {
      timed.roles[at].id == role.id and timed.roles[at].change_seconds == role.change_seconds
    }
    and timed.scenes.size == play.scenes.size
    and every at, scene in play.scenes {
      timed.scenes[at].seconds == scene.seconds
        and identical(timed.scenes[at].role_ids, scene.role_ids)
    }
}

// Two roles can have one actor in the copy just when they can in the saved play.
proof fn same_doubles(play: Play, timed: rules.Play) {
  require is_copy(play, timed)
  claim every a, first in play.roles {
    every b, second in play.roles {
      promises.can_follow(play.scenes, first, second)
        == (not rules.share_a_scene(timed.scenes, timed.roles[a], timed.roles[b])
          and rules.has_time_to_change(timed.scenes, timed.roles[a], timed.roles[b]))
    }
  }

  prove every later in 0..play.scenes.size {
    every earlier in 0..later {
      play.scenes[earlier + 1..later].sum(scene => scene.seconds)
        == timed.scenes[earlier + 1..later].sum(scene => scene.seconds)
    }
  }
}
