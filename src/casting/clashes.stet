// Which of a play's roles can't have the same actor.
import ./rules { Play, Role, Scene }

// A row for each role, with a column for each role.
pub type Clashes = List<List<Bool>>

pub spec fn can_double(scenes: [Scene], first: Role, second: Role) -> Bool {
  not rules.share_a_scene(scenes, first, second)
    and rules.has_time_to_change(scenes, first, second)
    and rules.has_time_to_change(scenes, second, first)
}

pub fn of_play(play: Play) -> Clashes {
  claim result.size == play.roles.size
  claim every a, row in result {
    row.size == play.roles.size and every b, does_clash in row {
      does_clash == (a != b and not can_double(play.scenes, play.roles[a], play.roles[b]))
    }
  }

  count = play.roles.size
  List.filled_by(count, a => List.filled_by(count, b => {
    a != b and do_clash(play.scenes, play.roles[a], play.roles[b])
  }))
}

fn do_clash(scenes: [Scene], first: Role, second: Role) -> Bool {
  claim result == not can_double(scenes, first, second)

  scenes.any(scene => scene.role_ids.has(first.id) and scene.role_ids.has(second.id))
    or is_rushed(scenes, first, second)
    or is_rushed(scenes, second, first)
}

// Whether `to` ever comes on too soon after `from` has gone off.
fn is_rushed(scenes: [Scene], from: Role, to: Role) -> Bool {
  claim result == not rules.has_time_to_change(scenes, from, to)

  // The last scene that had `from`, and the seconds since it ended.
  spec var last_exit = -1
  var seconds_off: Int? = none
  for at, scene in scenes {
    invariant -1 <= last_exit < at and (seconds_off is none) == (last_exit == -1)
    invariant every i in last_exit + 1..at { not scenes[i].role_ids.has(from.id) }
    invariant if seconds_off is some(seconds) {
      scenes[last_exit].role_ids.has(from.id)
        and seconds == scenes[last_exit + 1..at].sum(each => each.seconds)
    }

    invariant every later in 0..at {
      every earlier in 0..later {
        if scenes[earlier].role_ids.has(from.id) and scenes[later].role_ids.has(to.id) {
          scenes[earlier + 1..later].sum(each => each.seconds) >= to.change_seconds
        }
      }
    }

    if seconds_off is some(seconds) {
      if seconds < to.change_seconds and scene.role_ids.has(to.id) { return true }
      seconds_off = seconds + scene.seconds
    }

    if scene.role_ids.has(from.id) {
      spec last_exit = at
      seconds_off = 0
    }
  }

  false
}
