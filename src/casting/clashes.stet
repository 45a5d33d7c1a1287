// Which of a play's roles can't have the same actor.
import ./rules { Play, Role, Scene }

// `rows[a][b]` says that whoever plays a can't go on to play b. Two roles clash if that holds in
// either direction.
pub type Clashes { pub readonly rows: List<List<Bool>> }
  claim every row in @rows { row.size == @rows.size }

pub fn Clashes.has(self, a: Size, b: Size) -> Bool {
  claim result == @between(a, b)

  a != b and (@rows[a][b] or @rows[b][a])
}

pub spec fn Clashes.between(self, a: Size, b: Size) -> Bool {
  a != b and a < @rows.size and b < @rows.size and (@rows[a][b] or @rows[b][a])
}

pub spec fn can_double(scenes: [Scene], first: Role, second: Role) -> Bool {
  not rules.share_a_scene(scenes, first, second)
    and rules.has_time_to_change(scenes, first, second)
    and rules.has_time_to_change(scenes, second, first)
}

pub fn of_play(play: Play) -> Clashes {
  claim result.rows.size == play.roles.size
  claim every a, first in play.roles {
    every b, second in play.roles {
      result.between(a, b) == (a != b and not can_double(play.scenes, first, second))
    }
  }

  Clashes {
    rows: play.roles.map(from => play.roles.map(to => cannot_follow(play.scenes, from, to))),
  }
}

fn cannot_follow(scenes: [Scene], from: Role, to: Role) -> Bool {
  scenes.any(scene => scene.role_ids.has(from.id) and scene.role_ids.has(to.id))
    or is_rushed(scenes, from, to)
}

// Whether `to` ever comes on too soon after `from` has gone off.
fn is_rushed(scenes: [Scene], from: Role, to: Role) -> Bool {
  claim result == not rules.has_time_to_change(scenes, from, to)

  // The last scene that had `from`, and the seconds since it ended.
  spec var last_exit = -1
  var seconds_off: Int? = none
  for at, scene in scenes {
    invariant -1 <= last_exit < at and (seconds_off is none) == (last_exit == -1)
    invariant every i in last_exit + 1..at { not scenes[i].role_ids.has(from.id) }
    invariant if seconds_off is some(seconds) {
      scenes[last_exit].role_ids.has(from.id)
        and seconds == scenes[last_exit + 1..at].sum(each => each.seconds)
    }

    invariant every later in 0..at {
      every earlier in 0..later {
        if scenes[earlier].role_ids.has(from.id) and scenes[later].role_ids.has(to.id) {
          scenes[earlier + 1..later].sum(each => each.seconds) >= to.change_seconds
        }
      }
    }

    if seconds_off is some(seconds) {
      if seconds < to.change_seconds and scene.role_ids.has(to.id) { return true }
      seconds_off = seconds + scene.seconds
    }

    if scene.role_ids.has(from.id) {
      spec last_exit = at
      seconds_off = 0
    }
  }

  false
}
