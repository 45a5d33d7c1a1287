// Which of a play's roles can't have the same actor.
import ./rules { Play, Role, Scene }

// `rows[a][b]` says that whoever plays a can't go on to play b. Two roles clash if that holds in
// either direction.
pub type Clashes {
  pub readonly rows: List<List<Bool>>,
  pub readonly largest_crowd: List<Size>,  // The most roles that were found to all clash.
}
  claim every row in @rows { row.size == @rows.size }

pub fn Clashes.has(self, a: Size, b: Size) -> Bool {
  claim result == @between(a, b)

  a != b and (@rows[a][b] or @rows[b][a])
}

pub spec fn Clashes.between(self, a: Size, b: Size) -> Bool {
  a != b and a < @rows.size and b < @rows.size and (@rows[a][b] or @rows[b][a])
}

pub spec fn can_double(scenes: [Scene], first: Role, second: Role) -> Bool {
  not rules.share_a_scene(scenes, first, second)
    and rules.has_time_to_change(scenes, first, second)
    and rules.has_time_to_change(scenes, second, first)
}

pub fn of_play(play: Play) -> Clashes {
  claim result.rows.size == play.roles.size
  claim every a, first in play.roles {
    every b, second in play.roles {
      result.between(a, b) == (a != b and not can_double(play.scenes, first, second))
    }
  }

  var clashes = Clashes {
    rows: play.roles.map(from => play.roles.map(to => cannot_follow(play.scenes, from, to))),
    largest_crowd: [],
  }

  clashes.largest_crowd = clashes.find_largest_crowd()
  clashes
}

// The busiest role needn't be in it, so this grows a crowd from each role in turn.
fn Clashes.find_largest_crowd(self) -> List<Size> {
  roles: List<Size> = List.filled_by(@rows.size, role => role)
  var largest = List<Size>()
  for first in roles {
    var crowd: List<Size> = [first], joiners = roles.filter(other => @has(first, other))
    while crowd.size + joiners.size > largest.size {
      // Add the one that leaves the most others able to join.
      at = joiners.find_max_by(role => joiners.count(other => @has(role, other))) else break
      joined = joiners.remove(at)
      crowd.push(joined)
      joiners.retain(other => @has(joined, other))
    }

    if crowd.size > largest.size { largest = crowd }
  }

  largest
}

fn cannot_follow(scenes: [Scene], from: Role, to: Role) -> Bool {
  meet(scenes, from, to) or is_rushed(scenes, from, to)
}

pub fn meet(scenes: [Scene], first: Role, second: Role) -> Bool {
  scenes.any(scene => scene.role_ids.has(first.id) and scene.role_ids.has(second.id))
}

// Whether `to` ever comes on too soon after `from` has gone off.
pub fn is_rushed(scenes: [Scene], from: Role, to: Role) -> Bool {
  claim result == not rules.has_time_to_change(scenes, from, to)

  // The last scene that had `from`, and the seconds since it ended.
  spec var last_exit = -1
  var seconds_off: Int? = none
  for at, scene in scenes {
    invariant -1 <= last_exit < at and (seconds_off is none) == (last_exit == -1)
    invariant every i in last_exit + 1..at { not scenes[i].role_ids.has(from.id) }
    invariant if seconds_off is some(seconds) {
      scenes[last_exit].role_ids.has(from.id)
        and seconds == scenes[last_exit + 1..at].sum(each => each.seconds)
    }

    invariant every later in 0..at {
      every earlier in 0..later {
        if scenes[earlier].role_ids.has(from.id) and scenes[later].role_ids.has(to.id) {
          scenes[earlier + 1..later].sum(each => each.seconds) >= to.change_seconds
        }
      }
    }

    if seconds_off is some(seconds) {
      if seconds < to.change_seconds and scene.role_ids.has(to.id) { return true }
      seconds_off = seconds + scene.seconds
    }

    if scene.role_ids.has(from.id) {
      spec last_exit = at
      seconds_off = 0
    }
  }

  false
}
