// What the director is told about one play at one stop, with names in place of positions.
part verdict_problems, verdict_proofs, verdict_rescues, verdict_translation

import format
import json { Json }
import sql { Row }
import ./casting/allowances
import ./casting/casting
import ./casting/clashes
import ./casting/effort
import ./casting/pins { Pins }
import ./casting/rescues
import ./casting/rules
import ./casting/search
import ./name
import ./plays { Play }
import ./promises

// `languages` are those of all the parts that they know, in any play.
pub data Traveler is Row { id: Int, name: Text, parts: Set<Int>, languages: List<Text> }

pub data Named { id: Int, name: Text }
pub Named is Json
pub Named is Row

// The confirmed actor of each role that has one, by the role's id.
pub type Confirmed = Map<Int, Named>

// The optional fields here and in Staged are only for a play with a confirmed cast.
pub data Verdict {
  play_id: Int,
  title: Text,
  running_seconds: Int,
  outcome: format.Flat<Outcome>,
  confirmed: List<Part>?,
  problems: List<Problem>?,
}

pub Verdict is Json

pub type Outcome = can_go_on(Staged) | cannot_go_on(Blocked) | undecided
pub Outcome is Json { tag = :member("status") }

pub data Staged { cast: List<Part>, changes: List<Change>?, has_fewest_changes: Bool? }
pub data Part { role: Named, actor: Named }
pub data Change { role: Named, from: Named?, to: Named }

pub data Blocked { blocked_roles: List<BlockedRole>, rescues: List<Rescue>, has_all_rescues: Bool }
pub data BlockedRole { role: Named, known_by: List<Named> }
pub data Rescue { role: Named, actor: Named, new_languages: List<Text> }

// `play` is as it's performed at the stop, with its intervals already cut.
pub fn of_play(play: Play, travelers: [Traveler], confirmed: Confirmed, steps: Int) -> Verdict {
  require has_unique_ids(play, travelers)
  proved require steps >= allowances.fewest_steps
  claim result.play_id == play.id and result.title == play.title
  claim result.running_seconds == promises.running_seconds(play)
  claim if result.outcome.value is :can_go_on(staged) {
    promises.is_staged(play, travelers, staged.cast)
  }

  claim if result.outcome.value is :can_go_on(staged) {
    promises.needs_everyone(play, travelers, confirmed, staged.cast.map(part => part.actor.id))
  }

  claim if result.outcome.value is :can_go_on(staged) {
    promises.has_no_needless_changes(
      play,
      travelers,
      confirmed,
      staged.cast.map(part => part.actor.id),
    )
  }

  claim if result.outcome.value is :can_go_on(staged) and staged.has_fewest_changes == true {
    promises.has_fewest_changes(play, travelers, confirmed, staged.cast.map(part => part.actor.id))
  }

  claim if result.outcome.value is :can_go_on(staged) and not confirmed.is_empty() {
    staged.changes is some(changes) and promises.lists_changes(confirmed, staged.cast, changes)
  }

  claim if not confirmed.is_empty() {
    result.problems is some(found) and promises.lists_problems(play, travelers, confirmed, found)
  }

  claim if not confirmed.is_empty()
      and promises.has_no_open_roles(play, confirmed)
      and promises.is_sound(play, travelers, confirmed) {
    result.outcome.value is :can_go_on(staged)
      and staged.has_fewest_changes == true
      and staged.changes is some(changes)
      and changes.is_empty()
  }

  claim if result.outcome.value is :cannot_go_on(_) {
    every actors: List<Int> { not promises.is_valid(play, travelers, actors) }
  }

  claim if result.outcome.value is :cannot_go_on(blocked) {
    every actors: List<Int> {
      not promises.covers(play, travelers, actors, blocked.blocked_roles)
    }
  }

  claim if result.outcome.value is :cannot_go_on(blocked) {
    blocked.blocked_roles.all_distinct(each => each.role.id)
      and every each in blocked.blocked_roles { promises.is_described(play, travelers, each) }
  }

  claim if result.outcome.value is :cannot_go_on(blocked) {
    every rescue in blocked.rescues { promises.works(play, travelers, rescue) }
  }

  claim if result.outcome.value is :cannot_go_on(blocked) and blocked.has_all_rescues {
    promises.has_every_rescue(play, travelers, blocked.rescues)
  }

  claim if result.outcome.value is :cannot_go_on(blocked) {
    blocked.rescues.all_distinct(rescue => (rescue.role.id, rescue.actor.id))
  }

  claim if result.outcome.value is :cannot_go_on(blocked) {
    promises.has_easiest_first(blocked.rescues)
      and every rescue in blocked.rescues { promises.has_its_languages(play, travelers, rescue) }
  }

  claim if promises.is_small_enough_to_decide(play, travelers) {
    result.outcome.value is not :undecided
  }

  claim if result.outcome.value is :cannot_go_on(blocked)
      and promises.is_small_enough_to_narrow(play, travelers) {
    promises.has_no_blameless_roles(play, travelers, blocked.blocked_roles)
  }

  claim if result.outcome.value is :cannot_go_on(blocked)
      and promises.is_small_enough_to_list_rescues(play, travelers) {
    blocked.has_all_rescues
  }

  translation = Translation(play, travelers, confirmed)
  proof same_doubles(play, translation.timed)
  proof translation.sound_cast_carries_back()
  proof translation.small_size_carries_back()
  proof effort.small_plays_are_quick(play.roles.size, travelers.size)

  outcome: Outcome = match casting.cast_play(
    translation.timed, translation.company, translation.pinned, steps,
  ) {
    :goes_on(cast, has_fewest_changes) => {
      shown = parts_of(play, travelers, cast)
      spec actors = shown.map(part => part.actor.id)
      proof translation.need_for_everyone_carries_over(cast, actors)
      proof translation.lack_of_needless_changes_carries_over(cast, actors)
      proof translation.fewest_changes_carry_over(cast, actors)
      prove if promises.has_no_open_roles(play, confirmed)
          and promises.is_sound(play, travelers, confirmed) {
        every part in shown {
          promises.is_confirmed(confirmed, part.role.id, part.actor.id)
        }
      }

      :can_go_on(staged(shown, confirmed, has_fewest_changes))
    }
    :blocked(blocked) => {
      explanation = explained(play, travelers, blocked)
      proof translation.blockage_carries_over(blocked.roles, explanation.blocked_roles)
      proof translation.blame_carries_over(blocked.roles, explanation.blocked_roles)
      proof translation.working_rescues_carry_over(blocked.rescues.found, explanation.rescues)
      proof translation.complete_rescues_carry_over(blocked.rescues.found, explanation.rescues)
      :cannot_go_on(explanation)
    }
    :undecided => :undecided
  }

  Verdict {
    play_id: play.id,
    title: play.title,
    running_seconds: play.scenes.sum(scene => scene.seconds),
    outcome: format.Flat(outcome),
    confirmed: if confirmed.is_empty() { none } else { confirmed_parts(play, confirmed) },
    problems: if confirmed.is_empty() { none } else { problems(play, travelers, confirmed) },
  }
}

fn confirmed_parts(play: Play, confirmed: Confirmed) -> List<Part> {
  play.roles.filter_map(role => Part { role: named(role), actor: try confirmed.get(role.id) })
}

// They're primary keys, so only a slip in a query could repeat one.
fn has_unique_ids(play: Play, travelers: [Traveler]) -> Bool {
  claim result == promises.has_unique_ids(play, travelers)

  are_distinct(play.roles.map(role => role.id)) and are_distinct(travelers.map(each => each.id))
}

fn are_distinct(ids: [Int]) -> Bool {
  claim result == ids.all_distinct(id => id)

  for at, id in ids {
    if ids[..at].has(id) { return false }
  }

  true
}

fn parts_of(play: Play, travelers: [Traveler], cast: [Size]) -> List<Part> {
  List.filled_by(cast.size, at => Part {
    role: named(play.roles[at]),
    actor: travelers[cast[at]].named(),
  })
}

fn staged(take cast: List<Part>, confirmed: Confirmed, has_fewest_changes: Bool) -> Staged {
  claim result.cast == cast
  claim result.has_fewest_changes
    == if confirmed.is_empty() { none } else { some(has_fewest_changes) }
  claim if every part in cast {
    promises.is_confirmed(confirmed, part.role.id, part.actor.id)
  } {
    result.changes is none or (result.changes is some(changes) and changes.is_empty())
  }

  claim confirmed.is_empty()
    or (result.changes is some(changes) and promises.lists_changes(confirmed, cast, changes))

  if confirmed.is_empty() {
    return Staged { cast, changes: none, has_fewest_changes: none }
  }

  changes = cast
    .filter(part => confirmed.get(part.role.id)?.id != part.actor.id)
    .map(part => Change { role: part.role, from: confirmed.get(part.role.id), to: part.actor })
  Staged { cast, changes, has_fewest_changes }
}

fn explained(play: Play, travelers: [Traveler], blocked: casting.Blocked) -> Blocked {
  proved require promises.has_unique_ids(play, travelers),
    search.are_roles(blocked.roles, play.roles.size)

  Blocked {
    blocked_roles: blocked_roles(play, travelers, blocked.roles),
    rescues: ranked_rescues(play, travelers, blocked.rescues.found),
    has_all_rescues: blocked.rescues.is_complete,
  }
}

fn blocked_roles(play: Play, travelers: [Traveler], positions: [Size]) -> List<BlockedRole> {
  proved require promises.has_unique_ids(play, travelers),
    search.are_roles(positions, play.roles.size)
  claim every at in positions { promises.is_listed(result, play.roles[at]) }
  claim every each in result {
    any at in positions { play.roles[at].id == each.role.id }
  }

  claim result.all_distinct(each => each.role.id)
  claim every each in result { promises.is_described(play, travelers, each) }

  positions.sorted().map(at => {
    role = play.roles[at]
    known_by =
      travelers.filter_map(each => if each.parts.has(role.id) { each.named() } else { none })
    BlockedRole { role: named(role), known_by }
  })
}

fn named(role: plays.Role) -> Named { Named { id: role.id, name: role.name } }

pub fn Traveler.named(self) -> Named { Named { id: @id, name: @name } }
