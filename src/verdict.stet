// What the director is told about one play at one stop, with names in place of positions.
part verdict_outcomes, verdict_problems, verdict_proofs, verdict_rescues, verdict_translation

import format
import json { Json }
import sql { Row }
import ./casting/allowances
import ./casting/casting
import ./casting/clashes
import ./casting/effort
import ./casting/pins { Pins }
import ./casting/rescues
import ./casting/rules
import ./casting/search
import ./name
import ./plays { Play }
import ./promises

// `languages` are those of all the parts that they know, in any play.
pub data Traveler is Row { id: Int, name: Text, parts: Set<Int>, languages: List<Text> }

pub data Named { id: Int, name: Text }
pub Named is Json
pub Named is Row

// The confirmed actor of each role that has one, by the role's id.
pub type Confirmed = Map<Int, Named>

// The optional fields here and in Staged are only for a play with a confirmed cast.
pub data Verdict {
  play_id: Int,
  title: Text,
  running_seconds: Int,
  outcome: format.Flat<Outcome>,
  confirmed: List<Part>?,
  problems: List<Problem>?,
}

pub Verdict is Json

pub type Outcome = can_go_on(Staged) | cannot_go_on(Blocked) | undecided
pub Outcome is Json { tag = :member("status") }

pub data Staged { cast: List<Part>, changes: List<Change>?, has_fewest_changes: Bool? }
pub data Part { role: Named, actor: Named }
pub data Change { role: Named, from: Named?, to: Named }

pub data Blocked { blocked_roles: List<BlockedRole>, rescues: List<Rescue>, has_all_rescues: Bool }
pub data BlockedRole { role: Named, known_by: List<Named> }
pub data Rescue { role: Named, actor: Named, new_languages: List<Text> }

// `play` is as it's performed at the stop, with its intervals already cut.
pub fn of_play(play: Play, travelers: [Traveler], confirmed: Confirmed, steps: Int) -> Verdict {
  require has_unique_ids(play, travelers)
  proved require steps >= allowances.fewest_steps
  claim result.play_id == play.id and result.title == play.title
  claim result.running_seconds == promises.running_seconds(play)
  claim if result.outcome.value is :can_go_on(staged) {
    promises.is_staged(play, travelers, staged.cast)
  }

  claim if result.outcome.value is :can_go_on(staged) {
    promises.needs_everyone(play, travelers, confirmed, staged.cast.map(part => part.actor.id))
  }

  claim if result.outcome.value is :can_go_on(staged) {
    promises.has_no_needless_changes(
      play,
      travelers,
      confirmed,
      staged.cast.map(part => part.actor.id),
    )
  }

  claim if result.outcome.value is :can_go_on(staged) and staged.has_fewest_changes == true {
    promises.has_fewest_changes(play, travelers, confirmed, staged.cast.map(part => part.actor.id))
  }

  claim if result.outcome.value is :can_go_on(staged) and not confirmed.is_empty() {
    staged.changes is some(changes) and promises.lists_changes(confirmed, staged.cast, changes)
  }

  claim if not confirmed.is_empty() {
    result.problems is some(found) and promises.lists_problems(play, travelers, confirmed, found)
  }

  claim if not confirmed.is_empty()
      and promises.has_no_open_roles(play, confirmed)
      and promises.is_sound(play, travelers, confirmed) {
    result.outcome.value is :can_go_on(staged)
      and staged.has_fewest_changes == true
      and staged.changes is some(changes)
      and changes.is_empty()
  }

  claim if result.outcome.value is :cannot_go_on(_) {
    every actors: List<Int> { not promises.is_valid(play, travelers, actors) }
  }

  claim if result.outcome.value is :cannot_go_on(blocked) {
    every actors: List<Int> {
      not promises.covers(play, travelers, actors, blocked.blocked_roles)
    }
  }

  claim if result.outcome.value is :cannot_go_on(blocked) {
    blocked.blocked_roles.all_distinct(each => each.role.id)
      and every each in blocked.blocked_roles { promises.is_described(play, travelers, each) }
  }

  claim if result.outcome.value is :cannot_go_on(blocked) {
    every rescue in blocked.rescues { promises.works(play, travelers, rescue) }
  }

  claim if result.outcome.value is :cannot_go_on(blocked) and blocked.has_all_rescues {
    promises.has_every_rescue(play, travelers, blocked.rescues)
  }

  claim if result.outcome.value is :cannot_go_on(blocked) {
    blocked.rescues.all_distinct(rescue => (rescue.role.id, rescue.actor.id))
  }

  claim if result.outcome.value is :cannot_go_on(blocked) {
    promises.has_easiest_first(blocked.rescues)
      and every rescue in blocked.rescues { promises.has_its_languages(play, travelers, rescue) }
  }

  claim if promises.is_small_enough_to_decide(play, travelers) {
    result.outcome.value is not :undecided
  }

  claim if result.outcome.value is :cannot_go_on(blocked)
      and promises.is_small_enough_to_narrow(play, travelers) {
    promises.has_no_blameless_roles(play, travelers, blocked.blocked_roles)
  }

  claim if result.outcome.value is :cannot_go_on(blocked)
      and promises.is_small_enough_to_list_rescues(play, travelers) {
    blocked.has_all_rescues
  }

  translation = Translation(play, travelers, confirmed)
  proof translation.sound_cast_carries_back()
  proof translation.small_size_carries_back()
  proof effort.small_plays_are_quick(play.roles.size, travelers.size)

  found = casting.cast_play(translation.timed, translation.company, translation.pinned, steps)
  outcome: Outcome = match found {
    :goes_on(cast, has_fewest_changes) => :can_go_on(translation.staged(cast, has_fewest_changes))
    :blocked(blocked) => :cannot_go_on(translation.explained(blocked))
    :undecided => :undecided
  }

  Verdict {
    play_id: play.id,
    title: play.title,
    running_seconds: play.scenes.sum(scene => scene.seconds),
    outcome: format.Flat(outcome),
    confirmed: if confirmed.is_empty() { none } else { confirmed_parts(play, confirmed) },
    problems: if confirmed.is_empty() { none } else { problems(play, travelers, confirmed) },
  }
}

fn confirmed_parts(play: Play, confirmed: Confirmed) -> List<Part> {
  play.roles.filter_map(role => Part { role: named(role), actor: try confirmed.get(role.id) })
}

// They're primary keys, so only a slip in a query could repeat one.
fn has_unique_ids(play: Play, travelers: [Traveler]) -> Bool {
  claim result == promises.has_unique_ids(play, travelers)

  are_distinct(play.roles.map(role => role.id)) and are_distinct(travelers.map(each => each.id))
}

fn are_distinct(ids: [Int]) -> Bool {
  claim result == ids.all_distinct(id => id)

  for at, id in ids {
    if ids[..at].has(id) { return false }
  }

  true
}

fn named(role: plays.Role) -> Named { Named { id: role.id, name: role.name } }

pub fn Traveler.named(self) -> Named { Named { id: @id, name: @name } }
