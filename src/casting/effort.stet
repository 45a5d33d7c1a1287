// The most steps that the search can take, so that it can't give up on a play for no reason. These
// are worst cases, for `roles` roles that each have at most `choices` actors. Real plays take far
// fewer.
import ./allowances

pub spec fn has_at_most(options: [List<Size>], choices: Int) -> Bool {
  every actors in options { actors.size <= choices }
}

// To find an actor for one role of a crowd.
pub spec fn to_place(roles: Int, choices: Int) -> Int { roles * (20 * choices) }

pub spec fn to_find_shortage(roles: Int, choices: Int) -> Int {
  opaque

  claim if roles >= 0 and choices >= 0 { result >= 0 }

  roles * roles + roles * to_place(roles, choices)
}

// To try one actor in one role, apart from casting the other roles.
pub spec fn to_try(roles: Int, choices: Int) -> Int {
  roles * roles + roles * (choices + 20) + to_find_shortage(roles, choices)
}

// To try every cast of `open` of the roles.
pub spec fn to_search(open: Int, roles: Int, choices: Int) -> Int {
  claim if roles >= 0 and choices >= 0 { result >= 0 }

  if open <= 0 { return 0 }
  choices * (to_try(roles, choices) + to_search(open - 1, roles, choices))
}

// The part of that search that tries the first few actors in the first role.
pub spec fn to_search_some(tries: Int, open: Int, roles: Int, choices: Int) -> Int {
  opaque
  tries * (to_try(roles, choices) + to_search(open - 1, roles, choices))
}

pub proof fn each_try_adds_up(tries: Int, open: Int, roles: Int) {
  require tries >= 0, open > 0, roles >= 0
  claim every choices: Size {
    to_search_some(tries + 1, open, roles, choices)
      == to_search_some(tries, open, roles, choices)
        + to_try(roles, choices)
        + to_search(open - 1, roles, choices)
  }

  claim every choices: Size {
    if tries < choices {
      to_search_some(tries + 1, open, roles, choices) <= to_search(open, roles, choices)
    }
  }
}

pub proof fn fewer_are_quicker(fewer: Size, open: Size, roles: Size) {
  require fewer <= open
  claim every choices: Size {
    to_search(fewer, roles, choices) <= to_search(open, roles, choices)
  }

  if fewer > 0 { fewer_are_quicker(fewer - 1, open - 1, roles) }
}

pub spec fn to_decide(roles: Int, choices: Int) -> Int {
  opaque

  claim if roles >= 0 and choices >= 0 { result >= 0 }

  roles * roles + to_find_shortage(roles, choices) + to_search(roles, roles, choices)
}

// To find which of the stuck roles are in the way, each is left out of one search.
pub spec fn to_narrow(roles: Int, choices: Int) -> Int { roles * to_decide(roles, choices) }

// A role takes a search for each traveler who could learn it, and one more that finds nobody.
pub spec fn to_list_learners(roles: Int, travelers: Int) -> Int {
  (travelers + 1) * to_decide(roles, travelers)
}

pub spec fn to_list_rescues(roles: Int, travelers: Int) -> Int {
  roles * to_list_learners(roles, travelers)
}

// What those bounds come to, for the fewest steps that a route allows.
pub proof fn small_plays_are_quick(roles: Size, travelers: Size) {
  claim if roles <= 10 { to_decide(roles, 2) < allowances.fewest_steps }
  claim if roles <= 7 { to_decide(roles, 3) < allowances.fewest_steps }
  claim if roles <= 8 { to_narrow(roles, 2) < allowances.fewest_steps }
  claim if roles <= 6 { to_narrow(roles, 3) < allowances.fewest_steps }
  claim if roles <= 4 and travelers <= 4 {
    to_list_rescues(roles, travelers) < allowances.fewest_steps
  }
}
