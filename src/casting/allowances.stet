// How many steps each search may take. A step takes up to about 10 ns.

// ## Deciding a play
// Each route says how many steps it allows for that. It allows as many again to narrow down the
// blocked roles, and again to find the rescues.

// No route allows fewer. The claims that a small play is always settled rely on it.
pub const fewest_steps = 20_000_000

// ## Making a proposal
// These are fixed, so that a proposal doesn't depend on which route asks for it.
//
// Most plays are mended by the first search. The hardest take all three stages and then doubling,
// which is 95 million steps. If the first two stages find no cast at all, the last is skipped, and
// the play is decided as if nothing were confirmed. Any cast that that finds gets another round of
// trial and error, and then doubling, which makes 75 million besides the route's own.

// The stages of `mending.mend`, in order.
pub data Mending { first_search: Int, trial_and_error: Int, last_search: Int }

pub const mending = Mending {
  first_search: 5_000_000,
  trial_and_error: 25_000_000,
  last_search: 45_000_000,
}

// Every cast gets this, whether or not one was confirmed.
pub const doubling = 20_000_000
