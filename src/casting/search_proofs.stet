part of search

// Once `actor` in `role` has left `roles` hopeless, no cast that covers those roles too can give
// `role` to anyone like them.
proof fn rules_out(
  clashes: Clashes,
  options: Options,
  left: Options,
  role: Size,
  actor: Size,
  roles: [Size],
  blamed: [Size],
  wider: [Size],
) {
  require left == narrowed(clashes, options, role, actor), is_hopeless(clashes, left, roles)
  require blamed.has(role),
    every each in blamed { wider.has(each) },
    every each in roles { wider.has(each) }
  claim every cast: List<Size> {
    if fits(clashes, options, wider, cast) {
      fits(clashes, options, blamed, cast) and not are_alike(options, roles, actor, cast[role])
    }
  } by {
    alike_fails_too(clashes, options, left, role, actor, roles, cast)
  }
}

// If the two were alike, swapping them throughout the cast would cast `roles` from what's `left`.
proof fn alike_fails_too(
  clashes: Clashes,
  options: Options,
  left: Options,
  role: Size,
  actor: Size,
  roles: [Size],
  cast: List<Size>,
) {
  require left == narrowed(clashes, options, role, actor), is_hopeless(clashes, left, roles)
  require fits(clashes, options, roles, cast), role < cast.size
  require every each in roles {
    if clashes.between(role, each) { cast[each] != cast[role] }
  }

  claim not are_alike(options, roles, actor, cast[role])

  other = cast[role]
  swapped =
    cast.map(each => if each == actor { other } else if each == other { actor } else { each })
  prove if are_alike(options, roles, actor, other) { fits(clashes, left, roles, swapped) }
}
