"""Ways to draw a play for troupe.py. Each returns the roles of each scene, and the actors who know each role."""
import random


def at_random(seed, roles, scenes, on_stage, actors, known_by):
    rng = random.Random(seed)
    return (
        [rng.sample(range(roles), on_stage) for _ in range(scenes)],
        [rng.sample(range(actors), known_by) for _ in range(roles)],
    )


def near_a_cast(seed, roles, actors, on_stage, known_by, distance):
    """A play that has a valid cast. It also returns a cast to confirm, which differs from that in `distance` roles."""
    rng = random.Random(seed)
    hidden = [role % actors for role in range(roles)]
    scenes = []
    for role, own in enumerate(hidden):
        others = rng.sample([actor for actor in range(actors) if actor != own], on_stage - 1)
        scenes.append([role, *(rng.randrange(actor, roles, actors) for actor in others)])
    knows = [[actor, *rng.sample([a for a in range(actors) if a != actor], known_by - 1)] for actor in hidden]
    confirmed = hidden.copy()
    for role in rng.sample(range(roles), distance):
        confirmed[role] = rng.choice(knows[role][1:])
    return scenes, knows, confirmed


def one_crowd(seed, roles, actors, others):
    """All the roles are in one scene. Each is known by the actor with its number, and by some others."""
    rng = random.Random(seed)
    return [range(roles)], [[i, *rng.sample([a for a in range(actors) if a != i], others)] for i in range(roles)]


def forty_roles():
    """A play for 16 actors, with a valid cast to confirm that's hard to mend after a dropout."""
    confirmed = [6, 15, 7, 10, 3, 11, 0, 10, 10, 13, 9, 11, 4, 6, 11, 5, 1, 3, 3, 2]
    confirmed += [1, 14, 15, 7, 4, 5, 14, 4, 15, 5, 2, 13, 8, 0, 9, 7, 2, 0, 13, 8]
    return *at_random(0, roles=40, scenes=30, on_stage=8, actors=16, known_by=6), confirmed
