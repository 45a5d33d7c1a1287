"""A troupe whose actors, roles and plays are numbered from 0. It has one stop, which they all travel to.

Every scene lasts 300 seconds, and no costume takes any time to change."""
import os
import random

from service import call, sql

DAY = "2027-03-06"
PAGE = "/stops/1/plays"


def drawn(seed, roles, scenes, on_stage, actors, known_by):
    """Returns the roles of each scene, and the actors who know each role."""
    rng = random.Random(seed)
    return (
        [rng.sample(range(roles), on_stage) for _ in range(scenes)],
        [rng.sample(range(actors), known_by) for _ in range(roles)],
    )


def member_id(actor):
    return actor + 2  # The admin is member 1.


def start_troupe(actors):
    """Removes everything, and then adds the stop and the actors."""
    sql(f"""
      set client_min_messages = warning;
      truncate member, play, stop restart identity cascade;
      insert into member (name, name_key, job) values ('admin', 'admin', 'stage_manager');
      insert into member (name, name_key, job) select n, n, 'actor' from generate_series(0, {actors - 1}) n;
      insert into travel_date select id, '{DAY}' from member where id > 1
    """)
    call("POST", "/stops", {"place": "Enugu", "day": DAY})


def drop_out(actors):
    sql(f"delete from travel_date where member_id in ({','.join(str(member_id(actor)) for actor in actors)})")


class Play:
    def __init__(self, number, scenes, knows):
        self.scenes, self.knows = scenes, knows
        saved = call("POST", "/plays", {
            "title": f"Play {number}",
            "roles": [{"name": str(role), "languages": [], "change_seconds": 0} for role in range(len(knows))],
            "scenes": [{"name": "Scene", "seconds": 300, "roles": [*map(str, roles)]} for roles in scenes],
        })
        self.path = f"{PAGE}/{saved['id']}"
        self.role_ids = [role["id"] for role in saved["roles"]]
        parts = [f"({member_id(actor)}, {role})" for role, actors in zip(self.role_ids, knows) for actor in actors]
        sql("insert into part values " + ",".join(parts))

    def body(self, cast):
        """What to send to confirm the first roles for these actors."""
        return {"cast": [{"role_id": role, "actor_id": member_id(actor)} for role, actor in zip(self.role_ids, cast)]}

    def save_confirmed(self, cast):
        """Skips the route, with its checks and the search for its reply."""
        rows = [f"(1, {role}, {member_id(actor)})" for role, actor in zip(self.role_ids, cast)]
        sql("insert into confirmed_role values " + ",".join(rows))

    def is_valid(self, cast, dropouts):
        if any(actor not in known or actor in dropouts for actor, known in zip(cast, self.knows, strict=True)):
            return False
        return all(len({cast[role] for role in roles}) == len(roles) for roles in self.scenes)


def near_a_cast(number, roles, actors, on_stage, known_by, distance):
    """A play that has a valid cast, and a confirmed cast that differs from it in `distance` roles."""
    rng = random.Random(number)
    hidden = [role % actors for role in range(roles)]
    scenes = []
    for role, own in enumerate(hidden):
        others = rng.sample([actor for actor in range(actors) if actor != own], on_stage - 1)
        scenes.append([role, *(rng.randrange(actor, roles, actors) for actor in others)])
    knows = [[actor, *rng.sample([a for a in range(actors) if a != actor], known_by - 1)] for actor in hidden]
    play, confirmed = Play(number, scenes, knows), hidden.copy()
    for role in rng.sample(range(roles), distance):
        confirmed[role] = rng.choice(knows[role][1:])
    play.save_confirmed(confirmed)
    return play, confirmed


def one_crowd(seed, roles, actors, others):
    """Each role is known by the actor with its number, and by some others."""
    rng = random.Random(seed)
    return [range(roles)], [[i, *rng.sample([a for a in range(actors) if a != i], others)] for i in range(roles)]


def processor_seconds(server):
    with open(f"/proc/{server.pid}/stat") as stat:
        user, system = stat.read().rpartition(")")[2].split()[11:13]
    return (int(user) + int(system)) / os.sysconf("SC_CLK_TCK")


def statuses_in_time(server, what):
    """Gets the page. Other scripts may be running, so it goes by the server's processor time, and even
    that can double, so it has three tries."""
    for _ in range(3):
        start = processor_seconds(server)
        verdicts = call("GET", PAGE)["items"]
        seconds = processor_seconds(server) - start
        print(f"{what}: {seconds:.1f} s")
        if seconds <= 10:
            return [verdict["status"] for verdict in verdicts]
    raise AssertionError(f"{what} took {seconds:.1f} s")


def actors_of(parts):
    return [int(part["actor"]["name"]) for part in parts]
