"""A troupe whose actors, roles and plays are numbered from 0. It has one stop, which they all travel to.

Every scene lasts 300 seconds, and no costume takes any time to change."""
from service import call, sql

DAY = "2027-03-06"
PAGE = "/stops/1/plays"


def member_id(actor):
    return actor + 2  # The admin is member 1.


def start_troupe(actors):
    """Removes everything, and then adds the stop and the actors."""
    sql(f"""
      set client_min_messages = warning;
      truncate member, play, stop restart identity cascade;
      insert into member (name, name_key, job) values ('admin', 'admin', 'stage_manager');
      insert into member (name, name_key, job) select n, n, 'actor' from generate_series(0, {actors - 1}) n;
      insert into travel_date select id, '{DAY}' from member where id > 1
    """)
    call("POST", "/stops", {"place": "Enugu", "day": DAY})


def drop_out(actors):
    sql(f"delete from travel_date where member_id in ({','.join(str(member_id(actor)) for actor in actors)})")


class Play:
    def __init__(self, number, scenes, knows):
        self.scenes, self.knows = scenes, knows
        saved = call("POST", "/plays", {
            "title": f"Play {number}",
            "roles": [{"name": str(role), "languages": [], "change_seconds": 0} for role in range(len(knows))],
            "scenes": [{"name": "Scene", "seconds": 300, "roles": [*map(str, roles)]} for roles in scenes],
        })
        self.path = f"{PAGE}/{saved['id']}"
        self.role_ids = [role["id"] for role in saved["roles"]]
        parts = [f"({member_id(actor)}, {role})" for role, actors in zip(self.role_ids, knows) for actor in actors]
        sql("insert into part values " + ",".join(parts))

    def body(self, cast):
        """What to send to confirm these actors, one for each role. A role that has None is left open."""
        parts = [(role, actor) for role, actor in zip(self.role_ids, cast, strict=True) if actor is not None]
        return {"cast": [{"role_id": role, "actor_id": member_id(actor)} for role, actor in parts]}

    def save_confirmed(self, cast):
        """Skips the route, with its checks and the search for its reply."""
        rows = [f"(1, {role}, {member_id(actor)})" for role, actor in zip(self.role_ids, cast)]
        sql("insert into confirmed_role values " + ",".join(rows))

    def is_valid(self, cast, dropouts):
        if any(actor not in known or actor in dropouts for actor, known in zip(cast, self.knows, strict=True)):
            return False
        return all(len({cast[role] for role in roles}) == len(roles) for roles in self.scenes)


def actors_of(parts):
    return [int(part["actor"]["name"]) for part in parts]
