"""What a verdict should say, worked out from the spec's words by trying every cast."""
import itertools
import unicodedata


def key(name):
    return unicodedata.normalize("NFC", name).lower()


def can_be_played(play, roles, cast):
    """Follows the actors through the evening. The cast has an actor for each of these roles."""
    actor_of = {key(role["name"]): actor for role, actor in zip(roles, cast)}
    change = {key(role["name"]): role["change_seconds"] for role in roles}
    clock, last_exit = 0, {}
    for scene in play["scenes"]:
        on_stage = [key(role) for role in scene["roles"] if key(role) in actor_of]
        if len({actor_of[role] for role in on_stage}) < len(on_stage):
            return False
        for role in on_stage:
            worn, went_off = last_exit.get(actor_of[role], (role, 0))
            if worn != role and clock - went_off < change[role]:
                return False
            last_exit[actor_of[role]] = (role, clock + scene["seconds"])
        clock += scene["seconds"]
    return True


def valid_casts(play, roles, travelers, parts):
    choices = [[actor for actor in travelers if (actor, role["id"]) in parts] for role in roles]
    return [cast for cast in itertools.product(*choices) if can_be_played(play, roles, cast)]


def named_role(role):
    return {"id": role["id"], "name": role["name"]}


def named_actor(travelers, actor):
    return {"id": actor, "name": travelers[actor]}


def check(verdict, play, travelers, parts, spoken):
    """Returns the kinds of thing that the verdict had.

    `travelers` has each one's name by their id, `parts` has (actor, role id) pairs, and `spoken` has
    the keys of each actor's languages."""
    casts = valid_casts(play, play["roles"], travelers, parts)
    assert (verdict["play_id"], verdict["title"]) == (play["id"], play["title"]), verdict
    assert verdict["status"] == ("can_go_on" if casts else "cannot_go_on"), verdict
    if casts:
        return check_cast(verdict, play, travelers, casts)
    return check_blocked(verdict, play, travelers, parts) | check_rescues(verdict, play, travelers, parts, spoken)


def check_cast(verdict, play, travelers, casts):
    cast = tuple(part["actor"]["id"] for part in verdict["cast"])
    assert cast in casts and len(set(cast)) == min(len(set(each)) for each in casts), verdict
    assert verdict["cast"] == [
        {"role": named_role(role), "actor": named_actor(travelers, actor)} for role, actor in zip(play["roles"], cast)
    ], verdict
    return {"doubled" if len(set(cast)) < len(cast) else "cast"}


def check_blocked(verdict, play, travelers, parts):
    ids = {each["role"]["id"] for each in verdict["blocked_roles"]}
    roles = [role for role in play["roles"] if role["id"] in ids]
    assert not valid_casts(play, roles, travelers, parts), verdict

    known_by = [[named_actor(travelers, a) for a in travelers if (a, role["id"]) in parts] for role in roles]
    assert verdict["blocked_roles"] == [
        {"role": named_role(role), "known_by": actors} for role, actors in zip(roles, known_by)
    ], verdict
    if not all(known_by):
        return {"an unknown role"}
    return {"some roles clash" if len(roles) < len(play["roles"]) else "all roles clash"}


def check_rescues(verdict, play, travelers, parts, spoken):
    rescues = []
    for role, actor in itertools.product(sorted(play["roles"], key=lambda role: role["id"]), travelers):
        if valid_casts(play, play["roles"], travelers, parts | {(actor, role["id"])}):
            new = {}
            for language in role["languages"]:
                if key(language) not in spoken[actor]:
                    new.setdefault(key(language), language)
            rescues.append(
                {"role": named_role(role), "actor": named_actor(travelers, actor), "new_languages": [*new.values()]}
            )

    ranked = sorted(rescues, key=lambda rescue: len(rescue["new_languages"]))
    assert verdict["has_all_rescues"] and verdict["rescues"] == ranked, (verdict, ranked)
    return {"lost" if not rescues else "rescued" if ranked == rescues else "ranked by language"}
