"""What a verdict should say, worked out from the spec's words by trying every cast."""
import itertools
import unicodedata


def key(name):
    return unicodedata.normalize("NFC", name).lower()


def at_stop(play, limit):
    """An interval that's longer than the stop's limit lasts just the limit."""
    def is_cut(scene):
        return limit is not None and not scene["roles"] and scene["seconds"] > limit

    return {**play, "scenes": [{**scene, "seconds": limit} if is_cut(scene) else scene for scene in play["scenes"]]}


def can_be_played(play, roles, cast):
    """Follows the actors through the evening. The cast has an actor for each of these roles."""
    actor_of = {key(role["name"]): actor for role, actor in zip(roles, cast)}
    change = {key(role["name"]): role["change_seconds"] for role in roles}
    clock, last_exit = 0, {}
    for scene in play["scenes"]:
        on_stage = [key(role) for role in scene["roles"] if key(role) in actor_of]
        if len({actor_of[role] for role in on_stage}) < len(on_stage):
            return False
        for role in on_stage:
            worn, went_off = last_exit.get(actor_of[role], (role, 0))
            if worn != role and clock - went_off < change[role]:
                return False
            last_exit[actor_of[role]] = (role, clock + scene["seconds"])
        clock += scene["seconds"]
    return True


def valid_casts(play, roles, travelers, parts):
    choices = [[actor for actor in travelers if (actor, role["id"]) in parts] for role in roles]
    return [cast for cast in itertools.product(*choices) if can_be_played(play, roles, cast)]


def named_role(role):
    return {"id": role["id"], "name": role["name"]}


def named_actor(travelers, actor):
    return {"id": actor, "name": travelers[actor]}


def problems(play, travelers, parts, confirmed):
    """`confirmed` has the id and name of each confirmed role's actor, by the role's id."""
    found = []
    roles = [role for role in play["roles"] if role["id"] in confirmed]
    for role in roles:
        actor = confirmed[role["id"]]
        if actor["id"] not in travelers:
            found.append(("not_traveling", actor, [role]))
        elif (actor["id"], role["id"]) not in parts:
            found.append(("does_not_know", actor, [role]))
    for pair in itertools.combinations(roles, 2):
        actor, other = (confirmed[role["id"]] for role in pair)
        if actor == other and not can_be_played(play, pair, [actor["id"]] * 2):
            names = {key(role["name"]) for role in pair}
            meet = any(names <= set(map(key, scene["roles"])) for scene in play["scenes"])
            found.append(("same_scene" if meet else "no_time_to_change", actor, pair))
    return [{"reason": reason, "actor": actor, "roles": [*map(named_role, roles)]} for reason, actor, roles in found]


def check(verdict, play, travelers, parts, spoken, confirmed):
    """Returns the kinds of thing that the verdict had.

    `play` is as it runs at the stop, `travelers` has each one's name by their id, `parts` has
    (actor, role id) pairs, and `spoken` has the keys of each actor's languages."""
    casts = valid_casts(play, play["roles"], travelers, parts)
    assert (verdict["play_id"], verdict["title"]) == (play["id"], play["title"]), verdict
    assert verdict["running_seconds"] == sum(scene["seconds"] for scene in play["scenes"]), verdict
    assert verdict["status"] == ("can_go_on" if casts else "cannot_go_on"), verdict
    seen = check_confirmed(verdict, play, travelers, parts, confirmed)
    if casts and confirmed:
        return seen | check_changes(verdict, play, travelers, casts, confirmed)

    assert "changes" not in verdict and "has_fewest_changes" not in verdict, verdict
    if casts:
        return check_cast(verdict, play, travelers, casts)
    seen |= check_blocked(verdict, play, travelers, parts)
    return seen | check_rescues(verdict, play, travelers, parts, spoken)


def check_confirmed(verdict, play, travelers, parts, confirmed):
    if not confirmed:
        assert "confirmed" not in verdict and "problems" not in verdict, verdict
        return set()

    assert verdict["confirmed"] == [
        {"role": named_role(role), "actor": confirmed[role["id"]]} for role in play["roles"] if role["id"] in confirmed
    ], verdict
    assert verdict["problems"] == problems(play, travelers, parts, confirmed), verdict
    return {problem["reason"] for problem in verdict["problems"]}


def check_changes(verdict, play, travelers, casts, confirmed):
    def changes(cast):
        return [
            {"role": named_role(role), "to": named_actor(travelers, actor)}
            | ({"from": confirmed[role["id"]]} if role["id"] in confirmed else {})
            for role, actor in zip(play["roles"], cast)
            if confirmed.get(role["id"], {}).get("id") != actor
        ]

    fewest = min(len(changes(cast)) for cast in casts)
    check_cast(verdict, play, travelers, [cast for cast in casts if len(changes(cast)) == fewest])
    assert verdict["changes"] == changes(part["actor"]["id"] for part in verdict["cast"]), verdict
    assert verdict["has_fewest_changes"], verdict

    at_fault = [role for problem in verdict["problems"] for role in problem["roles"]]
    return {
        "an open role was filled" if "from" not in change else "recast" if change["role"] in at_fault else "moved over"
        for change in verdict["changes"]
    } or {"kept whole"}


def check_cast(verdict, play, travelers, casts):
    cast = tuple(part["actor"]["id"] for part in verdict["cast"])
    assert cast in casts and len(set(cast)) == min(len(set(each)) for each in casts), verdict
    assert verdict["cast"] == [
        {"role": named_role(role), "actor": named_actor(travelers, actor)} for role, actor in zip(play["roles"], cast)
    ], verdict
    return {"doubled" if len(set(cast)) < len(cast) else "cast"}


def check_blocked(verdict, play, travelers, parts):
    ids = {each["role"]["id"] for each in verdict["blocked_roles"]}
    roles = [role for role in play["roles"] if role["id"] in ids]
    assert not valid_casts(play, roles, travelers, parts), verdict
    for rest in itertools.combinations(roles, len(roles) - 1):
        assert valid_casts(play, rest, travelers, parts), ("a blocked role isn't in the way", verdict)

    known_by = [[named_actor(travelers, a) for a in travelers if (a, role["id"]) in parts] for role in roles]
    assert verdict["blocked_roles"] == [
        {"role": named_role(role), "known_by": actors} for role, actors in zip(roles, known_by)
    ], verdict
    if not all(known_by):
        return {"an unknown role"}
    return {"some roles clash" if len(roles) < len(play["roles"]) else "all roles clash"}


def check_rescues(verdict, play, travelers, parts, spoken):
    rescues = []
    for role, actor in itertools.product(sorted(play["roles"], key=lambda role: role["id"]), travelers):
        if valid_casts(play, play["roles"], travelers, parts | {(actor, role["id"])}):
            new = {}
            for language in role["languages"]:
                if key(language) not in spoken[actor]:
                    new.setdefault(key(language), language)
            rescues.append(
                {"role": named_role(role), "actor": named_actor(travelers, actor), "new_languages": [*new.values()]}
            )

    ranked = sorted(rescues, key=lambda rescue: len(rescue["new_languages"]))
    assert verdict["has_all_rescues"] and verdict["rescues"] == ranked, (verdict, ranked)
    return {"lost" if not rescues else "rescued" if ranked == rescues else "ranked by language"}
