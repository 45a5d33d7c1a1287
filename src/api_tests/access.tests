// Tokens, and what one actor can find out about another. Who may call a route is tested with the
// rest of that route.
import server/access_test { Customer }
import server/scenarios { anonymous }
import server/two_worlds
import ../main { admin_token, manager, slowly, with_server, with_token }
import ./support/requests {
  add_member, add_stop, cast_of, reports, saturday, signed_in, with_lion_at_enugu,
}
import ./support/sample_plays { lion }

with main

// ## Tokens

test "a token ends when it's replaced, or its member is removed" {
  with_server(() => {
    dayo = signed_in("Dayo", "director")
    expect dayo.get("/members").text_at("items.1.job") == "director"
    again = with_token("Dayo", manager().post("/members/2/token", "").text_at("token"))
    expect dayo.get("/members").status() == 401 and again.get("/members").status() == 200
    expect manager().delete("/members/2").status() == 204
    expect again.get("/members").status() == 401
    expect manager().delete("/members/2").status() == 404
  })
}

test "a token outlasts the stage manager who made it" {
  with_server(() => {
    sade = signed_in("Sade", "stage_manager")
    id = sade.post("/members", `{"name":"Ada","job":"actor"}`).int_at("id")
    ada = with_token("Ada", sade.post("/members/{id}/token", "").text_at("token"))
    expect manager().delete("/members/2").status() == 204
    expect sade.get("/me/parts").status() == 401 and ada.get("/me/parts").status() == 200
  })
}

test "a stage manager who is removed during a slow request doesn't get a token from it" {
  with_server(() => {
    (sade, tunde) = (signed_in("Sade", "stage_manager"), signed_in("Tunde", "stage_manager"))
    reply = slowly(sade, "POST", "/members/3/token", "\{}", () => manager().delete("/members/2"))
    expect reply.status() == 401 and tunde.get("/members").status() == 200
  })
}

test "a request does nothing if its token ends while its body arrives" {
  with_lion_at_enugu(() => {
    sade = signed_in("Sade", "stage_manager")
    (method, path, body) = each(
      ("POST", "/members", `{"name":"Bayo","job":"stage_manager"}`),
      ("PUT", "/plays/1", lion),
      ("DELETE", "/stops/1", "  "),
      ("PUT", "/me/dates/2027-03-06", "  "),
      ("GET", "/me/parts", "  "),
      ("GET", "/me/roles", "  "),
      ("GET", "/plays/1", "  "),
      ("GET", "/stops/1/plays", "  "),
      ("PUT", "/stops/1/plays/1/cast", `{"cast":[{"role_id":1,"actor_id":1}]}`),
      ("DELETE", "/stops/1/plays/1/cast", "  "),
    )
    (ending, of_what) = each(("DELETE", "/members/2"), ("POST", "/members/2/token"))
    reply = slowly(sade, method, path, body, () => manager().call(ending, of_what, ""))
    expect reply.status() == 401
  })
}

test "a token is shown once, and is never stored or logged" {
  with_lion_at_enugu(() => {
    since = scenarios.checkpoint()
    id = add_member("Adaeze", "director").int_at("id")
    token = manager().post("/members/{id}/token", "").text_at("token")
    ada = with_token("Adaeze", token)
    reports(ada, [1], [saturday])
    for path in ["/members", "/me/parts", "/stops/1/plays", "/stops/9/plays"] {
      expect not ada.get(path).contains(token) and not manager().get(path).contains(token)
    }

    expect ada.delete("/members/{id}").status() == 403
    expect since.places_reached("Adaeze").has(:peer("sql"))
    expect since.places_reached(token) == [] and since.places_reached(admin_token) == []
  })
}

// ## Keeping actors apart

fn set_up_actor(name: Str) -> Customer {
  actor = signed_in(name)
  reports(actor, [1, 2, 3, 4], [saturday, "2027-03-07"])
  members = manager().get("/members")
  id = members.int_at("items.{members.int_at("items.size") - 1}.id")
  stop = add_stop("Town {id}", saturday).int_at("id")
  expect manager().put("/stops/{stop}/plays/1/cast", cast_of([(3, id), (4, id)])).status() == 200
  for path in ["/me/parts", "/me/dates", "/me/roles"] {
    _ = actor.get("{path}?after={actor.get("{path}?limit=1").text_at("next")}")
  }

  Customer {
    people: [actor],
    staff: [manager()],
    staff_only: ["/members/*", "/stops/:stop_id/plays/*"],
  }
}

// This finds each route by itself, and fails if one actor can see or change another's reports.
test "each route keeps actors apart" {
  set_time_limit(5m)
  access_test.run(with_lion_at_enugu, set_up_actor, [
    :shared("/plays/*"),
    :shared("/stops"),
    :shared("/stops/:id"),
    :shared_input("PUT /me/parts/:role_id", "role_id"),
    :shared_input("DELETE /me/parts/:role_id", "role_id"),
  ])
}

// This runs with Ada's report and without it, and compares all that the outsiders are sent.
test "an actor can't tell what another has reported" {
  set_time_limit(5m)
  path = each("/me/parts/1", "/me/dates/{saturday}")
  two_worlds.run(with_lion_at_enugu, worlds => {
    (ada, bayo) = (signed_in("Ada"), signed_in("Bayo"))
    reports(bayo, [2], ["2027-03-07"])
    _ = worlds.secretly(owner: ada, outsiders: [bayo, anonymous()], () => ada.put(path, ""))
    expect bayo.put(path, "").status() == 204 and bayo.delete(path).status() == 204
  })
}
