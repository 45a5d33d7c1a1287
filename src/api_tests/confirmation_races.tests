// Confirmations that meet another request, or a fault.
import tasks
import server/scenarios { Reply }
import server/test_db
import ../main { manager, slowly }
import ./support/drum_troupe {
  DrumTroupe, enugu, enugu_cast, full_cast, full_pairs, nsukka_cast, with_drum_troupe,
}
import ./support/replies { is_conflict, pairs, verdict_at }
import ./support/requests { cast_of }
import ./support/sample_plays { drum, lion, without_roles }

with main

test "of two casts that are confirmed at once, one is saved whole" {
  with_drum_troupe(troupe => {
    casts = [cast_of([(1, 5), (2, 3)]), cast_of([(2, 4), (4, 2)])]
    replies =
      simulate(only: [], () => tasks.map_index(2, i => troupe.director.put(enugu_cast, casts[i])))
    sent: List<List<Text>> = [["Drummer: Dayo", "King: Bola"], ["King: Chidi", "Crier: Ada"]]
    for at, reply in replies {
      expect is_conflict("cast_changed", reply) or pairs(reply, "confirmed") == sent[at]
    }

    expect replies.map(reply => reply.body).has(manager().get("/stops/1/plays/1").body)
  })
}

type Wish = dayo_drums | ada_drums | withdrawal | bad_cast
type Pace = Int where 0 <= it <= 4  // The seconds that its body takes.
data CastRequest { wish: Wish, pace: Pace, is_from_admin: Bool }
type CastRequests = List<CastRequest> where 2 <= it.size <= 5

table Wish.drummers(self) -> List<Text> {
  :dayo_drums => ["Drummer: Dayo"]
  :ada_drums  => ["Drummer: Ada"]
  else        => []
}

fn CastRequest.send(self, troupe: DrumTroupe) -> Reply {
  sender = if @is_from_admin { manager() } else { troupe.director }
  client = sender.with_slow_body(1s * @pace)
  match @wish {
    :dayo_drums => client.put(enugu_cast, cast_of([(1, 5)]))
    :ada_drums => client.put(enugu_cast, cast_of([(1, 2)]))
    :withdrawal => client.call("DELETE", enugu_cast, "  ")
    :bad_cast => client.put(enugu_cast, cast_of([(1, 3)]))
  }
}

fn confirmed_at_enugu() -> List<Text> {
  shown = verdict_at(enugu)
  if shown.contains("confirmed") { pairs(shown, "confirmed") } else { [] }
}

test "however long each request for a cast takes, the last good one to arrive wins" (
  requests: CastRequests,
) {
  set_time_limit(5m)
  with_drum_troupe(troupe => {
    replies = tasks.map_index(requests.size, i => {
      scenarios.wait(50ms * i)
      requests[i].send(troupe)
    })

    winner = requests.find_last_where(request => request.wish != :bad_cast) else return
    expect replies[winner].status() < 300
    expect confirmed_at_enugu() == requests[winner].wish.drummers()
    for at, reply in replies {
      if requests[at].wish == :bad_cast {
        expect is_conflict("does_not_know", reply)
      } else {
        expect reply.status() < 300 or is_conflict("cast_changed", reply)
      }
    }
  })
}

test "a request for one cast doesn't overtake a slow one for another stop or play" {
  with_drum_troupe(troupe => {
    _ = manager().post("/plays", lion)
    other = each(nsukka_cast, "/stops/1/plays/2/cast")
    reply = slowly(troupe.director, "PUT", enugu_cast, full_cast(), () => manager().delete(other))
    expect reply.status() == 200 and confirmed_at_enugu() == full_pairs
  })
}

test "the later request wins even if the clock is changed between the two" {
  with_drum_troupe(troupe => {
    change = each(-1h, 1h)
    overtaken = slowly(troupe.director, "PUT", enugu_cast, full_cast(), () => {
      scenarios.move_clock(change)
      manager().delete(enugu_cast)
    })

    expect is_conflict("cast_changed", overtaken) and confirmed_at_enugu().is_empty()
    scenarios.move_clock(change)
    expect troupe.director.put(enugu_cast, full_cast()).status() == 200
  })
}

test "whatever is removed just as a cast is confirmed is still removed, and leaves the cast" {
  set_time_limit(5m)
  with_drum_troupe(troupe => {
    (method, path, refusal) = each(
      ("PUT", "/plays/1?forget_parts=4", 400),
      ("DELETE", "/members/2", 400),
      ("DELETE", "/stops/1", 404),
    )
    statuses = simulate(only: [], () => tasks.map_index(2, i => {
      if i == 0 { return troupe.director.put(enugu_cast, full_cast()).status() }
      manager().call(method, path, without_roles(drum, ["Crier"])).status()
    }))

    expect statuses[1] < 300 and (statuses[0] == 200 or statuses[0] == refusal)
    saved = test_db.rows("select role_id from confirmed_role")
    expect saved.size == if statuses[0] == 200 and path != "/stops/1" { 3 } else { 0 }
  })
}

test "whatever fails while a cast is confirmed, it's saved whole or not at all" {
  set_time_limit(5m)
  with_drum_troupe(troupe => {
    _ = troupe.director.put(enugu_cast, cast_of([(2, 4)]))
    reply = simulate(() => troupe.director.put(enugu_cast, full_cast()))

    saved = pairs(manager().get("/stops/1/plays/1"), "confirmed")
    expect saved == full_pairs or (saved == ["King: Chidi"] and reply.end is not :status(200))
    expect reply.end is not :status(400..=499)
  })
}
