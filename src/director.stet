// Shows staff which plays can go on at a stop. Nothing here is saved, so an answer is never stale.
import error
import json { Json }
import server/db { Tx }
import server/http
import server/owned
import server/verbs { Verbs }
import ./access { Login, Staff }
import ./plays
import ./stops { Stop }
import ./verdict { Named, Traveler, Verdict }

pub fn add_routes(edit router: http.Router<Login>) {
  router.with(http.Options { cpu: 2s }, group => {
    group.read("GET /stops/:stop_id/plays", cast_all)
    group.read("GET /stops/:stop_id/plays/:play_id", cast_one)
  })
}

// A step takes up to about 10 ns. These keep the hardest page, or play, to a few seconds.
const steps_in_a_page = 20_000_000
const steps_alone = 400_000_000

data Lineup is Json { stop: Stop, travelers: List<Named>, items: List<Verdict>, next: Text? }

// The rows are read at one moment, and the search runs after the connection has been given back.
fn cast_all(staff: Staff, request: http.Request, stop_id: Int, paging: owned.Wanted<20>) -> Lineup {
  (stop, travelers, repertoire, next) = db.snapshot(tx => {
    found = error.found(tx.find<Stop>(access.stops(), stop_id))
    page = tx.page<plays.Heading>(access.plays(), "id", paging.page())
    var loaded = List<plays.Play>()
    for heading in page.items { loaded.push(plays.load(edit tx, heading)) }
    (found, travelers_to(staff, edit tx, found), loaded, page.next)
  })

  items = request.compute(
    () => repertoire.map(play => verdict.of_play(play, travelers, Map(), steps_in_a_page))
  )
  Lineup { stop, travelers: travelers.map(traveler => traveler.named()), items, next }
}

fn cast_one(staff: Staff, request: http.Request, stop_id: Int, play_id: Int) -> Verdict {
  (play, travelers) = db.snapshot(tx => {
    stop = error.found(tx.find<Stop>(access.stops(), stop_id))
    (plays.find(edit tx, play_id), travelers_to(staff, edit tx, stop))
  })

  request.compute(() => verdict.of_play(play, travelers, Map(), steps_alone))
}

fn travelers_to(staff: Staff, edit tx: Tx, stop: Stop) -> List<Traveler> {
  parts = access.parts(staff)
  tx.all<Traveler>("""
    select id, name,
      array(select part.role_id from {parts} where part.member_id = member.id) as parts,
      array(
        select distinct unnest(known.languages) from (
          select distinct role.languages from {parts} join {access.roles()} on role.id = part.role_id
          where part.member_id = member.id
        ) known
      ) as languages
    from {access.members(staff)}
    where id in (select member_id from {access.travel_dates(staff)} where day = {stop.day})
    order by id
    """)
}
