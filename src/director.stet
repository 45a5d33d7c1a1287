// Shows staff which plays can go on at a stop, and lets them confirm a cast. Verdicts aren't saved,
// so one is never stale.
import error
import json { Json }
import server/db { Tx }
import server/http
import server/owned
import server/verbs { Verbs }
import ./access { Login, Staff }
import ./casting/allowances
import ./confirmations { NewCast }
import ./plays
import ./promises
import ./stops { Stop }
import ./verdict { Confirmed, Named, Traveler, Verdict }

pub fn add_routes(edit router: http.Router<Login>) {
  router.with(http.Options { cpu: 2s }, group => {
    group.read("GET /stops/:stop_id/plays", cast_all)
    group.read("GET /stops/:stop_id/plays/:play_id", cast_one)
    group.change_after("PUT /stops/:stop_id/plays/:play_id/cast", judge, confirm)
    group.change("DELETE /stops/:stop_id/plays/:play_id/cast", withdraw)
  })
}

// The steps for deciding each play. These keep the hardest page, or play, to a few seconds.
const steps_in_a_page = allowances.fewest_steps
const steps_alone = 400_000_000

data Lineup is Json { stop: Stop, travelers: List<Named>, items: List<Verdict>, next: Text? }

// The rows are read at one moment, and the search runs after the connection has been given back.
fn cast_all(staff: Staff, request: http.Request, stop_id: Int, paging: owned.Wanted<20>) -> Lineup {
  claim before verdict.of_play(play, _, _, _) {
    last find_stop(_, stop_id) returned stop
      and last plays_at(_, _, stop, _) returned read
      and any each in read { identical(each.0, play) }
  }

  (stop, travelers, repertoire, next) = db.snapshot(tx => {
    found = find_stop(edit tx, stop_id)
    page = tx.page<plays.Heading>(access.plays(), "id", paging.page())
    loaded = plays_at(staff, edit tx, found, page.items)
    (found, travelers_to(staff, edit tx, found), loaded, page.next)
  })

  items = request.compute(() => {
    repertoire.map(
      ((play, confirmed)) => verdict.of_play(play, travelers, confirmed, steps_in_a_page)
    )
  })

  Lineup { stop, travelers: travelers.map(traveler => traveler.named()), items, next }
}

fn cast_one(staff: Staff, request: http.Request, stop_id: Int, play_id: Int) -> Verdict {
  claim before verdict.of_play(play, _, _, _) {
    last play_at(_, _, stop_id, play_id) returned read and identical(read.0, play)
  }

  (play, travelers, confirmed) = db.snapshot(tx => {
    (found, traveling) = play_at(staff, edit tx, stop_id, play_id)
    (found, traveling, confirmations.load(staff, edit tx, stop_id, found))
  })

  request.compute(() => verdict.of_play(play, travelers, confirmed, steps_alone))
}

data Confirmation { stop_id: Int, play_id: Int, new: NewCast, reply: Verdict }

// The search is too slow to run in a transaction, so the reply is worked out before the cast is
// saved.
fn judge(
  staff: Staff,
  take _key: http.CallKey,
  request: http.Request,
  stop_id: Int,
  play_id: Int,
  body: http.Later<NewCast>,
) -> Confirmation {
  claim before verdict.of_play(play, _, _, _) {
    last play_at(_, _, stop_id, play_id) returned read and identical(read.0, play)
  }

  (play, travelers, new, confirmed) = db.snapshot(tx => {
    (found, traveling) = play_at(staff, edit tx, stop_id, play_id)
    sent = body.read()
    (found, traveling, sent, sent.checked(staff, edit tx, found, traveling))
  })

  reply = request.compute(() => verdict.of_play(play, travelers, confirmed, steps_alone))
  Confirmation { stop_id, play_id, new, reply }
}

// Anything may have changed during the search, so the cast is checked again.
fn confirm(staff: Staff, edit tx: Tx, asked: Confirmation) -> Verdict {
  // Only a cast that has no problems, by what this transaction has read, is saved.
  claim before confirmations.save(_, _, stop_id, for_play, cast) {
    last play_at(_, _, stop_id, _) returned read
      and identical(read.0, for_play)
      and promises.is_sound(read.0, read.1, cast)
  }

  claim before confirmations.save(_, _, stop_id, for_play, _) {
    last confirmations.take_turn(_, _, stop_id, for_play.id) returned _
  }

  (play, travelers) = play_at(staff, edit tx, asked.stop_id, asked.play_id)
  confirmed = asked.new.checked(staff, edit tx, play, travelers)
  confirmations.take_turn(staff, edit tx, asked.stop_id, play.id)
  confirmations.save(staff, edit tx, asked.stop_id, play, confirmed)
  asked.reply
}

fn withdraw(staff: Staff, edit tx: Tx, stop_id: Int, play_id: Int) {
  claim before confirmations.remove(_, _, at_stop, of_play) {
    last confirmations.take_turn(_, _, at_stop, of_play.id) returned _
  }

  _ = find_stop(edit tx, stop_id)
  play = plays.find(edit tx, play_id)
  confirmations.take_turn(staff, edit tx, stop_id, play.id)
  confirmations.remove(staff, edit tx, stop_id, play)
}

fn play_at(staff: Staff, edit tx: Tx, stop_id: Int, play_id: Int) -> (plays.Play, List<Traveler>) {
  claim if succeeds {
    last find_stop(_, stop_id) returned stop
      and last plays.find(_, play_id) returned saved
      and promises.is_performance(result.0, saved, stop.max_interval_seconds)
  }

  stop = find_stop(edit tx, stop_id)
  play = plays.find(edit tx, play_id).with_intervals_cut(stop.max_interval_seconds)
  (play, travelers_to(staff, edit tx, stop))
}

fn plays_at(
  staff: Staff,
  edit tx: Tx,
  stop: Stop,
  headings: [plays.Heading],
) -> List<(plays.Play, Confirmed)> {
  claim if succeeds {
    every each in result {
      any plays.load(_, _) returned saved {
        promises.is_performance(each.0, saved, stop.max_interval_seconds)
      }
    }
  }

  var loaded = List<(plays.Play, Confirmed)>()
  for heading in headings {
    play = plays.load(edit tx, heading).with_intervals_cut(stop.max_interval_seconds)
    confirmed = confirmations.load(staff, edit tx, stop.id, play)
    loaded.push((play, confirmed))
  }

  loaded
}

fn find_stop(edit tx: Tx, id: Int) -> Stop { error.found(tx.find<Stop>(access.stops(), id)) }

fn travelers_to(staff: Staff, edit tx: Tx, stop: Stop) -> List<Traveler> {
  parts = access.parts(staff)
  tx.all<Traveler>("""
    select id, name,
      array(select part.role_id from {parts} where part.member_id = member.id) as parts,
      array(
        select distinct unnest(known.languages) from (
          select distinct role.languages from {parts} join {access.roles()} on role.id = part.role_id
          where part.member_id = member.id
        ) known
      ) as languages
    from {access.members(staff)}
    where id in (select member_id from {access.travel_dates(staff)} where day = {stop.day})
    order by id
    """)
}
