// The limits on how much a troupe, and each member, may record.
import sql { Sql }
import tasks
import ../main { manager, with_saved_rows }
import ./support/replies { is_conflict }
import ./support/requests { add_member, add_stop, reports, saturday }
import ./support/sample_plays { lion }

with main

test "members who are added at once can't pass the limit" {
  fill: Sql = """
    insert into member (name, name_key, job) select n, n, 'actor' from generate_series(2, 199) n
    """
  with_saved_rows(fill, () => {
    statuses = tasks.map_index(3, i => add_member("Actor {i}").status())
    expect statuses.sorted() == [201, 409, 409]
  })
}

test "at a quota, what's new is refused and what's there can be repeated" {
  fill: Sql = """
    insert into play (title, title_key) select n, n from generate_series(1, 500) n;
    insert into role (play_id, position, name, languages, change_seconds)
      select 1 + n % 500, n, n, array[]::text[], 0 from generate_series(1, 1001) n;
    insert into part select 1, n from generate_series(1, 1000) n;
    insert into travel_date select 1, date '2030-01-01' + n from generate_series(0, 4999) n;
    insert into stop (place, place_key, day) select n, n, '2030-01-01' from generate_series(1, 10000) n
    """
  with_saved_rows(fill, () => {
    expect is_conflict("too_many_plays", manager().post("/plays", lion))
    expect is_conflict("too_many_stops", add_stop("Kano", saturday))
    expect is_conflict("too_many_parts", manager().put("/me/parts/1001", ""))
    expect is_conflict("too_many_dates", manager().put("/me/dates/{saturday}", ""))
    reports(manager(), [1000], ["2030-01-01"])
  })
}
