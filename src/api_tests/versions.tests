// A play's version, which keeps one stage manager's edit from undoing another's.
import sql { Sql }
import tasks
import ../main { manager, restart, with_old_rows, with_server }
import ./support/replies { is_conflict, is_refused_at }
import ./support/requests { add_stop, reports, saturday, signed_in, with_ada_in_solos }
import ./support/sample_plays {
  at_version, edited, lion, solos, titled, with_change_time, with_version,
}

with main

test "a new title from an old copy doesn't undo a corrected change time" {
  with_ada_in_solos([1, 2, 3, 4], _ => {
    sade = signed_in("Sade", "stage_manager")
    first = sade.get("/plays/1").body
    expect manager().put("/plays/1", with_change_time(first, "King", 300)).status() == 200

    late = sade.put("/plays/1", titled(first, "Solos 2"))
    expect manager().get("/stops/1/plays/1").text_at("status") == "cannot_go_on"
    expect is_conflict("play_changed", late)
  })
}

test "each edit that's saved adds one to the version, and one with another version is refused" {
  with_server(() => {
    added = manager().post("/plays", solos)
    expect added.int_at("version") == 1
    _ = add_stop("Enugu", saturday)
    reports(signed_in("Ada"), [1, 2, 3], [saturday])
    first = manager().get("/plays/1").body
    expect first == added.body

    slow_king = with_change_time(first, "King", 300)
    slow = manager().put("/plays/1", slow_king)
    expect slow.status() == 200 and slow.body == at_version(slow_king, 2)
    for version in [1, 3, Int.max_value()] {
      late = manager().put("/plays/1", at_version(titled(first, "Solos 2"), version))
      expect is_conflict("play_changed", late)
    }

    expect manager().get("/plays/1").body == slow.body
    expect manager().get("/stops/1/plays/1").text_at("status") == "cannot_go_on"

    // Even an edit that changes nothing counts, and one with no version replaces what's there.
    expect manager().put("/plays/1", slow.body).body == at_version(slow.body, 3)
    expect manager().put("/plays/1", first.replace(`"version":1,`, "")).body == at_version(first, 4)
    restart()
    expect manager().get("/plays/1").body == at_version(first, 4)
  })
}

test "of ten edits of one version that arrive together, just one is saved" {
  with_server(() => {
    first = manager().post("/plays", solos).body
    replies = tasks.map_index(10, i => manager().put("/plays/1", titled(first, "Solos {i}")))
    winner = replies.find_where(reply => reply.status() == 200) else panic("none was saved")
    expect replies.count(reply => is_conflict("play_changed", reply)) == 9
    expect manager().get("/plays/1").body == at_version(titled(first, "Solos {winner}"), 2)
  })
}

test "a version has to be a whole number from 1 up, and a new play can't have one" {
  with_server(() => {
    first = manager().post("/plays", solos).body
    for bad in ["0", "-1", "1.5", `"1"`, "null", "true", "[1]", "1e0", "9223372036854775808"] {
      refused = manager().put("/plays/1", with_version(first, bad))
      expect is_refused_at("version", refused)
    }

    for any_version in ["1", "2", "0", "null"] {
      refused = manager().post("/plays", with_version(lion, any_version))
      expect is_refused_at("version", refused)
    }

    expect manager().get("/plays/1").body == first
    expect manager().get("/plays").int_at("items.size") == 1
  })
}

test "an old version is refused ahead of a slip, a role's id, a taken title or a known role" {
  with_ada_in_solos([3], _ => {
    _ = manager().post("/plays", lion)
    saved = manager().put("/plays/1", solos).body
    for (edited, status) in [
      (saved.replace(`["King"]`, `["Queen"]`), 400),
      (saved.replace(`"id":4`, `"id":5`), 400),
      (titled(saved, "The Lion and the Jewel"), 409),
      (solos.replace("Guard", "Sentry"), 409),
    ] {
      current = manager().put("/plays/1", at_version(edited, 2))
      expect current.status() == status and not current.contains("play_changed")
      expect is_conflict("play_changed", manager().put("/plays/1", at_version(edited, 1)))
    }

    expect manager().put("/plays/1?forget_parts=true", at_version(saved, 1)).status() == 400
    expect manager().get("/plays/1").body == saved
  })
}

test "a play that was saved before there were versions has version 1, and keeps its reports" {
  old_rows: Sql = """
    insert into play (title, title_key) values ('Solo', 'solo');
    insert into role (play_id, position, name, languages, change_seconds)
      values (1, 0, 'Drummer', array[]::text[], 30);
    insert into scene values (1, 0, 'Market', 600);
    insert into appearance values (1, 0, 1);
    insert into part values (1, 1)
    """
  with_old_rows(old_rows, migrations_run: 5, () => {
    saved = manager().get("/plays/1")
    expect saved.int_at("version") == 1
    expect manager().put("/plays/1", saved.body).body == at_version(saved.body, 2)
    expect manager().get("/me/parts").text_at("items.0.role") == "Drummer"
  })
}
