// Which names are accepted, wherever they're sent.
import sql { Sql }
import ../main { manager, with_old_rows, with_server }
import ./support/replies { is_conflict, is_refused_at, pairs, verdict_at }
import ./support/requests { add_member, add_stop, cast_of, saturday, stop_at, with_lion_at_enugu }
import ./support/sample_plays { lion, solos, titled }

with main

test "a name is the same in any case, however its accents were typed, but not without them" {
  with_server(() => {
    expect add_member("\u{1ECC}ba").status() == 201
    expect is_conflict("name_taken", add_member("o\u{323}BA"))
    expect add_member("Oba").status() == 201
  })
}

// ## Blank names

const blank_names: List<Text> = [
  "\u{200B}",
  "\u{FEFF}",
  "\u{AD}",
  "\u{3164}",
  "\u{2800}",
  "\u{301}",
  "\u{200B} \u{2060}",
]

test "a name with nothing that shows is refused, wherever it's sent" {
  with_lion_at_enugu(() => {
    paths = ["/members", "/stops", "/plays", "/plays/1"]
    saved = paths.map(path => manager().get(path).body)
    for blank in blank_names {
      expect is_refused_at("name", add_member(blank))
      expect is_refused_at("place", add_stop(blank, saturday))
      expect is_refused_at("place", manager().put("/stops/1", stop_at(blank, saturday)))
      for (shown, field) in [
        ("The Lion and the Jewel", "title"),
        ("Drummer", "roles[2].name"),
        ("Yoruba", "roles[3].languages[1]"),
        ("Noon", "scenes[1].name"),
        ("baroka", "scenes[2].roles[0]"),
      ] {
        play = lion.replace(shown, blank)
        expect is_refused_at(field, manager().post("/plays", play))
        expect is_refused_at(field, manager().put("/plays/1", play))
      }
    }

    expect paths.map(path => manager().get(path).body) == saved
  })
}

test "one character that shows is enough, and an invisible one beside it makes another name" {
  with_server(() => {
    for shown in ["?", "7", "Ẹlẹ́ṣin Ọba", "🥁", "Ada", "Ada\u{200B}"] {
      expect add_member(shown).status() == 201 and add_stop(shown, saturday).status() == 201
      expect manager().post("/plays", titled(solos, shown)).status() == 201
    }
  })
}

test "what was saved under a blank name can still be read, cast, renamed and removed" {
  old_rows: Sql = """
    insert into member (name, name_key, job) values ('\u{200B}', '\u{200B}', 'actor');
    insert into stop (place, place_key, day) values ('\u{200B}', '\u{200B}', '2027-03-06');
    insert into play (title, title_key) values ('\u{200B}', '\u{200B}');
    insert into role (play_id, position, name, languages, change_seconds)
      values (1, 0, '\u{200B}', array['\u{200B}'], 30);
    insert into scene values (1, 0, '\u{200B}', 600);
    insert into appearance values (1, 0, 1);
    insert into part values (2, 1);
    insert into travel_date values (2, '2027-03-06')
    """
  with_old_rows(old_rows, migrations_run: 8, () => {
    blank = "\u{200B}"
    expect manager().get("/members").text_at("items.1.name") == blank
    expect manager().get("/stops").text_at("items.0.place") == blank
    expect manager().get("/plays").text_at("items.0.title") == blank
    expect pairs(verdict_at(1), "cast") == ["{blank}: {blank}"]
    expect manager().put("/stops/1/plays/1/cast", cast_of([(1, 2)])).status() == 200

    expect manager().put("/stops/1", stop_at("Enugu", saturday)).status() == 200
    renamed = manager().get("/plays/1").body.replace(blank, "Solo")
    expect manager().put("/plays/1", renamed).status() == 200
    expect pairs(verdict_at(1), "confirmed") == ["Solo: {blank}"]
    for path in ["/members/2", "/stops/1", "/plays/1"] {
      expect manager().delete(path).status() == 204
    }
  })
}
