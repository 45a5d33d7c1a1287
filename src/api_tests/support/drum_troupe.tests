// The troupe that the tests of confirmed casts use. It has several ways to cast Drum.
import server/scenarios { TestClient }
import ../../main { manager, with_server }
import ./requests { add_stop, cast_of, reports, saturday, signed_in }
import ./sample_plays { drum }

// The ids of the stops.
pub const enugu = 1
pub const nsukka = 2

pub const enugu_cast: Str = "/stops/1/plays/1/cast"
pub const nsukka_cast: Str = "/stops/2/plays/1/cast"

// These are members 2 to 6.
pub data DrumTroupe {
  ada: TestClient,
  bola: TestClient,
  chidi: TestClient,
  dayo: TestClient,
  director: TestClient,
}

// Drum is play 1, and all four actors travel to both stops. Ada knows the Drummer, the Guard and
// the Crier, Bola the King and the Crier, Chidi the King and the Guard, and Dayo the Drummer.
pub fn with_drum_troupe(scene: fn(DrumTroupe)) {
  with_server(() => {
    expect manager().post("/plays", drum).status() == 201
    for place in ["Enugu", "Nsukka"] { _ = add_stop(place, saturday) }
    troupe = DrumTroupe {
      ada: signed_in("Ada"),
      bola: signed_in("Bola"),
      chidi: signed_in("Chidi"),
      dayo: signed_in("Dayo"),
      director: signed_in("Efe", "director"),
    }

    reports(troupe.ada, [1, 3, 4], [saturday])
    reports(troupe.bola, [2, 4], [saturday])
    reports(troupe.chidi, [2, 3], [saturday])
    reports(troupe.dayo, [1], [saturday])
    scene(troupe)
  })
}

// Dayo, Bola, Chidi and Ada have one role each.
pub fn full_cast() -> Text { cast_of([(1, 5), (2, 3), (3, 4), (4, 2)]) }

pub const full_pairs: List<Text> = ["Drummer: Dayo", "King: Bola", "Guard: Chidi", "Crier: Ada"]
