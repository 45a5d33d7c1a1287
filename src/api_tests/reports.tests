// The parts and dates that actors report.
import ../main { manager, with_server }
import ./support/requests { reports, signed_in }
import ./support/sample_plays { lion }

with main

test "an actor reports parts and dates, and can take them back" {
  with_server(() => {
    _ = manager().post("/plays", lion)
    ada = signed_in("Ada")
    reports(ada, [4, 1, 4], ["2027-03-13", "2027-03-06", "2027-03-13"])
    expect ada.get("/me/dates").json_at("items") == `[{"day":"2027-03-06"},{"day":"2027-03-13"}]`

    expect ada.delete("/me/parts/1").status() == 204
    expect ada.delete("/me/dates/2027-03-06").status() == 204
    expect ada.get("/me/parts").json_at("items")
      == `[{"role_id":4,"role":"Baroka","play_id":1,"play":"The Lion and the Jewel"}]`
    expect ada.get("/me/dates").json_at("items") == `[{"day":"2027-03-13"}]`
  })
}

test "a role or a day that doesn't exist can't be reported" {
  with_server(() => {
    ada = signed_in("Ada")
    expect ada.put("/me/parts/1", "").status() == 404
    expect ada.put("/me/dates/2027-02-29", "").status() == 404
    expect ada.put("/me/dates/0000-01-01", "").status() == 400
    reports(ada, [], ["0001-01-01", "9999-12-31"])
    expect ada.get("/me/dates").json_at("items") == `[{"day":"0001-01-01"},{"day":"9999-12-31"}]`
  })
}

test "one actor's reports are apart from another's" {
  with_server(() => {
    _ = manager().post("/plays", lion)
    (ada, bayo) = (signed_in("Ada"), signed_in("Bayo"))
    reports(ada, [1], ["2027-03-06"])
    for client in [bayo, manager()] {
      _ = client.delete("/me/parts/1")
      _ = client.delete("/me/dates/2027-03-06")
      expect client.get("/me/parts").int_at("items.size") == 0
      expect client.get("/me/dates").int_at("items.size") == 0
    }

    expect ada.get("/me/parts").int_at("items.size") == 1
    expect ada.get("/me/dates").int_at("items.size") == 1
  })
}
