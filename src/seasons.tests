import server/scenarios
import ./helpers {
  add_season, add_seasons, clerk, edit_season, listed_room, on, open_resort, season,
  to_delete_season, to_edit_season,
}
import ./main { play }
import ./rooms

test "two seasons for a room type only overlap if one is within the other, and shorter"
    with scenarios {
  play(() => {
    resort = open_resort()
    _ = add_seasons(resort, is_regatta_first: each(false, true))
    for (first, last, other) in [
      ("08-25", "09-05", "Summer (Thu, Jul 1, 2027 to Tue, Aug 31, 2027)"),
      ("08-31", "09-01", "Summer"),
      ("06-30", "07-01", "Summer"),
      ("07-01", "08-31", "Summer"),
      ("07-09", "07-11", "Regatta"),
      ("07-11", "07-12", "Regatta"),
    ] {
      expect add_season(resort, season("New", first, last, resort.double)) fails e
        and e.message.contains("overlaps {other}")
    }

    _ = add_season(resort, season("New", "08-25", "09-05", resort.suite))
    for (first, last) in [
      ("09-01", "09-05"), ("07-11", "07-11"), ("07-09", "07-12"), ("01-01", "12-31"),
    ] {
      _ = add_season(resort, season("New", first, last, resort.double))
    }
  })
}

test "a refused overlap gives each of the other season's years" with scenarios {
  play(() => {
    resort = open_resort()
    var year = season("All year", "01-08", "01-08", resort.double)
    year.last_night = Date { year: 2028, month: 1, day: 8 }
    _ = add_season(resort, year)
    expect add_season(resort, season("New", "01-01", "01-09", resort.double)) fails e
      and e.message.contains("overlaps All year (Fri, Jan 8, 2027 to Sat, Jan 8, 2028).")
  })
}

test "an edit can't make an overlap, by its nights or by its room types" with scenarios {
  play(() => {
    resort = open_resort()
    (summer, _) = add_seasons(resort)
    expect edit_season(resort, summer, typed => { typed.first_night = on("07-10") }) fails e
      and e.message.contains("overlaps Regatta")
    edit_season(resort, summer, typed => { typed.first_night = on("07-09") })

    _ = add_season(resort, season("Harvest", "08-25", "09-05", resort.suite))
    expect edit_season(resort, summer, typed => { typed.lines[1].nightly = 300 }) fails e
      and e.message.contains("overlaps Harvest")
  })
}

test "a clerk reads the seasons, but can't add, edit or delete one" with scenarios {
  play(() => {
    (resort, ann) = (open_resort(), clerk("ann"))
    (summer, _) = add_seasons(resort, is_regatta_first: true)
    adding = Server.seasons.add(season("Fall", "09-01", "09-05", resort.double))
    editing = to_edit_season(resort, summer, typed => { typed.first_night = on("07-09") })
    expect ann.send(adding) fails e and e.kind is :forbidden
    expect ann.send(editing) fails e and e.kind is :forbidden
    expect ann.send(to_delete_season(resort, summer)) fails e and e.kind is :forbidden
    expect ann.send(Server.seasons.list()).map(it => it.name) == ["Summer", "Regatta"]
  })
}

test "each mistake in a season is explained" with scenarios {
  play(() => {
    resort = open_resort()
    usual = season("Year", "01-01", "12-31", resort.double)
    for (typed, reason) in [
      (season("Year", "07-02", "07-01", resort.double), "can't be before the first"),
      (
        SeasonTerms { ..usual, last_night: Date { year: 2028, month: 1, day: 2 } },
        "up to 366 nights",
      ),
      (SeasonTerms { ..usual, lines: [SeasonLine { room_type: resort.double }] }, "at least one"),
      (
        SeasonTerms { ..usual, lines: [SeasonLine { room_type: resort.suite, weekend: 0 }] },
        "Suite needs a nightly price",
      ),
      (SeasonTerms { ..usual, lines: usual.lines + usual.lines }, "listed twice"),
      (season("Year", "01-01", "12-31", "gone"), "has been removed"),
    ] {
      expect add_season(resort, typed) fails e and e.message.contains(reason)
    }

    _ = add_season(resort, SeasonTerms {
      ..usual,
      last_night: Date { year: 2028, month: 1, day: 1 },
    })

    end_of_time = Date { year: 9999, month: 12, day: 31 }
    _ = add_season(resort, SeasonTerms {
      ..usual,
      first_night: end_of_time,
      last_night: end_of_time,
    })
  })
}

test "a screen that's behind can't undo an edit to a season, or delete it" with scenarios {
  play(() => {
    resort = open_resort()
    (summer, _) = add_seasons(resort)
    renaming = to_edit_season(resort, summer, typed => { typed.name = "High Summer" })
    deleting = to_delete_season(resort, summer)
    edit_season(resort, summer, typed => { typed.lines[0].weekend = none })
    expect resort.manager.send(renaming) fails e and e.message.contains("changed")
    expect resort.manager.send(deleting) fails e and e.message.contains("changed")
  })
}

test "a room type can't be removed while a season prices it" with scenarios {
  play(() => {
    resort = open_resort()
    id = add_season(resort, season("Winter", "01-01", "01-31", resort.suite))
    removing = Server.rooms.remove(Seen.of(listed_room(resort.manager, resort.suite)))
    expect resort.manager.send(removing) fails e
      and e.message.contains("Winter prices that room type")
    resort.manager.send(to_delete_season(resort, id))
    resort.manager.send(removing)
  })
}
