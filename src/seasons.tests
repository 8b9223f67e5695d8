import server/scenarios
import ./helpers { august, clerk, december, january, july, june, open_resort, season, september }
import ./main { play }

test "two seasons for a room type only overlap if one is within the other, and shorter"
    with scenarios {
  play(() => {
    resort = open_resort()
    _ = resort.add_summer_and_regatta(is_regatta_first: each(false, true))
    for (first, last, other) in [
      (august(25), september(5), "Summer (Thu, Jul 1, 2027 to Tue, Aug 31, 2027)"),
      (august(31), september(1), "Summer"),
      (june(30), july(1), "Summer"),
      (july(1), august(31), "Summer"),
      (july(9), july(11), "Regatta"),
      (july(11), july(12), "Regatta"),
    ] {
      expect resort.add_season(season("New", first, last, resort.double)) fails e
        and e.message.contains("overlaps {other}")
    }

    _ = resort.add_season(season("New", august(25), september(5), resort.suite))
    for (first, last) in [
      (september(1), september(5)), (july(11), july(11)), (july(9), july(12)),
      (january(1), december(31)),
    ] {
      _ = resort.add_season(season("New", first, last, resort.double))
    }
  })
}

test "a refused overlap gives each of the other season's years" with scenarios {
  play(() => {
    resort = open_resort()
    var year = season("All year", january(8), january(8), resort.double)
    year.last_night = january(8, year: 2028)
    _ = resort.add_season(year)
    expect resort.add_season(season("New", january(1), january(9), resort.double)) fails e
      and e.message.contains("overlaps All year (Fri, Jan 8, 2027 to Sat, Jan 8, 2028).")
  })
}

test "an edit can't make an overlap, by its nights or by its room types" with scenarios {
  play(() => {
    resort = open_resort()
    summer = resort.add_summer_and_regatta()
    expect resort.edit_season(summer, typed => { typed.first_night = july(10) }) fails e
      and e.message.contains("overlaps Regatta")
    resort.edit_season(summer, typed => { typed.first_night = july(9) })

    _ = resort.add_season(season("Harvest", august(25), september(5), resort.suite))
    expect resort.edit_season(summer, typed => { typed.lines[1].nightly = 300 }) fails e
      and e.message.contains("overlaps Harvest")
  })
}

test "a clerk reads the seasons, but can't add, edit or delete one" with scenarios {
  play(() => {
    (resort, ann) = (open_resort(), clerk("ann"))
    summer = resort.add_summer_and_regatta(is_regatta_first: true)
    adding = Server.seasons.add(season("Fall", september(1), september(5), resort.double))
    editing = resort.to_edit_season(summer, typed => { typed.first_night = july(9) })
    expect ann.send(adding) fails e and e.kind is :forbidden
    expect ann.send(editing) fails e and e.kind is :forbidden
    expect ann.send(resort.to_delete_season(summer)) fails e and e.kind is :forbidden
    expect ann.send(Server.seasons.list()).map(it => it.name) == ["Summer", "Regatta"]
  })
}

test "each mistake in a season is explained" with scenarios {
  play(() => {
    resort = open_resort()
    usual = season("Year", january(1), december(31), resort.double)
    for (typed, reason) in [
      (season("Year", july(2), july(1), resort.double), "can't be before the first"),
      (SeasonTerms { ..usual, last_night: january(2, year: 2028) }, "up to 366 nights"),
      (SeasonTerms { ..usual, lines: [SeasonLine { room_type: resort.double }] }, "at least one"),
      (
        SeasonTerms { ..usual, lines: [SeasonLine { room_type: resort.suite, weekend: 0 }] },
        "Suite needs a nightly price",
      ),
      (SeasonTerms { ..usual, lines: usual.lines + usual.lines }, "listed twice"),
      (season("Year", january(1), december(31), "gone"), "has been removed"),
    ] {
      expect resort.add_season(typed) fails e and e.message.contains(reason)
    }

    _ = resort.add_season(SeasonTerms { ..usual, last_night: january(1, year: 2028) })

    end_of_time = december(31, year: 9999)
    _ = resort.add_season(SeasonTerms {
      ..usual,
      first_night: end_of_time,
      last_night: end_of_time,
    })
  })
}

test "a screen that's behind can't undo an edit to a season, or delete it" with scenarios {
  play(() => {
    resort = open_resort()
    summer = resort.add_summer_and_regatta()
    renaming = resort.to_edit_season(summer, typed => { typed.name = "High Summer" })
    deleting = resort.to_delete_season(summer)
    resort.edit_season(summer, typed => { typed.lines[0].weekend = none })
    expect resort.manager.send(renaming) fails e and e.message.contains("changed")
    expect resort.manager.send(deleting) fails e and e.message.contains("changed")
  })
}
