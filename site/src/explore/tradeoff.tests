import ../rules/fixtures { held }

test "every connection that's lost or rescued is counted, with its passengers" {
  lost = [held(1, 2), Connection { ..held(1, 3), passengers: 5 }]
  rescued = [held(4, 5), held(4, 6), held(4, 7)]
  expect phrases(Effect { minutes_saved: -1200, lost, rescued }) == [
    (:loss, "Adds 1,200 min"),
    (:loss, "misses 2 connections (17 passengers)"),
    (:gain, "rescues 3 connections (36 passengers)"),
  ]
}

test "a move can put some flights out of hours and bring others within them, and says both" {
  effect = Effect {
    minutes_saved: 0,
    lost: [],
    rescued: [],
    put_out_of_hours: [1, 2],
    brought_within_hours: [3],
  }

  expect phrases(effect)[2..]
    == [(:loss, "puts 2 flights out of hours"), (:gain, "brings 1 flight within hours")]
}
