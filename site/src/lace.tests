import ./levels { Level }

test "the lace goes on with the well-known numbers of the first net" {
  lace = lace_of(Level.first_light.game(0).solution, 500.0 / 18.5)
  expect lace.map(circle => circle.number).sorted()
    == [11, 11, 11, 11, 14, 14, 14, 14, 15, 15, 18, 18, 18, 18]
}

test "a thread is drawn where its circle is" {
  net = Level.first_light.game(0).net
  expect threads_of(net.rim, lace_of(net, 100.0))
    == [Thread { tint: 3, path: "M-166.67 333.33a.1 .1 0 0 0 333.33 0a.1 .1 0 0 0 -333.33 0" }]
}

test "every net's lace has just four colors" {
  net = Level.all[each(0..Level.all.size)].game(0).net
  expect threads_of(net.rim, net.balloons() + lace_of(net, 1.0)).size == 4
}

test "a thread has each circle of its color, above the middle as well as below" {
  net = Level.first_light.net()
  (three, fifteen) = (net.first_gaps[0].balloon(), net.first_gaps[3].balloon())
  below = "M-166.67 333.33a.1 .1 0 0 0 333.33 0a.1 .1 0 0 0 -333.33 0"
  above = "M-33.33 -133.33a.1 .1 0 0 0 66.67 0a.1 .1 0 0 0 -66.67 0"
  expect threads_of(net.rim, [three, fifteen]) == [Thread { tint: 3, path: below + above }]
}
