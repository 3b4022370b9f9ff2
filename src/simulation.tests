test "messages are numbered across the nodes, and can be delivered again" {
  var simulation = Simulation()
  expect simulation.run(:event(:a, :submit("j"))) == "copying | 1 A>B COPY j"
  expect simulation.run(:event(:a, :tick)) == "primary | 2 A>B BEAT | 3 A>B COPY j"
  expect simulation.run(:deliver(3)) == "queued | 4 B>A STORED j"
  expect simulation.run(:deliver(3)) == "queued | 5 B>A STORED j"
  expect simulation.run(:deliver(2)) == "ok"
  expect simulation.run(:show(:b)) == "standby j=queued"
}

test "a message that was never sent is missing" {
  var simulation = Simulation()
  _ = simulation.run(:event(:a, :tick))
  expect simulation.run(:deliver(each(0, 2))) fails Missing {}
}

test "a message to a crashed node can be delivered after its restart" {
  var simulation = Simulation()
  _ = simulation.run(:event(:a, :submit("j")))
  expect simulation.run(:event(:b, :crash)) == "ok"
  expect simulation.run(:deliver(1)) == "down"
  expect simulation.run(:show(:b)) == "down"
  expect simulation.run(:event(:b, :restart)) == "ok"
  expect simulation.run(:deliver(1)) == "queued | 2 B>A STORED j"
}
