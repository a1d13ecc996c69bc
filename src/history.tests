test "an event's time is never before the last one's, even if the clock is set back" {
  var history: History = store.Table()
  for seconds in [50, 10, 60] {
    now = Moment.from_seconds(seconds)
    _ = record(edit history, now, :upload(Upload { token: "t", machine: "m", started: now }))
  }

  expect history.all().keys() == [0, 1, 2]
  expect history.all().values().map(event => event.at.seconds()) == [50, 50, 60]
}
