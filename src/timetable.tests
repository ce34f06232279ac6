fn call(id: Int, ready: Millis, air_ms: AirTime, deadline: Millis) -> Call {
  Call { id, app: "app", job: "job", size: 0, air_ms, called: 0, ready, deadline, is_urgent: false }
}

fn timetable_of(calls: [Call]) -> Timetable {
  var timetable = Timetable.new()
  for each_call in calls { expect timetable.book(each_call) }
  timetable
}

// Each call's id, with its booked start.
fn Timetable.bookings(self) -> List<(Int, Int)> {
  List.filled_by(@calls.size, i => (@calls[i].id, @starts[i]))
}

test "a deadline has to leave time for the job and for the air" {
  var timetable = Timetable.new()
  expect timetable.earliest_arrival(10, 5) == 15
  expect not timetable.book(call(1, 10, 5, 14))
  expect timetable.book(call(1, 10, 5, 15))
}

test "replies with the same deadline are booked back to back, in order of acceptance" {
  timetable = timetable_of([call(1, 0, 10, 100), call(2, 0, 20, 100), call(3, 0, 5, 100)])
  expect timetable.bookings() == [(1, 65), (2, 75), (3, 95)]
}

test "a reply that's due sooner goes first, and doesn't hurry the others" {
  expect timetable_of([call(1, 0, 10, 100), call(2, 0, 10, 50)]).bookings() == [(2, 40), (1, 90)]
}

test "a held reply is moved earlier to make room" {
  timetable = timetable_of([call(1, 0, 50, 100), call(2, 80, 10, 90)])
  expect timetable.bookings() == [(1, 30), (2, 80)]
}

test "a call is refused if it would break an earlier promise" {
  var timetable = timetable_of([call(1, 10, 10, 20)])
  expect timetable.earliest_arrival(5, 5) == 10
  expect timetable.earliest_arrival(5, 6) == 26
  expect not timetable.book(call(2, 5, 6, 25))
  expect timetable.bookings() == [(1, 10)]
}

test "a reply may go out of turn only if the others can follow it in time" {
  var timetable = timetable_of([call(1, 50, 10, 60), call(2, 0, 20, 100)])
  expect timetable.last_chances() == [50, 30]
  expect timetable.send(1, 30).id == 2
  expect timetable.free_at == 50
}

test "a reply's own booking doesn't keep it from going out of turn, but a later one may" {
  var timetable = timetable_of([call(1, 50, 10, 100), call(2, 0, 30, 100)])
  expect timetable.bookings() == [(1, 60), (2, 70)]
  expect timetable.last_chances() == [60, 60]

  expect timetable.book(call(3, 0, 20, 110))
  expect timetable.last_chances() == [50, 50, 40]
}

test "when a reply leaves early, the others can be held for longer" {
  var timetable = timetable_of([call(1, 0, 10, 100), call(2, 0, 20, 100)])
  _ = timetable.send(1, 0)
  expect timetable.bookings() == [(1, 90)]
}
