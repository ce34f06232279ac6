import ./radio { AirTime }

// It sleeps after 100 ms, and a wakeup costs as much as 40 ms of idle time.
const small: Radio = Radio { wake_uj: 40, active_mw: 2, idle_mw: 1, tail_ms: 100, bytes_per_ms: 1 }

fn patient(ready: Millis, air_ms: AirTime, deadline: Millis) -> Call {
  Call {
    id: 0,
    app: "app",
    job: "job",
    size: 0,
    air_ms,
    called: 0,
    ready,
    deadline,
    is_urgent: false,
  }
}

fn urgent(ready: Millis, air_ms: AirTime, deadline: Millis) -> Call {
  Call { ..patient(ready, air_ms, deadline), is_urgent: true }
}

// Returns the number of the call that leaves first, counting from 1, with its start and reason.
// The radio was last used at 0.
fn first_to_leave(calls: [Call], linger_until: Int? = none) -> (Int, Int, Reason) {
  var timetable = Timetable.new()
  for i, call in calls { expect timetable.book(Call { ..call, id: i + 1 }) }
  next = next_departure(timetable, 0, linger_until, small) else panic("nothing leaves")
  (timetable.calls[next.position].id, next.start, next.reason)
}

test "while the radio sleeps, a reply is held as long as it can be" {
  expect first_to_leave([patient(101, 10, 1000)]) == (1, 990, :deadline)
}

test "a reply leaves at once if the radio is awake" {
  expect first_to_leave([patient(0, 10, 1000)]) == (1, 0, :burst)
  expect first_to_leave([patient(100, 10, 1000)]) == (1, 100, :awake)
}

test "a reply lets an idle radio sleep if it can share a later burst" {
  expect first_to_leave([patient(41, 10, 500), patient(490, 10, 900)]) == (1, 490, :deadline)
}

test "a reply uses an idle radio if that's cheap, or if no later burst comes in time" {
  expect first_to_leave([patient(40, 10, 500), patient(490, 10, 900)]) == (1, 40, :awake)
  expect first_to_leave([patient(41, 10, 500), patient(491, 10, 900)]) == (1, 41, :awake)
  expect first_to_leave([patient(41, 10, 500), patient(100, 10, 900)]) == (1, 41, :awake)
}

test "an urgent reply wakes the radio, even if it has time to spare" {
  expect first_to_leave([patient(200, 10, 1000), urgent(500, 10, 2000)]) == (2, 500, :urgent)
}

test "an urgent reply leads a burst" {
  expect first_to_leave([patient(0, 10, 50), urgent(0, 10, 60)]) == (2, 0, :urgent)
}

test "a reply that's in an urgent one's way isn't held" {
  calls = [patient(200, 10, 515), urgent(500, 10, 600)]
  expect first_to_leave(calls) == (1, 500, :before_urgent)
}

test "a reply doesn't use an awake radio if that would make another late" {
  expect first_to_leave([patient(0, 50, 1000), patient(40, 10, 50)]) == (2, 40, :awake)
}

test "a reply doesn't join a burst if it would delay an urgent one that it can follow" {
  expect first_to_leave([patient(0, 10, 1000), urgent(9, 10, 100)]) == (2, 9, :urgent)
  expect first_to_leave([patient(0, 10, 1000), urgent(10, 10, 100)]) == (1, 0, :burst)
}

test "a reply that's due soon, or on a full phone, still makes way for an urgent one" {
  (deadline, unfinished) = each((100, 0), (1000, 898))
  calls = [urgent(29, 10, 60), patient(20, 10, deadline)]
    + List.filled(unfinished, patient(5000, 1, 9000))
  expect first_to_leave(calls, linger_until: 0) == (1, 29, :urgent)
}
