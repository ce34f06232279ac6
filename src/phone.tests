// A byte takes a millisecond, and the radio sleeps after 100.
const slow: Radio = Radio { wake_uj: 500, active_mw: 7, idle_mw: 3, tail_ms: 100, bytes_per_ms: 1 }

fn request(app: Str, work_ms: Millis, size: ReplySize, wait: Wait) -> Request {
  Request { app, job: "job", work_ms, size, wait }
}

fn Phone.call(edit self, app: Str, work_ms: Millis, size: ReplySize, wait: Wait) {
  _ = @accept(request(app, work_ms, size, wait))
}

// Nothing repeats in these tests, so an advance has one leg.
fn Phone.advance(edit self, elapsed: Millis) -> List<Reply> {
  @advance_toward(@end_of_advance(elapsed)).replies
}

fn summary(replies: [Reply]) -> Text {
  replies.map(reply => "{reply.call.app} {reply.start} {reply.reason.name}").join(", ")
}

test "finished replies are held until the first deadline, and leave in one burst" {
  var phone = Phone.new(slow)
  phone.call("a", 200, 10, :up_to(5000))
  phone.call("b", 400, 10, :up_to(1000))
  phone.call("c", 600, 10, :up_to(3000))
  expect phone.advance(989).is_empty()
  expect summary(phone.finish()) == "b 990 deadline, c 1000 burst, a 1010 burst"
  expect phone.now == 1020
}

test "held replies follow an urgent one" {
  var phone = Phone.new(slow)
  phone.call("a", 200, 10, :up_to(5000))
  expect phone.accept(request("b", 400, 10, :urgent)).deadline == 410
  expect summary(phone.advance(5000)) == "b 400 urgent, a 410 burst"
}

test "held replies leave when a call wakes the radio, but not when one is refused" {
  var phone = Phone.new(slow)
  phone.call("a", 200, 10, :up_to(5000))
  expect phone.advance(300).is_empty()
  expect phone.call("b", 1000, 10, :up_to(1009)) fails :too_soon(1010)
  expect phone.advance(300).is_empty()
  phone.call("b", 1000, 10, :up_to(1010))
  expect summary(phone.advance(0)) == "a 600 burst"
}

test "a call that comes while a reply is on the air doesn't cut the burst short" {
  var phone = Phone.new(slow)
  phone.call("a", 0, 200, :urgent)
  expect summary(phone.advance(10)) == "a 0 urgent"
  phone.call("b", 0, 10, :up_to(5000))
  expect summary(phone.finish()) == "b 200 burst"
}

test "urgent replies that finish together are promised one time after another" {
  var phone = Phone.new(slow)
  expect ["a", "b", "c"].map(app => phone.accept(request(app, 5, 10, :urgent)).deadline)
    == [15, 25, 35]
}

test "an urgent call doesn't break the promise to a reply that was held" {
  var phone = Phone.new(slow)
  phone.call("a", 200, 50, :up_to(1000))
  expect phone.advance(945).is_empty()
  expect phone.accept(request("b", 0, 10, :urgent)).deadline == 1005
  expect summary(phone.finish()) == "a 945 burst, b 995 urgent"
}

test "a later call can't delay an urgent reply" {
  var phone = Phone.new(slow)
  phone.call("a", 20, 10, :urgent)
  phone.call("b", 0, 50, :up_to(1000))
  expect phone.call("c", 0, 50, :up_to(60)) fails :too_soon(80)
  expect summary(phone.finish()) == "a 20 urgent, b 30 burst"
}

test "an urgent reply leaves before its promised time if a booking ahead of it has gone" {
  var phone = Phone.new(slow)
  phone.call("a", 50, 10, :up_to(60))
  phone.call("b", 0, 20, :up_to(90))
  expect phone.accept(request("c", 45, 20, :urgent)).deadline == 100
  expect summary(phone.advance(60)) == "b 0 burst, a 50 awake, c 60 urgent"
}

test "only so many calls can wait" {
  var phone = Phone.new(slow)
  for i in 0..max_waiting_calls { phone.call("a", i, 1, :urgent) }
  expect phone.call("a", 0, 1, :urgent) fails :too_many_calls
  expect phone.advance(0).size == 1
  phone.call("a", 0, 1, :urgent)
}

test "only so many apps can call" {
  var phone = Phone.new(slow)
  for i in 0..max_apps {
    phone.call("app{i}", 0, 1, :urgent)
    _ = phone.finish()
  }

  expect phone.call("another", 0, 1, :urgent) fails :too_many_apps
  phone.call("app0", 0, 1, :urgent)
}

test "a report counts the replies that are still held, and doesn't send them" {
  var phone = Phone.new(slow)
  phone.call("a", 200, 10, :up_to(1000))
  phone.call("b", 400, 10, :up_to(1000))
  _ = phone.advance(500)
  early = phone.report()
  expect (early.timed.wakeups, early.immediate.wakeups) == (2, 3)
  expect (early.timed.total(), early.immediate.total()) == (2 * 800 + 140, 3 * 800 + 140)

  expect phone.finish().size == 2
  expect phone.report().timed.shares == early.timed.shares
}

test "a trickle of finished jobs doesn't keep the radio awake" {
  var phone = Phone.new(radio.lte)
  for i in 1..=20 { phone.call("a", i * 9000, 10, :up_to(200_000)) }
  report = phone.report()
  expect (report.timed.idle_ms, report.immediate.idle_ms) == (20_000, 189_981)
}

test "nothing is promised past the end of the clock" {
  var phone = Phone.new(slow)
  _ = phone.advance(end_of_clock - 10)
  expect phone.call("a", 11, 1, :urgent) fails :past_end_of_clock
  expect phone.call("a", 0, 11, :urgent) fails :past_end_of_clock
  expect phone.call("a", 0, 1, :up_to(11)) fails :past_end_of_clock
  phone.call("a", 0, 10, :up_to(10))
  expect phone.finish().size == 1 and phone.now == end_of_clock
}

test "a limit counts from when a waking reply leaves, and only one after the tail wakes the radio" {
  var phone = Phone.new(slow)
  phone.set_linger(20)
  phone.call("a", 100, 10, :urgent)
  phone.call("b", 115, 1, :up_to(5000))
  phone.call("c", 211, 10, :urgent)
  phone.call("d", 231, 1, :up_to(5000))
  phone.call("e", 233, 1, :up_to(5000))
  expect summary(phone.finish())
    == "a 100 urgent, c 211 urgent, b 221 burst, d 231 awake, e 4999 deadline"
}

test "a limit counts from a call that comes during a reply, and not from that reply's arrival" {
  var phone = Phone.new(slow)
  phone.set_linger(50)
  phone.call("a", 0, 40, :urgent)
  _ = phone.advance(10)
  phone.call("b", 50, 1, :up_to(5000))
  phone.call("c", 52, 1, :up_to(5000))
  expect summary(phone.finish()) == "b 60 awake, c 5009 deadline"
}

test "setting a limit doesn't start the count again, and finish keeps the limit" {
  var phone = Phone.new(slow)
  phone.call("a", 30, 1, :up_to(1000))
  _ = phone.advance(25)
  phone.set_linger(20)
  expect summary(phone.finish()) == "a 999 deadline"

  phone.call("b", 21, 1, :up_to(1000))
  expect summary(phone.finish()) == "b 1999 deadline"
}

test "a reply whose booking has come goes ahead of one that's due soon" {
  var phone = Phone.new(slow)
  phone.set_linger(0)
  phone.call("a", 50, 1, :up_to(90))
  phone.call("b", 50, 1, :up_to(51))
  expect summary(phone.finish()) == "b 50 deadline, a 51 burst"
}

test "on a full phone the first booking goes, as due soon if it's that too" {
  (wait, expected) = each((101, "b 50 due_soon, a 51 burst"), (102, "b 50 full, a 51 burst"))
  var phone = Phone.new(slow)
  phone.set_linger(0)
  for _ in 0..898 { phone.call("slow", 5000, 1, :up_to(9000)) }
  phone.call("a", 50, 1, :up_to(1000))
  phone.call("b", 50, 1, :up_to(wait))
  expect summary(phone.advance(100)) == expected
}
