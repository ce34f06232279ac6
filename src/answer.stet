// Formats the lines that the server sends.
import ./phone { Refusal, Reply }
import ./timetable { Call }

pub fn accepted(call: Call) -> Text { "accepted {call.id} deadline={call.deadline}\n" }

pub fn refused(refusal: Refusal) -> Text {
  match refusal {
    :too_soon(shortest_wait) => "refused too_soon shortest_wait={shortest_wait}\n"
    :too_many_calls => "refused too_many_calls\n"
    :past_end_of_clock => "refused past_end_of_clock\n"
  }
}

pub fn reply_header(reply: Reply) -> Text {
  call = reply.call
  times = "sent={reply.start} arrives={reply.start + call.air_ms} held={reply.start - call.ready}"
  "reply {call.id} {call.app} {call.job} bytes={call.size} {times} why={reply.reason.name}\n"
}
