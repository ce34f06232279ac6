// Formats the lines that the server sends.
import ./phone { Refusal }

pub fn refused(refusal: Refusal) -> Text {
  match refusal {
    :too_soon(shortest_wait) => "refused too_soon shortest_wait={shortest_wait}\n"
    :too_many_calls => "refused too_many_calls\n"
    :past_end_of_clock => "refused past_end_of_clock\n"
  }
}
