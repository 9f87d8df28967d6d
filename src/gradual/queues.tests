type Few = Int where 0 <= it <= 9
data Arrival { skin: Few, gain: Few, failed_reads: Few }

test "it finds what a search of every request would, whatever has come and gone" (
  steps: List<(Arrival, Arrival, Few)>,
  is_retry_frame: Bool,
) {
  frame_number = if is_retry_frame { 8 } else { 7 }
  failures = steps.flat_map(((a, b, _)) => [Size(a.failed_reads), Size(b.failed_reads)])
  var queues = Queues((failures + [0]).map(count => Standing(count, frame_number)))
  var waiting = List<Request>()
  for (a, b, price) in steps {
    for Arrival { skin, gain, failed_reads } in [a, b] {
      request = Request {
        skin,
        index: 0,
        worth: gain,
        standing: Standing(failed_reads, frame_number),
      }

      queues.push(request)
      waiting.push(request)
    }

    waiting.sort_with(is_more_wanted)
    at = waiting.find_where(request => request.worth > price)
    expect queues.first_above(price) == at.map(found => waiting[found])
    if at is some(found) { queues.remove(waiting.remove(found)) }
  }
}
