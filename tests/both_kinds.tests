// Worked cases in which an ordinary and a gradual frame are given the same samples.

import ./preview { Drive, FakeDrive, Outcome, Preview, in_second_skin, loads, strip, tile }

with Drive = FakeDrive {}

test "an ordinary frame goes by misses and a gradual one by blur, and the earlier skin wins a tie" {
  (fine, coarse) = (tile(0, 9), in_second_skin(tile(2, 0)))
  (times, ordinary, gradual) = each((1, fine, fine), (2, coarse, fine), (3, coarse, coarse))
  (gradually, read) = each((false, ordinary), (true, gradual))
  var preview = Preview([strip, strip], slots: 200)
  preview.look(coarse, times)
  preview.look(fine)
  expect preview.end_frame(budget: 1, gradually) == loads([read], missing: 2)
}

test "a tile that has just arrived counts as used by its samples, and not by its gain" {
  (fine, coarse) = (tile(0, 0), tile(3, 1))
  (gradually, reads) = each((false, [coarse, fine]), (true, [fine, coarse]))
  var preview = Preview([strip], slots: 3)
  preview.look(fine)
  preview.look(coarse, times: 2)
  expect preview.end_frame(budget: 2, gradually) == loads(reads, missing: 2)

  preview.add(strip.0, strip.1)
  expect preview.is_loaded(coarse) and not preview.is_loaded(fine)
}

test "an unreadable tile can stop an ordinary frame's view from fitting, so that nothing is read" {
  var preview = Preview([strip, strip], slots: 4)
  coarse = [tile(1, 0), tile(1, 1)].map(in_second_skin)
  for key in coarse { preview.look(key) }
  expect preview.end_frame(budget: 2) == loads(coarse, missing: 2)

  (bad, healthy) = (tile(0, 0), [tile(0, 0), tile(0, 2)].map(in_second_skin))
  Drive.bad_tiles = [bad]
  (is_bad_sampled, gradually) = (each(true, false), each(false, true))
  if is_bad_sampled { preview.look(bad) }
  for key in healthy { preview.look(key) }
  expected = match (is_bad_sampled, gradually) {
    (true, false) => loads([], missing: 3)
    (true, true) => Outcome { tried: [bad] + healthy, ending: :failed_at(bad) }
    (false, _) => loads(healthy, missing: 2)
  }

  expect preview.end_frame(budget: 9, gradually) == expected
}
