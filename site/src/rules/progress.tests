import ./sample_games { entry_of, the_seven }

// First plays of meadows 1, 2 and so on, whose rings are all too large by these percentages.
fn plays(percents: [F64]) -> List<Entry> {
  List.filled_by(percents.size, i => {
    entry_of(1 + i, the_seven(1 + i, percent: percents[i]), serial: i)
  })
}

fn progress_in(stored: [Entry]) -> Progress {
  Progress.of(Journal.of(stored)) else panic("there are no first plays")
}

fn radius_in(stored: [Entry]) -> (Int, Int?, Trend?) {
  means = progress_in(stored).means_of(:radius)
  (means.latest, means.earlier, means.trend())
}

test "the latest five are compared with those before, once there's a sixth" {
  stored = plays([-10.0, -9.0, -8.0, -7.0, -6.0, -5.0, -4.0])
  expect radius_in(stored[..1]) == (700, none, none)
  expect radius_in(stored[..5]) == (560, none, none)
  expect radius_in(stored[..6]) == (490, 700, Trend.better)
  expect radius_in(stored) == (420, 665, Trend.better)
  expect progress_in(stored).means_of(:oval).trend() == Trend.same
  expect progress_in(stored[..6]).on_radius() == "Your rings run 7.0% small"
  expect progress_in(stored).on_radius() == "Your rings run 6.0% small"
}

test "a game before the latest ten isn't in either mean" {
  stored = plays([10.0, 1.0, 1.0, 1.0, 1.0, 2.0, 3.0, 3.0, 3.0, 3.0, 3.0])
  expect radius_in(stored) == (210, 84, Trend.worse)
}

test "a half is rounded up, and means that are shown alike are the same" {
  // Four games that lose 7, 0, 0 and 0 have a mean of 1.75.
  expect radius_in(plays([1.0, 0.0, 0.0, 0.0])).0 == 18

  // The five after them lose 9 between them, for a mean of 1.8.
  var hands = the_seven(9)
  hands[0].radius *= 1.09
  stored = plays([1.0] + [0.0; 7]) + [entry_of(9, hands, serial: 8)]
  expect radius_in(stored) == (18, 18, Trend.same)
}

fn on_radius(percents: [F64]) -> Text {
  hands = List.filled_by(7, round => the_seven(42, percent: percents[round])[round])
  progress_in([entry_of(42, hands)]).on_radius()
}

test "small rings and large ones cancel, and under 2.0% is true to size" {
  expect on_radius([-10.0, 10.0, -10.0, 10.0, -10.0, 10.0, -10.0]) == "Your rings run true to size"
  expect on_radius([5.0; 7]) == "Your rings run 5.0% large"

  // These have means of 1.943%, 1.957% and -1.957%.
  expect on_radius([13.6] + [0.0; 6]) == "Your rings run true to size"
  expect on_radius([13.7] + [0.0; 6]) == "Your rings run 2.0% large"
  expect on_radius([-13.7] + [0.0; 6]) == "Your rings run 2.0% small"
}

test "replays alone show no progress" {
  expect Progress.of(Journal.of([entry_of(42, the_seven(42), is_replay: true)])) is none
}
