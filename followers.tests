import random
import sim

// The variables are chosen from a range that moves, so trails are shared, refused and dropped.
test "a follower that's wanted has the track of its variable, to the last bit" (seed: u32) {
  var rng = random.new(Int(seed))
  window = sim.one_of([5 + rng.below(130), 128 + rng.below(400)])
  (spread, pace) = (sim.one_of([1, 2, 3, 6]), sim.one_of([7, 100, 10_000]))
  var followers = Followers(window), answers = List<List<F64>>(), positions = List<Int>()
  var wanted = 0
  for k in 0..3 * window {
    answers.push(List.filled_by(8, _ => rng.float()))
    positions.push((k / pace + rng.below(spread)) % 8)
    followers.advance(answers[k], positions[k], wanted)

    if rng.below(20) == 0 {
      for age in [wanted, rng.below(wanted + 1)] {
        position = positions[k - age]
        var expected = Track(answers[k - age][position])
        for answer in answers.last_items(age) { expected.add(answer[position]) }
        expect followers.aged(age) == expected
      }
    }

    wanted = if rng.below(window) == 0 {
      rng.below(wanted + 1)
    } else {
      min(wanted + 1, window - 1)
    }
  }
}
