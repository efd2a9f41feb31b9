// A slow model of the chart, which shares none of its code.
import ./canal { Canal }
import ./word { Word }

// Tries every listed word from every position until nothing gets cheaper, wasted words included.
pub fn slow_water_needed(canal: Canal, listed: [Word], set: Word, place: Int) -> Int? {
  var least = Map<(Word, Int), Int>(), pending: List<(Word, Int)> = [(set, place)]
  least[(set, place)] = 0
  while pending.pop() is some((from, barge)) {
    spent = least.get((from, barge)) else panic("a pending position has no cost")
    for word in listed {
      flight = [canal.river_level] + word.levels[..] + [canal.summit_level]
      var stop = barge, total = spent
      while stop < 6 and (flight[stop] - flight[stop + 1]).abs() <= canal.posted { stop += 1 }
      for i in 0..5 { total += max(word.levels[i] - from.levels[i], 0) }
      if total < (least.get((word, stop)) else Int.max_value()) {
        least[(word, stop)] = total
        pending.push((word, stop))
      }
    }
  }

  listed.filter_map(word => least.get((word, 6))).min()
}
