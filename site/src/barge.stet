// The barge on the screen. A move counts at once, but this takes a moment to catch up with it.
import ./canal { Place }

// These match --fill-time and --sail-time in style.css.
const fill_time = 800ms
const sail_time = 450ms

pub helper drawn_barge(start: Place) {
  pub var place = start
  pub var is_filling = false
  pub live is_moving = sail.running

  // It waits for the chambers to fill, and then passes one gate at a time. If the player is quicker
  // than that, it skips to where their last word left it.
  pub action sail(from: Place, to: Place) {
    restart if running

    @place = from
    @is_filling = true
    await sleep(fill_time)
    @is_filling = false
    while @place < to {
      @place += 1
      await sleep(sail_time)
    }
  }

  pub fn skip_to(stop: Place) {
    sail.stop()
    @is_filling = false
    @place = stop
  }
}
