// The power that comes on in a district once it's won.
const fade_ms = 1600.0

pub helper power_fade(is_won: Bool) {
  // This is 0 until a win, and then rises to 1.
  pub var level = 0.0

  task switch_on {
    restart on is_won

    @level = 0.0
    if not is_won { return }
    if Window.matches_media("(prefers-reduced-motion: reduce)") { @level = 1.0 }
    start = await Window.next_frame()
    while @level < 1.0 {
      now = await Window.next_frame()
      @level = min((now - start) / fade_ms, 1.0)
    }
  }
}
