// Time for animations, which passes a frame at a time.

// A hidden tab gets no frames, so a longer gap than this, in milliseconds, counts as this one.
const longest_frame = 250.0

pub type FrameClock { last_frame: F64 }

pub fn start() -> FrameClock { FrameClock { last_frame: await Window.next_frame() } }

// Waits for the next frame, and gives the seconds since the one before.
pub fn FrameClock.tick(edit self) -> F64 {
  now = await Window.next_frame()
  gap = min(now - @last_frame, longest_frame)
  @last_frame = now
  gap / 1000.0
}

pub fn is_motion_reduced() -> Bool { Window.matches_media("(prefers-reduced-motion: reduce)") }
