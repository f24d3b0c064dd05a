// A recording's frame rate, which turns a count of frames into a time and back.

type Term = u32 where it >= 1

// So many frames in so many seconds.
pub data Rate { frames: Term, seconds: Term }

// A stretch of one lesson.
pub type Span = Duration where 0s < it <= 24h, "must be above 0s, and at most 24h"

pub fn Rate.of_digits(frames: [u8], seconds: [u8]) -> Rate? {
  Rate { frames: try term(frames), seconds: try term(seconds) }
}

fn term(digits: [u8]) -> Term? { Term.of(try digits.parse_digits(10)) }

Rate is Shown {
  fn text(self) -> Text {
    if @seconds == 1 { "{@frames}" } else { "{@frames}/{@seconds}" }
  }
}

pub Rate is FromText {
  misfit = "must be a number above 0, such as 2, 0.5 or 30000/1001"

  fn read(text: Str) -> Rate? {
    if text.cut('/') is (frames, some(seconds)) { return Rate.of_digits(frames, seconds) }
    (whole, after_point) = text.cut('.')
    places = after_point else ""
    if not places.bytes.all(byte => byte.is_digit()) { return none }

    // A term has room for nine digits, and any more would change no page's time by much.
    kept = places.first_bytes(max(9 - whole.trim_prefix("0").size, 0))
    Rate.of_digits("{whole}{kept}", "1" + "0".repeat(kept.size))
  }
}

// Any stretch of the recording that's this long has at least this many frames.
pub fn Rate.frames_in(self, span: Span) -> Size {
  claim 0 <= span.micros() * @frames - result * 1_000_000 * @seconds < 1_000_000 * @seconds

  span.micros().mul_div(@frames, 1_000_000 * Int(@seconds), :floor)
    else panic("a day has fewer than 2^49 frames at any rate")
}

// Whether a multiple of `span` falls on this frame, or since the one before it.
pub fn Rate.reaches_multiple(self, frame: Size, span: Span) -> Bool {
  // Both are in parts of a microsecond, so that no rounding adds up over a lesson.
  (frame_length, period) = (1_000_000 * i128(@seconds), i128(span.micros()) * @frames)
  i128(frame) * frame_length % period < frame_length
}

// Returns the time of a frame as hours, minutes and seconds, such as 00:12:05.
pub fn Rate.clock(self, frame: Size) -> Text {
  seconds = frame * @seconds / @frames
  [seconds / 3600, seconds / 60 % 60, seconds % 60].map(part => part.zero_pad(2)).join(":")
}
