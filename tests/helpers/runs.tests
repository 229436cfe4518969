// The models and exposures that the tests of recordings share, and ways to write and read a run.

import electrons { Model, Recorder, Recording }
import ./common { trained }

pub fn blank() -> List<u16> { List.filled(64 * 64, u16(0)) }

// Pixel 7 is stuck.
pub fn with_hit(pixel: Int, count: u16) -> List<u16> {
  var counts = blank()
  (counts[7], counts[pixel]) = (65_535, count)
  counts
}

pub fn model_a() -> Model {
  trained(64, 64, List.filled_by(30, n => with_hit(100 * (n + 1), 1)))
}

pub fn model_b() -> Model { trained(64, 64, List.filled(30, blank())) }
pub fn exposure(number: Int) -> List<u16> { with_hit(1000 + number, u16(number + 1)) }

// An unfinished recording, step by step.
pub fn steps_of(model: Model, exposures: [List<u16>]) -> List<List<u8>> {
  var (recorder, start) = Recorder.start(model)
  [start] + exposures.map(counts => recorder.add(counts))
}

// Resumes the file, and appends the bytes that come first.
pub fn resume(edit file: List<u8>) -> Recorder {
  (recorder, first_bytes) = Recorder.resume(file)
  file += first_bytes
  recorder
}

// Opens the bytes, and has a digit for each number that gives `exposure` of that digit, an x for
// one that's damaged, and a ? for any other picture. A period follows if the recording is finished.
pub fn outline(bytes: [u8]) -> Text {
  recording = Recording.open(bytes) catch _ { return "refused" }
  if (recording.width(), recording.height()) != (64, 64) { return "another detector" }

  var text = ""
  for number in 0..recording.exposure_count() {
    counts = recording.read(number) catch e {
      text.add(if e == :damaged { "x" } else { "?" })
      continue
    }

    digit = Int(counts.sum()) - 65_536
    text.add(if 0 <= digit <= 9 and counts == exposure(digit) { "{digit}" } else { "?" })
  }

  if recording.is_finished() { text + "." } else { text }
}
