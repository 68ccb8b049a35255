// A move that the owner made, and how it's shown.
import printf
import time
import ./periods { Period }
import ./rules { Facts }

pub data Correction {
  file: Facts,
  from: Text,
  to: Text,
  noticed: Moment,
  is_to_downloads: Bool = false,  // so it's also right if no rule matches the file
}

pub fn within(recorded: [Correction], period: Period) -> List<Correction> {
  // It has no older correction and every other, in the same order.
  claim result == recorded.filter(correction => not period.is_after(correction.noticed))
  claim if period.since is none { result == recorded }

  recorded.filter(correction => period.has(correction.noticed))
}

pub fn Correction.describe(self) -> Text {
  size = if @file.size == 1 { "1 byte" } else { "{@file.size.with_commas()} bytes" }
  printf.replace_control_chars("{time.date(@noticed)}  {@from} -> {@to}  {@file.name} ({size})")
}
