// A move that the owner made, and how it's shown.
import printf
import time
import ./rules { Facts }

pub data Correction {
  file: Facts,
  from: Text,
  to: Text,
  noticed: Moment,
  is_to_downloads: Bool = false,  // so it's also right if no rule matches the file
}

pub fn Correction.describe(self) -> Text {
  size = if @file.size == 1 { "1 byte" } else { "{@file.size.with_commas()} bytes" }
  printf.replace_control_chars("{time.date(@noticed)}  {@from} -> {@to}  {@file.name} ({size})")
}
