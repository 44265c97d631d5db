// Each step of a list is one segment, with its own number.

import /splitter { Split, Splitter }
import /src/languages { english_rules }

fn texts(found: Split) -> List<Text> { found.segments.map(segment => segment.text()) }

test "a Roman numeral stays with its own step" {
  splitter = Splitter.new(english_rules())
  found = splitter.split("i. Stop the arm. ii. Open the cover.<br/>iii. Remove the fuse.")
  expect texts(found) == ["i. Stop the arm.", "ii. Open the cover.", "iii. Remove the fuse."]
  expect found.breaks.map(each => each.offset) == [15, 35]
  expect texts(splitter.split("(i) Stop the arm.<br/>(ii) Open the cover."))
    == ["(i) Stop the arm.", "(ii) Open the cover."]
}

test "a number after a bullet stays with its step" {
  expect texts(Splitter.new(english_rules()).split("• 1. Stop.")) == ["• 1. Stop."]
}
