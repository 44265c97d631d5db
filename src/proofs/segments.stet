// Lemmas about how tags nest.

part of segments

proof fn starts_of_nested_tags_nest(tags: [Tag], count: Int) {
  require 0 <= count <= tags.size
  claim if open_after(tags) is not none { open_after(tags[..count]) is not none }
}

proof fn only_opening_tags_stay_open(tags: [Tag]) {
  claim if open_after(tags) is some(open) {
    every tag in open { tag.kind is :opening }
  }
}

proof fn opening_tags_all_stay_open(tags: [Tag]) {
  require every tag in tags { tag.kind is :opening }
  claim open_after(tags) is some(open) and open == tags
}

// The tags before a cut can be replaced by just those that are still open there.
proof fn reopening_keeps_nesting(tags: [Tag], first: Int, last: Int) {
  require 0 <= first <= last <= tags.size
  claim if open_after(tags[..first]) is some(open) {
    open_after(open + tags[first..last]) == open_after(tags[..last])
  }

  decreases last - first

  if first < last {
    reopening_keeps_nesting(tags, first, last - 1)
  } else if open_after(tags[..first]) is some(open) {
    only_opening_tags_stay_open(tags[..first])
    opening_tags_all_stay_open(open)
  }
}

// An element's two tags have the same name, so leaving out the blocks leaves the others nested.
proof fn formatting_nests(tags: [Tag], elements: Elements) {
  claim if open_after(tags) is some(open) {
    open_after(without_blocks(tags, elements)) == without_blocks(open, elements)
  }

  decreases tags.size

  if not tags.is_empty() {
    formatting_nests(tags[..tags.size - 1], elements)
    if open_after(tags[..tags.size - 1]) is some(open) and open.size > 0 {
      formatting_is_joined(open, elements, open.size - 1, open.size)
    }
  }
}

proof fn formatting_is_joined(tags: [Tag], elements: Elements, first: Int, last: Int) {
  require 0 <= first <= last <= tags.size
  claim without_blocks(tags[..last], elements)
    == without_blocks(tags[..first], elements) + without_blocks(tags[first..last], elements)
}

proof fn reopening_keeps_formatting(tags: [Tag], elements: Elements, first: Int, last: Int) {
  require 0 <= first <= last <= tags.size

  spec before = without_blocks(tags[..first], elements)
  spec all = without_blocks(tags[..last], elements)
  claim if open_after(before) is some(open) {
    open_after(open + without_blocks(tags[first..last], elements)) == open_after(all)
  }

  reopening_keeps_nesting(all, before.size, all.size)
}
