import random
import ./spans { Span }

// The model has every byte, and the age of each block.
type Flat { bytes: List<u8> = [], ages: Map<Int, Version> = Map() }

fn Flat.write(edit self, block_size: Int, offset: Int, bytes: [u8], version: Version) {
  for at, byte in bytes {
    @bytes.grow_to(offset + at + 1, 0)
    @bytes[offset + at] = byte
    @ages[(offset + at) / block_size] = version
  }
}

fn Contents.agrees_with(self, layout: Layout, flat: Flat) -> Bool {
  var bytes = List.filled(@size, u8(0)), ages = List<Version>(), retired = Retired.new()
  @each_part(layout, 0, @size + 99, (at, part) => bytes[at..at + part.size].copy_from(part))
  @retire(edit retired)
  for group in retired.groups { ages.grow_by(group.blocks, group.since) }
  bytes == flat.bytes
    and ages.sorted() == flat.ages.values().sorted()
    and @block_count == flat.ages.size
    and @missing_blocks(layout, 0, @size) == @size.ceil_div(layout.block_size) - flat.ages.size
}

test "a file and each of its copies agree with a list of bytes" (seed: u32) {
  var rng = random.new(seed), contents = Contents.new(), flat = Flat {}
  var copies = List<(Contents, Flat)>()
  block_size = 1 + rng.below(5)
  layout = Layout.new(block_size)
  reach = [30, 400][rng.below(2)]
  contents.date(1)
  for version in 2..40 {
    offset = rng.below(reach)
    bytes = List.filled_by(1 + rng.below(25), _ => u8(1 + rng.below(255)))
    if rng.below(5) == 0 {
      contents.resize(layout, offset)
      flat.bytes.truncate(offset)
      flat.bytes.grow_to(offset, 0)
      flat.ages.retain((index, _) => index * block_size < offset)
    } else if version < 20 {
      contents.write(layout, offset, bytes)
      flat.write(block_size, offset, bytes, 1)
    } else {
      var shadows = Contents.new(), written = Spans.new(), retired = Retired.new()
      shadows.write(layout, offset, bytes)
      written.add(Span { start: offset, end: offset + bytes.size })
      contents.resize(layout, max(contents.size, shadows.size))
      blocks = contents.block_count + shadows.block_count
      contents.patch(layout, shadows, written, version, edit retired)
      flat.write(block_size, offset, bytes, version)
      expect contents.block_count + retired.groups.sum(group => group.blocks) == blocks
    }

    copies.push((contents, flat))
  }

  for (kept, expected) in copies { expect kept.agrees_with(layout, expected) }
}

// Most bytes are zeros, so that stored ones often lie against a gap in the other file.
test "the first difference is the one between two lists of bytes" (seed: u32) {
  var rng = random.new(seed), contents = Contents.new(), flat = Flat {}
  var copies = List<(Contents, List<u8>)>()
  block_size = 1 + rng.below(5)
  layout = Layout.new(block_size)
  reach = [30, 400][rng.below(2)]
  for _ in 0..20 {
    offset = rng.below(reach)
    if rng.below(5) == 0 {
      contents.resize(layout, offset)
      flat.bytes.truncate(offset)
      flat.bytes.grow_to(offset, 0)
    } else {
      bytes = List.filled_by(1 + rng.below(25), _ => u8(Int(rng.below(20) == 0)))
      contents.write(layout, offset, bytes)
      flat.write(block_size, offset, bytes, 1)
    }

    copies.push((contents, flat.bytes))
  }

  for (ours, our_bytes) in copies {
    for (theirs, their_bytes) in copies {
      expect ours.first_difference(theirs, layout)
        == if our_bytes == their_bytes {
          none
        } else {
          some(our_bytes.common_prefix(their_bytes).size)
        }
    }
  }
}

// Such a page would hold memory that no block is counted for.
test "a block that was written in and cut back leaves no page without blocks" {
  layout = Layout.new(4)
  var contents = Contents.new(), shadows = Contents.new(), written = Spans.new()
  var retired = Retired.new()
  shadows.write(layout, 3, "x")
  shadows.resize(layout, 2)
  if each(true, false) {
    shadows.write(layout, 8, "y")
    written.add(Span { start: 8, end: 9 })
  }

  contents.resize(layout, shadows.size)
  contents.patch(layout, shadows, written, 1, edit retired)
  contents.resize(layout, 6)
  expect contents.block_count == 0 and contents.pages.next_key(0) is none
}
