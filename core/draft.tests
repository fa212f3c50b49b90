import random

// Most bytes are zeros, so that stored ones often lie against a gap in the other file.
fn sparse_bytes(edit rng: random.Rng, count: Size) -> List<u8> {
  List.filled_by(count, _ => u8(Int(rng.below(20) == 0)))
}

fn contents_of(layout: Layout, bytes: [u8]) -> Contents {
  var whole = Contents.new()
  whole.resize(layout, bytes.size)
  for at, byte in bytes {
    if byte != 0 { whole.write(layout, at, [byte]) }
  }

  whole
}

test "a draft first differs from a file where its bytes do" (seed: u32) {
  var rng = random.new(seed), retired = Retired.new(), draft = Draft.new(1)
  layout = Layout.new(1 + rng.below(5))
  reach = [30, 200][rng.below(2)]
  var bytes = sparse_bytes(edit rng, rng.below(reach)), tree = Tree.new(layout, 1000)
  tree.next_version(0, 1)
  _ = tree.set_file(1, contents_of(layout, bytes), edit retired)

  // The draft is compared with each thing that it has been, of which the first is the tree's file.
  var earlier = List<(Contents, List<u8>)>()
  for _ in 0..12 {
    earlier.push((contents_of(layout, bytes), bytes))
    for age, (other, other_bytes) in earlier {
      expected = if bytes == other_bytes {
        none
      } else {
        some(bytes.common_prefix(other_bytes).size)
      }

      expect draft.first_difference(tree, other, false) == expected
      if age == 0 { expect draft.first_difference(tree, other, true) == expected }
    }

    offset = rng.below(reach)
    if rng.below(4) == 0 {
      draft.resize(layout, offset)
      bytes.truncate(offset)
      bytes.grow_to(offset, 0)
    } else {
      written = sparse_bytes(edit rng, 1 + rng.below(12))
      draft.write(layout, offset, written)
      bytes.grow_to(offset + written.size, 0)
      bytes[offset..offset + written.size].copy_from(written)
    }
  }
}
