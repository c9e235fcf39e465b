// Terms and lemmas for the proofs of `perform`.
part of performer

// The output that's in no finished clip.
spec fn Stage.output(self) -> [u8] {
  bytes_of(@pieces) + @unrecorded + @ahead.items().flat_map(arrival => arrival.bytes)
}

spec fn Stage.is_all_recorded(self) -> Bool { @unrecorded.is_empty() and @ahead.is_empty() }

proof fn gathering_keeps_the_output(before: [Clip], after: [Clip]) {
  spec hold = before.size - 2

  require hold >= 0 and after.size == before.size and identical(after[..hold], before[..hold])
  require after[hold].pieces + after[hold + 1].pieces
    == before[hold].pieces + before[hold + 1].pieces

  claim output_of(after) == output_of(before)

  prove identical(after, after[..hold] + [after[hold], after[hold + 1]])
  prove output_of(before)
    == output_of(before[..hold]) + bytes_of(before[hold].pieces + before[hold + 1].pieces)
}
