// Shows that a comparison whose blocks were changed is the one that had that many from the start.
// Nothing calls these.
//
// A change that has any effect comes before the first measured reading. So it can be moved back
// past each reading of calibration until it's at the start, where it's the same as the option. Then
// so can the next change.

import ./fairbench { Batch, BlockCount, Comparison, Options, Resolution }

pub fn change_at_start_is_the_option(
  names: [Text],
  tick: Resolution,
  options: Options,
  blocks: BlockCount,
) -> ProofOnly<Bool> {
  claim if succeeds { result }

  var changed = Comparison.new(names, tick, options)
  changed.set_blocks(blocks)
  direct = Comparison.new(names, tick, Options { ..options, blocks })
  proof_only(identical(changed, direct))
}

pub fn change_can_precede_a_reading(
  before: Comparison,
  batch: Batch,
  elapsed_ns: Int,
  blocks: BlockCount,
) -> ProofOnly<Bool> {
  require batch.place is none

  claim if succeeds { result }

  var late = copy before, early = copy before
  late.record(batch, elapsed_ns)
  late.set_blocks(blocks)
  early.set_blocks(blocks) catch _ { return proof_only(false) }
  early.record(batch, elapsed_ns) catch _ { return proof_only(false) }
  proof_only(identical(late, early))
}
