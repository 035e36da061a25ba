// The terms and lemmas behind the claims in replay.stet.
part of replay

spec fn are_runs_of(runs: [Span], steps: [Step], who: ParticipantId, action: Action) -> Bool {
  every run in runs {
    any step in steps {
      step.who == who and step.action == action and step.bytes == run
    }
  }
}

spec fn can_have(block: Layout, step: Step, byte: Byte, effect: Effect) -> Bool {
  match effect {
    :untouched => true
    :got_old | :got_new => examples.does(step, step.who, :read, byte.address)
    :updated | :restored => examples.does(step, block.slots[byte.slot].writer, :write, byte.address)
      or examples.does(step, step.who, :write_back, byte.address)
  }
}
