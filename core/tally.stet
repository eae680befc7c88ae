// The rule that every combinator follows: it wants some number of its inputs to succeed.

pub type Verdict = undecided | satisfied | impossible

// `missing` is how many more successes are wanted, and `pending` how many inputs haven't settled.
pub type Tally { pub readonly missing: u32, pub readonly pending: u32 }

pub fn Tally.new(wanted: u32, inputs: u32) -> Tally {
  claim result.missing == wanted and result.pending == inputs

  Tally { missing: wanted, pending: inputs }
}

pub fn Tally.verdict(self) -> Verdict {
  if @missing == 0 { :satisfied } else if @pending < @missing { :impossible } else { :undecided }
}

// Counts an input that has settled.
pub fn Tally.record(edit self, has_succeeded: Bool) {
  require @verdict() == :undecided
  claim @pending == old @pending - 1 and @missing == old @missing - Int(has_succeeded)

  @pending -= 1
  if has_succeeded { @missing -= 1 }
}
