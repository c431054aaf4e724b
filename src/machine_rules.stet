// The rules that compare several of the host's calls. This code is only here for its proofs.
part of machine

// However a run is sliced, the same total of steps ends the same way, counts as many steps, and
// leaves the machine in the same state. The host stops at the first halt or fault.
pub fn slicing_changes_nothing(machine: Machine, slices: [Size], total: Size) -> ProofOnly<Bool> {
  require slices.sum() == total
  claim result

  var whole = copy machine
  expected = whole.run(total)

  var sliced = copy machine, outcome = Outcome.out_of_steps, used: Size = 0
  for limit in slices {
    outcome = sliced.run(limit)
    used += sliced.steps()
    if outcome != :out_of_steps { break }
  }

  proof_only(outcome == expected and identical(whole, Machine { ..sliced, last_steps: used }))
}
