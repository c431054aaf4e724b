// The rules that compare several of the host's calls. This code is only here for its proofs.
part of machine

// However a run is sliced, the same total of steps ends the same way, counts as many steps, and
// leaves the machine in the same state. The host stops at the first halt or fault.
pub fn slicing_changes_nothing(machine: Machine, slices: [Size], total: Size) -> ProofOnly<Bool> {
  require slices.sum() == total
  claim result

  var whole = copy machine
  expected = whole.run(total)

  var sliced = copy machine, outcome = Outcome.out_of_steps, used: Size = 0
  for index, limit in slices {
    invariant outcome == :out_of_steps and used == slices[..index].sum()
    invariant identical(sliced, Machine {
      ..machine,
      cpu: sliced.cpu,
      ram: sliced.ram,
      last_steps: sliced.last_steps,
    })

    invariant identical(
      machine.cpu.after(machine.ram, total),
      sliced.cpu.after(sliced.ram, total - used),
    )

    prove used + limit <= total by {
      prove slices == slices[..index] + [limit] + slices[index + 1..]
    }

    proof processor.steps_add_up(sliced.cpu, sliced.ram, limit, total - used - limit)
    outcome = sliced.run(limit)
    used += sliced.steps()
    if outcome != :out_of_steps { break }
  }

  proof_only(outcome == expected and identical(whole, Machine { ..sliced, last_steps: used }))
}
