// The proof that slicing a run changes nothing. `Machine.run` claims to stop where
// `Processor.after` says, so this shows that two of those in a row add up, and then any number.
part of machine

// However a run is sliced, the same total of steps ends the same way, counts as many steps, and
// leaves the machine in the same state. The host stops at the first halt or fault.
pub fn slicing_changes_nothing(machine: Machine, slices: [Size], total: Size) -> ProofOnly<Bool> {
  require slices.sum() == total
  claim result

  var whole = copy machine
  expected = whole.run(total)

  var sliced = copy machine, outcome = Outcome.out_of_steps, used: Size = 0
  for index, limit in slices {
    invariant outcome == :out_of_steps and used == slices[..index].sum()
    invariant identical(sliced, Machine {
      ..machine,
      cpu: sliced.cpu,
      ram: sliced.ram,
      last_steps: sliced.last_steps,
    })

    invariant identical(
      machine.cpu.after(machine.ram, total),
      sliced.cpu.after(sliced.ram, total - used),
    )

    prove used + limit <= total by {
      prove slices == slices[..index] + [limit] + slices[index + 1..]
    }

    proof steps_add_up(sliced.cpu, sliced.ram, limit, total - used - limit)
    outcome = sliced.run(limit)
    used += sliced.steps()
    if outcome != :out_of_steps { break }
  }

  proof_only(outcome == expected and identical(whole, Machine { ..sliced, last_steps: used }))
}

// A run with more steps goes on from where the shorter one ran out, or stops where it stopped.
proof fn steps_add_up(cpu: Processor, memory: Memory, first: Int, more: Int) {
  require first >= 0, more >= 0
  decreases first

  spec paused = cpu.after(memory, first)
  claim identical(
    cpu.after(memory, first + more),
    if paused.steps_left == 0 {
      paused.cpu.after(paused.memory, more)
    } else {
      processor.Progress { ..paused, steps_left: paused.steps_left + more }
    },
  )

  if cpu.next_move(memory, first) is some(moved) {
    steps_add_up(moved.cpu, moved.memory, moved.steps_left, more)
  }
}
