// The answer to every blockage, with one plan for all those that have the same answer.
import ./blockage { Blockage }
import ./network { Network }
import ./plan { Plan }
import ./rules

// `plan` is a position in the playbook's plans.
pub data Entry { blockage: Blockage, plan: Int }

pub type Playbook {
  pub readonly subway: Network,
  pub readonly plans: List<Plan>,
  pub readonly entries: List<Entry>,
}
  claim every entry in @entries {
    0 <= entry.plan < @plans.size
      and rules.is_sound_plan(@subway, entry.blockage, @plans[entry.plan])
  }
  claim every a in 0..@plans.size {
    every b in 0..a { @plans[a] != @plans[b] }
  }

pub fn Playbook.new(subway: Network) -> Playbook {
  claim result.subway == subway
  claim every blocked: Blockage {
    if rules.is_possible(subway, blocked) {
      any entry in result.entries { entry.blockage == blocked }
    }
  }

  blockages = blockage.all(subway)
  var plans = List<Plan>(), positions = Map<Plan, Int>(), entries = List<Entry>()
  for at, blocked in blockages {
    invariant entries.size == at
      and every done in 0..at { entries[done].blockage == blockages[done] }
    invariant every known, position in positions {
      0 <= position < plans.size and plans[position] == known
    }

    invariant every position, known in plans { positions.get(known) == position }

    answer = plan.respond(subway, blocked)
    position = positions.get(answer) else plans.size
    if position == plans.size {
      positions[answer] = position
      plans.push(answer)
    }

    entries.push(Entry { blockage: blocked, plan: position })
  }

  Playbook { subway, plans, entries }
}

// For each plan, the blockages that it answers.
pub fn Playbook.blockages_by_plan(self) -> List<List<Blockage>> {
  claim result.size == @plans.size
  claim every entry in @entries { result[entry.plan].has(entry.blockage) }
  claim every number, answers in result {
    every blocked in answers { rules.is_sound_plan(@subway, blocked, @plans[number]) }
  }

  var by_plan = List.filled(@plans.size, List<Blockage>())
  for entry in @entries { by_plan[entry.plan].push(entry.blockage) }
  by_plan
}
