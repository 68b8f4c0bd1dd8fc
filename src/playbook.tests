import ./blockage { Place, Power }
import ./samples { riverton }

fn Playbook.plan_for(self, line: Int, place: Place, power: Power) -> Int? {
  @entries.first_where(entry => entry.blockage == Blockage { line, place, power })?.plan
}

test "every station and stretch has an entry, with the power on and off" {
  book = Playbook(riverton())
  expect book.entries.size == 2 * (55 + 28 + 6)
  expect book.blockages_by_plan().all(blockages => not blockages.is_empty())
  expect book.blockages_by_plan().sum(blockages => blockages.size) == book.entries.size
}

test "blockages between the same two crossovers share a plan" {
  book = Playbook(riverton())
  expect book.plan_for(0, :between(4, 5), :on) == book.plan_for(0, :at(5), :on)
  expect book.plan_for(0, :between(4, 5), :on) != book.plan_for(0, :at(4), :on)
  expect book.plan_for(0, :at(5), :on) != book.plan_for(0, :at(5), :off)
}

test "blockages on different lines share a plan when they cut the same power" {
  book = Playbook(riverton())
  expect book.plan_for(0, :at(5), :off) == book.plan_for(1, :at(3), :off)
}
