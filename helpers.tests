// What the tests of more than one module use.

import ./plan { Plan }
import ./ring { Ring }
import ./stack { Stack }

pub type PlanKind = ordinary | tight

pub fn PlanKind.plan(self, count: Int, lowest: Int, highest: Int) -> Plan {
  match self {
    :ordinary => Plan.new(count, lowest, highest)
    :tight => Plan.tight(count, lowest, highest)
  }
}

pub fn items_in(stack: Stack, ring: Ring) -> List<u64> {
  var rest = stack, items = List<u64>()
  while not rest.is_empty(ring) { items.push(rest.pop(ring)) }
  items
}
