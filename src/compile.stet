// Turns a table into an image. The search and the packer only propose one. It's then read back from
// its bytes and tried on every row and ban, so no mistake of theirs can give an unsafe image.

import parallel
import ./action_table { ActionTable }
import ./image
import ./policy { Policy, answer }
import ./routes
import ./rows { Row }
import ./safety
import ./schema { Level }
import ./search { Effort }

pub fn compile(source: ActionTable, effort: Effort) -> List<u8> {
  claim if succeeds { implements(image.decode(result), source) }
  claim if succeeds {
    safety.keeps_rows(image.decode(result), source.schema, source.lines)
  }

  claim if succeeds {
    safety.keeps_bans(image.decode(result), source.schema, source.lines)
  }

  packed = image.encode(search.find_policy(source, effort))
  read_back = image.decode(packed) catch _ { panic("a new image can be read") }
  if not passes_check(read_back, source) { panic("a new image agrees with its table") }
  packed
}

// Whether the policy has the table's very schema, gives each stored row an acceptable action, and
// gives no state a banned one. That's more than `check` asks in `audit.is_safe`, where an image may
// have other actions, or spell its numbers another way.
spec fn implements(policy: Policy, source: ActionTable) -> Bool {
  policy.schema == source.schema
    and (every row in source.rows {
      any action in source.sets[row.acceptable] {
        action == answer(policy.nodes, policy.root, source.layout.levels(row.state))
      }
    })
    and every ban in source.bans {
      every levels: List<Level> { not routes.gets(policy, ban.action, ban.region, levels) }
    }
}

fn passes_check(policy: Policy, source: ActionTable) -> Bool {
  claim result == implements(policy, source)

  policy.schema == source.schema
    and parallel.find_where(source.rows, row => not gets_acceptable_action(source, row, policy))
      is none
    and source.bans.all(ban => routes.find_state(policy, ban.action, ban.region) is none)
}

fn gets_acceptable_action(source: ActionTable, row: Row, policy: Policy) -> Bool {
  require row.acceptable < source.sets.size, policy.schema.inputs.size == source.layout.fields.size
  claim never panics
  claim terminates

  source.sets[row.acceptable].has(policy.action(source.layout.levels(row.state)))
}
