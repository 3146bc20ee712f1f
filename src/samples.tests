// Tables for the tests of other modules.

import ./action_table { ActionTable, Reader }

pub const small_head = """
  input temperature 17..20 step 0.5
  input equipment idle heating
  actions off low high
  fallback off
  temperature,equipment,actions

  """

pub fn read_table(text: Str) -> ActionTable {
  var reader = Reader()
  for line in text.lines() { reader.add_line(line) }
  reader.finish()
}
