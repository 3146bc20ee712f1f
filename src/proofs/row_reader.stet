// Why the merged rows say just what the written ones do.

part of row_reader

proof fn merging_keeps_what_is_written(reader: RowReader, merged: [Row], sets: [ActionSet]) {
  require every state: State { rows.lists(merged, state) == rows.lists(reader.rows, state) }
  require every row in merged {
    row.acceptable < sets.size and every action: Action {
      row.accepts(sets, action)
        == rows.all_accept(reader.rows, reader.known.sets, row.state, action)
    }
  }

  claim every row in merged { reader.layout.is_packed(row.state) }
  claim every written in reader.written {
    any row in merged { stands_for(reader.schema, reader.layout, sets, row, written) }
  }

  claim every row in merged {
    has_all_shared(reader.schema, reader.layout, sets, row, reader.written)
  }

  prove every row in merged {
    rows.lists(merged, row.state) and rows.lists(reader.rows, row.state)
  }

  prove every row in reader.rows {
    rows.lists(reader.rows, row.state) and rows.lists(merged, row.state)
  }

  prove every i, unmerged in reader.rows {
    every row in merged {
      if row.state == unmerged.state {
        stands_for(reader.schema, reader.layout, sets, row, reader.written[i])
      }
    }
  }

  prove every row in merged {
    has_all_shared(reader.schema, reader.layout, sets, row, reader.written)
  } by {
    merged_row_has_all_shared(reader, sets, row)
  }
}

// Merging loses no action that all of a state's written rows name.
proof fn merged_row_has_all_shared(reader: RowReader, sets: [ActionSet], row: Row) {
  require rows.lists(reader.rows, row.state), row.acceptable < sets.size
  require every action: Action {
    row.accepts(sets, action) == rows.all_accept(reader.rows, reader.known.sets, row.state, action)
  }

  claim has_all_shared(reader.schema, reader.layout, sets, row, reader.written)

  // No two actions have one name, so a name that's in every written row is one action of them all.
  prove every name: List<u8> {
    has_named(reader.schema, sets[row.acceptable], name) or any unmerged in reader.rows {
      unmerged.state == row.state
        and not has_named(reader.schema, reader.known.sets[unmerged.acceptable], name)
    }
  } by {
    if reader.schema.actions.find_where(other => other.bytes == name) is some(action) {
      prove every unmerged in reader.rows {
        has_named(reader.schema, reader.known.sets[unmerged.acceptable], name)
          == unmerged.accepts(reader.known.sets, action)
      }
    }
  }
}
