// Lemmas about groups.
part of groups

spec fn go_by(rows: [Row], name: fn(Row) -> Str) -> Bool {
  every j in 0..rows.size {
    every i in 0..j { name(rows[i]) <= name(rows[j]) }
  }
}

// If rows are in order of a name, each name has one run, which has all of its rows.
proof fn runs_gather_names(rows: [Row], name: fn(Row) -> Str) {
  decreases rows.size

  spec runs = rows.chunks_by(name)
  claim every row in rows {
    any run in runs { name(run[0]) == name(row) }
  }

  claim every run in runs { rows.has(run[0]) }
  claim if go_by(rows, name) {
    every j in 0..runs.size {
      every i in 0..j { name(runs[i][0]) < name(runs[j][0]) }
    }
  }

  claim if go_by(rows, name) {
    every run in runs { run == rows.filter(row => name(row) == name(run[0])) }
  }

  if rows.size > 0 {
    (first, rest) = (rows[..runs[0].size], rows[runs[0].size..])
    runs_gather_names(rest, name)
    prove rows == first + rest
    prove runs == [first] + rest.chunks_by(name)
    prove every row in first { name(row) == name(rows[0]) }
    if go_by(rows, name) {
      prove go_by(rest, name)
      prove every row in rest { name(rows[0]) < name(row) }
      prove first == rows.filter(row => name(row) == name(rows[0]))
      prove every run in rest.chunks_by(name) {
        run == rows.filter(row => name(row) == name(run[0]))
      }
    }
  }
}

proof fn runs_are_groups(rows: [Row]) {
  require are_in_order(rows)

  spec runs = rows.chunks_by(group_name)
  claim every row in rows {
    any run in runs { run[0].group == row.group }
  }

  claim every j in 0..runs.size {
    every i in 0..j { runs[i][0].group < runs[j][0].group }
  }

  claim every run in runs { run == rows.filter(row => row.group == run[0].group) }
  claim every run in runs { are_one_group(run) }

  prove go_by(rows, group_name)
  runs_gather_names(rows, group_name)
  prove every run in runs { are_one_group(run) } by { group_is_in_order(rows, run[0].group) }
}

proof fn group_is_in_order(rows: [Row], name: Text) {
  require are_in_order(rows)
  claim are_one_group(rows.filter(row => row.group == name))

  if rows.size > 0 { group_is_in_order(rows[..rows.size - 1], name) }
}

pub proof fn counts_its_rows(found: [Group], rows: [Row], group: Group, label: Shape?) {
  require are_groups_of(found, rows), found.has(group)
  claim group.counts.of(label) == rows.count(row => row.group == group.name and row.shape == label)
}
