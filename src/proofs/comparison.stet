// Lemmas about comparisons.
part of pitch

proof fn rows_are_in_order(
  rows: [Row],
  recordings: [Contour],
  tags: [Tag],
  usuals: Map<Text, Cents?>,
) {
  require are_in_order(tags)
  require are_rows_of(rows, recordings, tags.filter(tag => tag.group is not none), usuals)
  claim groups.are_in_order(rows)

  grouped = tags.filter(tag => tag.group is not none)
  prove are_in_order(grouped)
}

proof fn rows_count_each_once(
  found: Comparison,
  recordings: [Contour],
  tags: [Tag],
  ordered: [Tag],
) {
  require is_permutation(ordered, tags), is_comparison_of(found, recordings, ordered)
  claim counts_each_once(found.groups, recordings, tags)

  grouped = ordered.filter(tag => tag.group is not none)
  prove have_same_labels(found.rows, recordings, grouped)
  prove every tag in tags { tag.group is none or grouped.has(tag) }
  prove every tag in tags {
    tag.group is none or any group in found.groups { tag.group == group.name }
  }

  prove every tag in tags {
    tag.group is none or found.groups.count(group => tag.group == group.name) == 1
  } by {
    name_is_listed_once(found.groups, tag.group)
  }

  prove every group in found.groups {
    every label: Shape? {
      group.counts.of(label)
        == tags.count(tag => tag.group == group.name and label_of(recordings, tag) == label)
    }
  } by {
    groups.counts_its_rows(found.groups, found.rows, group, label)
    rows_count_as_tags(found.rows, recordings, grouped, group.name, label)
  }
}

spec fn have_same_labels(rows: [Row], recordings: [Contour], tags: [Tag]) -> Bool {
  rows.size == tags.size and every n, tag in tags {
    tag.group == rows[n].group and label_of(recordings, tag) == rows[n].shape
  }
}

proof fn rows_count_as_tags(
  rows: [Row],
  recordings: [Contour],
  tags: [Tag],
  name: Text,
  label: Shape?,
) {
  require have_same_labels(rows, recordings, tags)
  claim rows.count(row => row.group == name and row.shape == label)
    == tags.count(tag => tag.group == name and label_of(recordings, tag) == label)

  last = rows.size - 1
  if last >= 0 {
    rows_count_as_tags(rows[..last], recordings, tags[..last], name, label)
  }
}

proof fn name_is_listed_once(found: [Group], name: Text?) {
  require every j in 0..found.size {
    every i in 0..j { found[i].name < found[j].name }
  }

  claim found.count(group => name == group.name) == Int(any group in found { name == group.name })

  if found.size > 0 { name_is_listed_once(found[..found.size - 1], name) }
}

pub proof fn order_of_tags_is_ignored(recordings: [Contour], tags: [Tag], shuffled: [Tag]) {
  require is_permutation(tags, shuffled)
  claim if compare(recordings, tags) returns one and compare(recordings, shuffled) returns other {
    identical(one, other)
  }

  if every tag in tags { tag.group != "" } { tags_have_one_order(tags, shuffled) }
}

proof fn tags_have_one_order(tags: [Tag], shuffled: [Tag]) {
  require is_permutation(tags, shuffled), tags.size <= Size.max_items()
  require every tag in tags { tag.group != "" }
  claim in_order(tags) == in_order(shuffled)
}
