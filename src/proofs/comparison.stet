// Lemmas about comparisons.
part of pitch

proof fn rows_are_in_order(
  rows: [Row],
  recordings: [Contour],
  tags: [Tag],
  usuals: Map<Text, Cents?>,
) {
  require are_in_order(tags)
  require are_rows_of(rows, recordings, tags.filter(tag => tag.group is not none), usuals)
  claim groups.are_in_order(rows)

  grouped = tags.filter(tag => tag.group is not none)
  prove are_in_order(grouped)
  prove every n, row in rows {
    grouped[n].group == row.group and grouped[n].speaker == row.speaker
  }
}
