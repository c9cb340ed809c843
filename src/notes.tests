test "a saved note that makes no sense at its key is damaged" {
  habits: List<Habit> = [Habit { letter: 'x', ways: [['a', 'b']] }]
  expect SavedNote.listed_by_habit([]).in_full(['x'], habits) == Note.listed(['a', 'b'])
  expect SavedNote.form(0, 0, 1, ['s']).in_full(['x'], habits) == Note.form(0, 0, ['s'])

  damaged = each(
    SavedNote.listed_by_habit([1]),
    SavedNote.stem_by_habit(0, [1]),
    SavedNote.form(0, 0, 2, []),
    SavedNote.stacked(0, 2, [], false),
  )

  expect damaged.in_full(['x'], habits) is none
}
