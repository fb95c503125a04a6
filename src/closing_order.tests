test "a refused closing spells a month as its path does" (month: YearMonth) {
  expect "{spell(month)}" == "{month}"
}
