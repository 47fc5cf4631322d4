import test_tabs { css, open_tab }

with test_tabs

test "the assumptions give the figures' year, and say which windows get less" {
  said = open_tab("/").texts(css("#assumptions li"))
  expect said.has(
    "The year 2028. The figures are for that year. Other years differ a little, most where the sun skims a roof."
  )
  expect said.has(
    "A window that’s flush with the wall. Sun that grazes the wall counts. A recessed window, or a balcony with side screens, gets less."
  )
  expect said.has(
    "Only the window’s own wall and overhang. A wing of the same building has to be entered as a neighbor."
  )
}
