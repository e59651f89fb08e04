import test_tabs { open_tab, wait }

with test_tabs

test "the spin can be paused and started again" {
  tab = open_tab("/")
  tab.click("Pause")
  wait(1s)
  tab.click("Spin")
  expect tab.is_visible("Pause")
}
