import test_tabs { wait }
import ./helpers { open_page }

with test_tabs

test "the sound stays off after a reload, and can be turned on again" {
  set_time_limit(2m)
  tab = open_page()
  expect tab.attribute("Sound", "aria-pressed") == "true"
  tab.click("Sound")
  tab.reload()
  expect tab.attribute("Sound", "aria-pressed") == "false"
  tab.click("Sound")
  tab.click("Tap")
  wait(200ms)
  expect tab.attribute("Sound", "aria-pressed") == "true"
}
