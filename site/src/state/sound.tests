import test_tabs { wait }
import ../helpers { coach, open_still, slice }

with test_tabs, Speaker = Listener {}

data Listener {}

Listener is Speaker {
  fn play(self, _pitch: F64, _seconds: F64) {}
}

fn notes_so_far() -> Int { Speaker.play.calls.size }

test "no note starts while the sound is muted, and one does once it isn't" {
  tab = open_still()
  tab.click("Mute")
  slice(tab, 120.0, 0.56)
  wait(1s)
  expect coach(tab)[0] == "You've carved Pip!" and notes_so_far() == 0
  tab.click("Unmute")
  slice(tab, 0.0, 0.6)
  expect notes_so_far() == 3
}

test "Mute stops the rest of a chime, at whichever note it comes" {
  set_time_limit(2m)
  (tab, rung) = (open_still(), each(0..=5))

  // The chisel's three notes start at once. The win's five start at 150 ms, and 110 ms apart.
  slice(tab, 120.0, 0.56)
  wait(95ms + 110ms * rung)
  tab.click("Mute")
  wait(1s)
  expect notes_so_far() == 3 + rung
}

test "muting lasts through a reload" {
  tab = open_still()
  tab.click("Mute")
  tab.reload()
  tab.click("Unmute")
  expect tab.is_visible("Mute")
}
