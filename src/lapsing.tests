// What callers are told once an invitation has lapsed, but before the job has withdrawn it.
import server/scenarios { kill, move_clock, start }
import ./scenes { crash, reason_for, send, set_limit, with_limit }

with scenarios

fn stay_down_overnight() {
  kill()
  move_clock(12h)
  start([])
}

// 300 groups have an invitation each, which fills the store.
fn with_lapsed_invitations(scene: fn()) {
  with_limit(3_000, () => {
    for i in 0..300 { _ = send(crash("{i}", "f{i}")) }
    stay_down_overnight()
    scene()
  })
}

test "a lapsed invitation doesn't count as a group's sample" {
  with_lapsed_invitations(() => { expect reason_for(crash("again", "f299")) == "first_dump" })
}

test "a lapsed invitation doesn't stand in the way of a lower limit" {
  with_lapsed_invitations(() => { expect set_limit(0).status() == 200 })
}
