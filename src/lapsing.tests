// What callers are told once an invitation has lapsed, but before the job has released it, and
// that it's the same if a caller has withdrawn it.
import tasks
import server/scenarios { kill, move_clock, start }
import ./report { Report }
import ./scenes {
  admin, crash, engineer, laptop, paths_in, reason_for, send, set_limit, used_bytes, with_limit,
  withdraw,
}

with scenarios

fn stay_down_overnight() {
  kill()
  move_clock(12h)
  start([])
}

// 300 groups have an invitation each, which fills the store.
fn with_lapsed_invitations(scene: fn()) {
  with_limit(3_000, () => {
    for i in 0..300 { _ = send(crash("{i}", "f{i}")) }
    stay_down_overnight()
    scene()
  })
}

test "a lapsed invitation doesn't count as a group's sample" {
  with_lapsed_invitations(() => { expect reason_for(crash("again", "f299")) == "first_dump" })
}

test "a lapsed invitation doesn't stand in the way of a lower limit" {
  with_lapsed_invitations(() => { expect set_limit(0).status() == 200 })
}

test "callers who all find the same lapsed invitation free its room once" {
  with_limit(10, () => {
    _ = send(crash("first", "draw"))
    move_clock(6h)
    reasons = simulate(only: [], () => tasks.map_index(3, i => reason_for(crash("{i}", "draw"))))
    expect reasons.sorted() == ["first_dump", "nothing_new", "nothing_new"]
    expect used_bytes() == 10
  })
}

type Few = Int where 0 <= it < 3
type Limit = Int where 0 <= it <= 40

data Offer { site: Few, model: Few }
type Step = report(Offer) | limit(Limit)

// Takes the steps, and returns what each was told.
fn answers(steps: [Step], round: Str) -> List<Text> {
  var told = List<Text>()
  for at, step in steps {
    told.push(match step {
      :report(offer) => reason_for(crash("{round}-{at}", "f{offer.site}", "m{offer.model}"))
      :limit(bytes) => set_limit(bytes).body
    })
  }

  told
}

// Takes the steps twice, and ends all the invitations in between.
fn expect_same_answers(steps: [Step], end_invitations: fn()) {
  with_limit(40, () => {
    group = send(Report { ..crash("too large", "f0"), dump_bytes: 41 }).text_at("group")
    expect engineer().post("/groups/{group}/requests", `{"count":2}`).status() == 201
    (first, used) = (answers(steps, "first"), used_bytes())
    expect set_limit(40).status() == 200
    end_invitations()
    expect answers(steps, "second") == first and used_bytes() == used
  })
}

// Setting the clock forward leaves the job up to 2 s behind.
test "once every invitation has lapsed, callers are told what they were before there was any" (
  steps: [Step; 6],
) {
  expect_same_answers(steps, () => move_clock(6h))
}

test "once every invitation is withdrawn, callers are told what they were before there was any" (
  steps: [Step; 6],
  is_by_laptop: Bool,
) {
  expect_same_answers(
    steps,
    () => for path in paths_in(engineer().get("/invitations")) {
      expect withdraw(if is_by_laptop { laptop() } else { admin() }, path).status() == 204
    },
  )
}
