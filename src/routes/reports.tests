import server/scenarios { anonymous, power_loss, start }
import ../scenes { client, crash, laptop, send, with_server }

with scenarios

test "a report is recognized when it comes again, even after a power failure" {
  with_server(() => {
    expect send(crash("1", "draw")).status() == 201
    power_loss()
    start([])
    expect send(crash("1", "draw")).status() == 200
    expect send(crash("2", "draw")).status() == 201
  })
}

test "each laptop has its own ids" {
  with_server(() => {
    expect send(crash("1", "draw")).status() == 201
    expect client("lap2").post("/reports", json.encode(crash("1", "draw"))).status() == 201
  })
}

test "an id can't be used for another crash" {
  with_server(() => {
    first = crash("1", "draw")
    expect send(first).status() == 201
    others = [
      crash("1", "paint"),
      crash("1", "draw", model: "pro"),
      crash("1", "draw", build: "2"),
      Report { ..first, dump_bytes: 11 },
    ]

    for other in others { expect send(other).text_at("error") == "id_reused" }
  })
}

test "a malformed report is refused, and doesn't use up its id" {
  with_server(() => {
    good = json.encode(crash("1", "draw"))
    for bad in ["\{}", good.replace("air", ""), good.replace("10", "0"), good.replace("10", "-1")] {
      expect laptop().post("/reports", bad).status() == 400
    }

    expect laptop().post("/reports", good).status() == 201
  })
}

test "a report needs a known token" {
  with_server(() => {
    for stranger in [anonymous(), client("eve")] {
      expect stranger.post("/reports", json.encode(crash("1", "draw"))).status() == 401
    }
  })
}
