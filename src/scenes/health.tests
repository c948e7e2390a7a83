// The health check.
import keys
import server/scenarios { PeerResponse, anonymous, becomes_true, set_peer, wait }
import ./helpers { add, fake_keys, is_signed_in, publish, sign_in, with_server }

with scenarios
with Keys, keys.KeyChecks = fake_keys()

fn health() -> Int { anonymous().get("/healthz").status() }

test "the health check fails while the database is cut off, and passes once it's back" {
  with_server(() => {
    expect health() == 200
    set_peer("sql", :down)
    expect becomes_true(3s, () => health() == 503)
    set_peer("sql", :ok)
    expect becomes_true(3s, () => health() == 200)
    expect is_signed_in(sign_in("sue"))
  })
}

// Waits a second, and then asks for the health, which has to come within a few more.
fn health_soon() -> Int {
  wait(1s)
  asked_at = Clock.monotonic()
  status = health()
  expect Clock.monotonic() - asked_at < 3s
  status
}

test "however the database is lost, the health check soon says whether the sorter gets its file" {
  set_time_limit(5m)
  with_server(() => {
    sue = sign_in("sue")
    _ = publish(sue, [add("", "A")])
    loss = each(PeerResponse.down, PeerResponse.stall, PeerResponse.drop)
    for _ in 0..2 {
      set_peer("sql", loss)
      for _ in 0..3 { expect health_soon() == 503 }
      expect sue.get("/versions/latest/plan.csv").status() >= 500
      expect health_soon() == 503

      set_peer("sql", :ok)
      for _ in 0..3 { expect health_soon() == 200 }
      expect sue.get("/versions/latest/plan.csv").status() == 200
    }
  })
}
