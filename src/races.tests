// Pairs of requests that touch the same rows at the same time.
import tasks
import server/scenarios { set_peer, wait }
import ./scene {
  Site, add_admin, add_container, add_volume, attach, attached, grant, listed, revoke, set_up_site,
  with_server,
}

with scenarios

// `simulate` tries only a dozen orders of a whole server, so a race is also played in 40 rounds on
// a slow database. From one round to the next, the first request starts half a round trip later. It
// goes from ten round trips ahead of the second request to about as many behind.
const round_trip = 100ms

data Round { number: Int }

fn Round.race<A: Owned, B: Owned>(
  self,
  first: concurrent fn() -> A,
  second: concurrent fn() -> B,
) -> (A, B) {
  set_peer("sql", :slow(round_trip))
  results = simulate(
    only: [],
    () => tasks.all(
      () => {
        wait(round_trip * @number / 2)
        first()
      },
      () => {
        wait(round_trip * 10)
        second()
      },
    ),
  )

  set_peer("sql", :ok)
  results
}

// `play` returns whether the first request won. Unless each wins a round, they may never have met.
// A run plays every eighth round, since `simulate` tries more orders of shorter runs.
fn play_rounds(play: fn(Round) -> Bool) {
  first = each(0..8)
  wins = List.filled_by(5, i => play(Round { number: first + 8 * i }))
  expect wins.has(true) and wins.has(false)
}

test "of overlapping containers that are attached at once, only one gets the volume" {
  set_time_limit(10m)
  with_server(() => {
    Site { operator, host, acme, globex, .. } = set_up_site()
    (first, second) = (add_container(host, acme, 100), add_container(host, globex, 105))
    play_rounds(round => {
      volume = add_volume(host, "{round.number}")
      statuses = round.race(
        () => attach(operator, volume, [first]).status(),
        () => attach(operator, volume, [second]).status(),
      )

      outcome = (statuses, attached(host, volume))
      expect outcome == ((200, 409), [first]) or outcome == ((409, 200), [second])
      statuses.0 == 200
    })
  })
}

test "an attach that races with a revocation doesn't outlast the grant" {
  set_time_limit(10m)
  with_server(() => {
    Site { operator, host, acme, globex, volume } = set_up_site()
    ann = add_admin(operator, acme, "ann")
    pair = [add_container(host, acme, 100), add_container(host, globex, 105)]
    play_rounds(round => {
      id = grant(ann, volume, globex).int_at("id")
      statuses = round.race(
        () => attach(operator, volume, pair).status(),
        () => revoke(ann, volume, id).status(),
      )

      expect statuses is (200 | 409, 204) and attached(host, volume).is_empty()
      statuses.0 == 200
    })
  })
}

test "an attach and a container's removal can't both succeed" {
  set_time_limit(10m)
  with_server(() => {
    Site { operator, host, acme, .. } = set_up_site()
    kept = add_container(host, acme, 100)
    play_rounds(round => {
      volume = add_volume(host, "{round.number}")
      id = add_container(host, acme, 200 + round.number)
      statuses = round.race(
        () => attach(operator, volume, [kept, id]).status(),
        () => host.delete("/containers/{id}").status(),
      )

      expect statuses is (200, 409) | (400 | 409, 204)
      is_attached = statuses.0 == 200
      expect attached(host, volume) == if is_attached { [kept, id] } else { [] }
      expect listed(host, "/containers").has(id) == is_attached
      is_attached
    })
  })
}
