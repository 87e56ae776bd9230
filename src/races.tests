// Pairs of requests that touch the same rows at the same time.
import tasks
import server/scenarios { TestClient, set_peer, wait }
import server/test_db
import ./host_changes { HostChange, Targets }
import ./scene {
  Site, accept, add_admin, add_container, add_volume, agree, answer, attach, attached, grant,
  listed, remap, remove_operator, revoke, set_up_site, with_server,
}

with scenarios

// `simulate` tries only a dozen orders of a whole server, so a race is also played in 40 rounds on
// a slow database. From one round to the next, the first request starts half a round trip later. It
// goes from ten round trips ahead of the second request to about as many behind.
const round_trip = 100ms

data Round { number: Int }

fn Round.race<A: Owned, B: Owned>(
  self,
  first: concurrent fn() -> A,
  second: concurrent fn() -> B,
) -> (A, B) {
  simulate(only: [], () => @race_in_one_order(first, second))
}

fn Round.race_in_one_order<A: Owned, B: Owned>(
  self,
  first: concurrent fn() -> A,
  second: concurrent fn() -> B,
) -> (A, B) {
  set_peer("sql", :slow(round_trip))
  results = tasks.all(
    () => {
      wait(round_trip * @number / 2)
      first()
    },
    () => {
      wait(round_trip * 10)
      second()
    },
  )

  set_peer("sql", :ok)
  results
}

// `play` returns whether the first request won. Unless each wins a round, they may never have met.
// A run plays every eighth round, since `simulate` tries more orders of shorter runs.
fn play_rounds(play: fn(Round) -> Bool) {
  first = each(0..8)
  wins = List.filled_by(5, i => play(Round { number: first + 8 * i }))
  expect wins.has(true) and wins.has(false)
}

test "of overlapping containers that are attached at once, only one gets the volume" {
  set_time_limit(10m)
  with_server(() => {
    Site { olga, north, acme, globex, .. } = set_up_site()
    (first, second) = (add_container(north, acme, 100), add_container(north, globex, 105))
    play_rounds(round => {
      volume = add_volume(north, "{round.number}")
      statuses = round.race(
        () => attach(olga, volume, [first]).status(),
        () => attach(olga, volume, [second]).status(),
      )

      outcome = (statuses, attached(north, volume))
      expect outcome == ((200, 409), [first]) or outcome == ((409, 200), [second])
      statuses.0 == 200
    })
  })
}

test "an attach that races with a revocation doesn't outlast the grant" {
  set_time_limit(10m)
  with_server(() => {
    Site { olga, north, acme, globex, data } = set_up_site()
    (ann, gus) = (add_admin(olga, acme, "ann"), add_admin(olga, globex, "gus"))
    pair = [add_container(north, acme, 100), add_container(north, globex, 105)]
    play_rounds(round => {
      id = agree(ann, data, globex, gus)
      statuses =
        round.race(() => attach(olga, data, pair).status(), () => revoke(ann, data, id).status())

      expect statuses is (200 | 409, 204) and attached(north, data).is_empty()
      statuses.0 == 200
    })
  })
}

test "an attach beside a leftover that races with a revocation doesn't outlast the grant" {
  set_time_limit(10m)
  with_server(() => {
    Site { olga, north, acme, globex, data } = set_up_site()
    (ann, gus) = (add_admin(olga, acme, "ann"), add_admin(olga, globex, "gus"))
    scene.attach_and_detach(olga, data, add_container(north, acme, 100))
    batch = add_container(north, globex, 105)
    play_rounds(round => {
      id = agree(ann, data, globex, gus)
      answers =
        round.race(() => answer(attach(olga, data, [batch])), () => answer(revoke(ann, data, id)))

      expect answers is ("200" | "409 files_remain", "204") and attached(north, data).is_empty()
      answers.0 == "200"
    })
  })
}

test "an attach that races with an overlapping container's detach is refused" {
  set_time_limit(10m)
  with_server(() => {
    Site { olga, north, acme, globex, .. } = set_up_site()
    (web, batch) = (add_container(north, acme, 100), add_container(north, globex, 105))
    play_rounds(round => {
      volume = add_volume(north, "{round.number}")
      expect attach(olga, volume, [web]).status() == 200
      answers = round.race(
        () => answer(scene.detach(olga, volume, web)),
        () => answer(attach(olga, volume, [batch])),
      )

      expect answers is ("204", "409 files_remain" | "409 needs_grant")
      expect attached(north, volume).is_empty() and scene.leftovers(north, volume).size == 1
      answers.1 == "409 files_remain"
    })
  })
}

test "clearing a leftover as it's replaced doesn't clear the newer one" {
  set_time_limit(10m)
  with_server(() => {
    Site { olga, north, acme, .. } = set_up_site()
    web = add_container(north, acme, 100)
    play_rounds(round => {
      volume = add_volume(north, "{round.number}")
      scene.attach_and_detach(olga, volume, web)
      expect attach(olga, volume, [web]).status() == 200
      older = scene.leftovers(north, volume)[0]
      statuses = round.race(
        () => scene.clear_leftover(north, volume, older).status(),
        () => scene.detach(olga, volume, web).status(),
      )

      expect statuses is (204 | 404, 204) and scene.leftovers(north, volume) == [older + 1]
      statuses.0 == 204
    })
  })
}

test "an attach and a container's removal can't both succeed" {
  set_time_limit(10m)
  with_server(() => {
    Site { olga, north, acme, .. } = set_up_site()
    kept = add_container(north, acme, 100)
    play_rounds(round => {
      volume = add_volume(north, "{round.number}")
      id = add_container(north, acme, 200 + round.number)
      answers = round.race(
        () => answer(attach(olga, volume, [kept, id])),
        () => answer(north.delete("/containers/{id}")),
      )

      expect answers is ("200", "409 attached") | ("400 unknown_container", "204")
      is_attached = answers.0 == "200"
      expect attached(north, volume) == if is_attached { [kept, id] } else { [] }
      expect listed(north, "/containers").has(id) == is_attached
      is_attached
    })
  })
}

test "an attach and its volume's removal can't both succeed" {
  set_time_limit(10m)
  with_server(() => {
    Site { olga, north, acme, globex, .. } = set_up_site()
    (ann, gus) = (add_admin(olga, acme, "ann"), add_admin(olga, globex, "gus"))
    pair = [add_container(north, acme, 100), add_container(north, globex, 105)]
    play_rounds(round => {
      volume = add_volume(north, "{round.number}")
      id = agree(ann, volume, globex, gus)
      answers = round.race(
        () => answer(attach(olga, volume, pair)),
        () => answer(north.delete("/volumes/{volume}")),
      )

      // A removal that's refused mustn't take away the grant that the attachments rely on.
      expect answers is ("200", "409 attached") | ("404", "204")
      is_attached = answers.0 == "200"
      expect attached(olga, volume) == if is_attached { pair[..] } else { [] }
      expect listed(olga, "/grants").has(id) == is_attached
      expect listed(olga, "/volumes").has(volume) == is_attached
      is_attached
    })
  })
}

test "a removal that races with a detach doesn't take the new leftover with it" {
  set_time_limit(10m)
  with_server(() => {
    Site { olga, north, acme, .. } = set_up_site()
    web = add_container(north, acme, 100)
    play_rounds(round => {
      volume = add_volume(north, "{round.number}")
      expect attach(olga, volume, [web]).status() == 200
      answers = round.race(
        () => answer(scene.detach(olga, volume, web)),
        () => answer(north.delete("/volumes/{volume}")),
      )

      expect answers is ("204", "409 attached" | "409 files_remain")
      expect scene.clear_leftover(north, volume, scene.leftovers(north, volume)[0]).status() == 204
      expect north.delete("/volumes/{volume}").status() == 204
      answers.1 == "409 files_remain"
    })
  })
}

test "a grant that races with its volume's removal doesn't outlast the volume" {
  set_time_limit(10m)
  with_server(() => {
    Site { olga, north, acme, globex, data } = set_up_site()
    ann = add_admin(olga, acme, "ann")
    _ = add_container(north, acme, 100)
    play_rounds(round => {
      doomed = add_volume(north, "doomed")
      statuses = round.race(
        () => grant(ann, doomed, globex).status(),
        () => north.delete("/volumes/{doomed}").status(),
      )

      expect statuses is (201 | 404, 204)
      expect listed(olga, "/grants").is_empty() and listed(olga, "/volumes") == [data]
      statuses.0 == 201
    })
  })
}

test "two tenants who record their grant at once get one between them" {
  set_time_limit(10m)
  with_server(() => {
    Site { olga, north, acme, globex, .. } = set_up_site()
    (ann, gus) = (add_admin(olga, acme, "ann"), add_admin(olga, globex, "gus"))
    _ = (add_container(north, acme, 100), add_container(north, globex, 105))
    play_rounds(round => {
      volume = add_volume(north, "{round.number}")
      (anns, guss) = round.race(() => grant(ann, volume, globex), () => grant(gus, volume, acme))
      has_ann_won = anns.status() == 201
      (won, lost) = if has_ann_won { (anns, guss) } else { (guss, anns) }
      expect won.status() == 201 and answer(lost) == "409 already_granted"
      expect listed(north, "/grants?volume_id={volume}") == [won.int_at("id")]
      has_ann_won
    })
  })
}

test "an acceptance that races with a revocation doesn't pass to the next grant" {
  set_time_limit(10m)
  with_server(() => {
    Site { olga, north, acme, globex, .. } = set_up_site()
    (ann, gus) = (add_admin(olga, acme, "ann"), add_admin(olga, globex, "gus"))
    pair = [add_container(north, acme, 100), add_container(north, globex, 105)]
    play_rounds(round => {
      volume = add_volume(north, "{round.number}")
      id = grant(gus, volume, acme).int_at("id")
      statuses = round.race(
        () => accept(ann, volume, id).status(),
        () => (revoke(gus, volume, id).status(), grant(gus, volume, acme).status()),
      )

      expect statuses is (200 | 404, (204, 201))
      expect answer(attach(olga, volume, pair)) == "409 needs_grant"
      statuses.0 == 200
    })
  })
}

test "two admins who accept a grant at once are both told of the first" {
  set_time_limit(10m)
  with_server(() => {
    Site { olga, north, acme, globex, .. } = set_up_site()
    (ann, gus) = (add_admin(olga, acme, "ann"), add_admin(olga, globex, "gus"))
    gus_id = olga.get("/tenants/{globex}/admins").text_at("items.0.id")
    gil = add_admin(olga, globex, "gil")
    _ = add_container(north, acme, 100)
    play_rounds(round => {
      volume = add_volume(north, "{round.number}")
      id = grant(ann, volume, globex).int_at("id")
      (guss, gils) = round.race(() => accept(gus, volume, id), () => accept(gil, volume, id))
      stored = north.get("/grants?volume_id={volume}").json_at("items.0")
      expect guss.body == stored and gils.body == stored
      guss.text_at("accepted_by") == gus_id
    })
  })
}

test "a host's change that races with its key's revocation is saved before that, or never" {
  set_time_limit(10m)
  with_server(() => {
    Site { olga, acme, .. } = set_up_site()
    play_rounds(round => {
      host = scene.issue_key(olga, 1)
      container = add_container(host, acme, round.number)
      volume = add_volume(host, "{round.number}")
      scene.attach_and_detach(olga, volume, container)
      targets = Targets {
        new_name: "raced {round.number}",
        tenant: acme,
        removed_container: container,
        removed_volume: volume,
        volume_of_leftover: volume,
        leftover: scene.leftovers(host, volume)[0],
        remapped_container: container,
      }

      before = scene.snapshot(olga)
      change = HostChange.all[round.number % HostChange.all.size]
      (status, at_revocation) = round.race(
        () => change.request(host, targets).send().status(),
        () => {
          expect olga.delete("/hosts/1/key").status() == 204
          scene.snapshot(olga)
        },
      )

      expect scene.snapshot(olga) == at_revocation
      expect status == if at_revocation == before { 401 } else { change.done_status }
      status != 401
    })
  })
}

test "a grant that races with its admin's removal is saved before that, or never" {
  set_time_limit(10m)
  with_server(() => {
    Site { olga, north, acme, globex, .. } = set_up_site()
    _ = add_container(north, acme, 100)
    play_rounds(round => {
      admin = add_admin(olga, acme, "admin{round.number}")
      admin_id = olga.get("/tenants/{acme}/admins").text_at("items.0.id")
      volume = add_volume(north, "{round.number}")
      path = "/grants?volume_id={volume}"
      (status, at_removal) = round.race(
        () => grant(admin, volume, globex).status(),
        () => {
          expect olga.delete("/tenants/{acme}/admins/{admin_id}").status() == 204
          listed(olga, path)
        },
      )

      expect listed(olga, path) == at_removal
      expect (status, at_removal.size) is (201, 1) | (401 | 403, 0)
      status == 201
    })
  })
}

// ## Changing a container's mappings

test "an attach that races with its container's new mappings goes by the ones that it ends with" {
  set_time_limit(10m)
  with_server(() => {
    Site { olga, north, acme, globex, .. } = set_up_site()
    batch = add_container(north, globex, 100)
    play_rounds(round => {
      volume = add_volume(north, "{round.number}")
      web = add_container(north, acme, 200 + round.number)
      answers = round.race(
        () => answer(remap(north, web, [(0, 105, 10)])),
        () => answer(attach(olga, volume, [batch, web])),
      )

      expect answers is ("200", "409 needs_grant") | ("409 needs_grant", "200")
      has_moved = answers.0 == "200"
      expect attached(north, volume) == if has_moved { [] } else { [batch, web] }
      expect (scene.mappings_of(north, web) == scene.mappings_json([(0, 105, 10)])) == has_moved
      has_moved
    })
  })
}

test "an attach and another container's new mappings can't both take a host ID" {
  set_time_limit(10m)
  with_server(() => {
    Site { olga, north, acme, globex, .. } = set_up_site()
    batch = add_container(north, globex, 100)
    play_rounds(round => {
      volume = add_volume(north, "{round.number}")
      web = add_container(north, acme, 200 + round.number)
      expect attach(olga, volume, [web]).status() == 200
      answers = round.race(
        () => answer(remap(north, web, [(0, 105, 10)])),
        () => answer(attach(olga, volume, [batch])),
      )

      expect answers is ("200", "409 needs_grant") | ("409 needs_grant", "200")
      answers.0 == "200"
    })
  })
}

test "of two tenants' containers that move to one host ID at once, only one does" {
  set_time_limit(10m)
  with_server(() => {
    Site { olga, north, acme, globex, .. } = set_up_site()
    play_rounds(round => {
      volumes = ["data", "logs"].map(name => add_volume(north, "{name} {round.number}"))
      web = add_container(north, acme, 200 + round.number)
      batch = add_container(north, globex, 300 + round.number)
      for volume in volumes { expect attach(olga, volume, [web, batch]).status() == 200 }

      answers = round.race(
        () => answer(remap(north, web, [(0, 100, 10)])),
        () => answer(remap(north, batch, [(0, 105, 10)])),
      )

      expect answers is ("200", "409 needs_grant") | ("409 needs_grant", "200")
      for volume in volumes { expect scene.leftovers(north, volume).size == 1 }
      answers.0 == "200"
    })
  })
}

test "an overlap from new mappings that race with a revocation doesn't outlast the grant" {
  set_time_limit(10m)
  with_server(() => {
    Site { olga, north, acme, globex, .. } = set_up_site()
    (ann, gus) = (add_admin(olga, acme, "ann"), add_admin(olga, globex, "gus"))
    batch = add_container(north, globex, 100)
    play_rounds(round => {
      volume = add_volume(north, "{round.number}")
      web = add_container(north, acme, 200 + round.number)
      id = agree(ann, volume, globex, gus)
      expect attach(olga, volume, [batch, web]).status() == 200
      answers = round.race(
        () => answer(remap(north, web, [(0, 105, 10)])),
        () => answer(revoke(ann, volume, id)),
      )

      expect answers is ("200" | "409 needs_grant", "204")
      has_moved = answers.0 == "200"
      expect attached(north, volume) == if has_moved { [] } else { [batch, web] }
      has_moved
    })
  })
}

test "new mappings that race with a detach, and then the volume's removal, are saved" {
  set_time_limit(10m)
  with_server(() => {
    Site { olga, north, acme, .. } = set_up_site()
    play_rounds(round => {
      volume = add_volume(north, "{round.number}")
      web = add_container(north, acme, 200 + round.number)
      expect attach(olga, volume, [web]).status() == 200
      (status, left_count) = round.race(
        () => remap(north, web, [(0, 100, 10)]).status(),
        () => {
          expect scene.detach(olga, volume, web).status() == 204
          count = scene.leftovers(north, volume).size
          expect north.delete("/volumes/{volume}?files_gone=true").status() == 204
          count
        },
      )

      expect (status, left_count) is (200, 1 | 2)
      expect scene.mappings_of(north, web) == scene.mappings_json([(0, 100, 10)])
      left_count == 2
    })
  })
}

test "a container that's sent two lists at once ends with one, and remembers the other" {
  set_time_limit(10m)
  with_server(() => {
    Site { olga, north, acme, .. } = set_up_site()
    (first, second) = ([(0, 100, 10), (10, 120, 10)], [(0, 140, 10), (10, 160, 10)])
    lists = (scene.mappings_json(first), scene.mappings_json(second))
    play_rounds(round => {
      volume = add_volume(north, "{round.number}")
      web = add_container(north, acme, 200 + round.number)
      expect attach(olga, volume, [web]).status() == 200
      statuses = round.race(
        () => remap(north, web, first).status(),
        () => remap(north, web, second).status(),
      )

      replaced = north.get("/leftovers?volume_id={volume}").json_at("items.1.mappings")
      outcome = (replaced, scene.mappings_of(north, web))
      expect statuses == (200, 200) and (outcome == lists or outcome == (lists.1, lists.0))
      outcome == lists
    })
  })
}

// ## Removing an operator
// Adding one takes a restart, so these rounds are each played in one order.

test "of two operators who remove each other at once, exactly one remains" {
  set_time_limit(10m)
  with_server(() => {
    var name: Text = "olga"
    wins = List.filled_by(40, number => {
      rival_name = "rival{number}"
      (rival, operator) = (scene.add_operator(rival_name), scene.log_in(name))
      (id, rival_id) = (scene.id_of(name), scene.id_of(rival_name))
      statuses = Round { number }.race_in_one_order(
        () => remove_operator(rival, id).status(),
        () => remove_operator(operator, rival_id).status(),
      )

      expect statuses is (204, 401) | (401, 204)
      has_rival_won = statuses.0 == 204
      if has_rival_won { name = rival_name }
      (winner, loser) = if has_rival_won { (rival, operator) } else { (operator, rival) }
      expect scene.operator_names(winner) == [name] and loser.get("/operators").status() == 401
      has_rival_won
    })

    expect wins.has(true) and wins.has(false)
  })
}

table OperatorChange | done_status: Int {
  add_tenant         | 201
  add_admin          | 201
  issue_key          | 201
  attach             | 200
  remove_operator    | 204
}

test "a change that races with its operator's removal is saved before that, or never" {
  set_time_limit(10m)
  change = each(OperatorChange.all)
  with_server(() => {
    Site { olga, north, acme, data, .. } = set_up_site()
    _ = olga.post("/hosts", scene.named("south"))
    wins = List.filled_by(40, number => {
      name = "raced{number}"
      scene.start_with_operator(name)
      leaver = scene.add_operator("leaver{number}")
      (id, leaver_id) = (scene.id_of(name), scene.id_of("leaver{number}"))
      container = add_container(north, acme, number)

      before = rows_that_operators_change()
      (reply, at_removal) = Round { number }.race_in_one_order(
        () => match change {
          :add_tenant => leaver.post("/tenants", scene.named(name))
          :add_admin => leaver.post(
            "/tenants/{acme}/admins",
            scene.credentials("admin{number}", scene.password),
          )
          :issue_key => leaver.post("/hosts/2/key", scene.own_password())
          :attach => attach(leaver, data, [container])
          :remove_operator => remove_operator(leaver, id)
        },
        () => {
          expect remove_operator(olga, leaver_id).status() == 204
          rows_that_operators_change()
        },
      )

      expect rows_that_operators_change() == at_removal
      expect reply.status() == if at_removal == before { 401 } else { change.done_status }
      reply.status() != 401
    })

    expect wins.has(true) and wins.has(false)
  })
}

fn rows_that_operators_change() -> List<List<Text?>> {
  test_db.rows("""
    select name from tenant union all select id from st_key
    union all select container_id::text from attachment
    union all select name from st_member where name not like 'leaver%' order by 1
    """)
}

// ## Any change to a volume, against any removal

type VolumeChange = attach | detach | grant | accept | revoke_unused | revoke_used | clear | remap
type Removal = volume | volume_and_files | container

// Two tenants' overlapping containers and a volume, on a host of their own.
data Contest {
  site: Site,
  ann: TestClient,
  gus: TestClient,
  pair: List<Int>,
  grant_id: Int?,
  leftover_id: Int?,
  change: VolumeChange,
  removal: Removal,
}

// Leaves the volume so that the change would succeed.
fn Contest.new(
  shared: Site,
  ann: TestClient,
  gus: TestClient,
  name: Str,
  change: VolumeChange,
  removal: Removal,
) -> Contest {
  host = scene.add_host(shared.olga, name)
  site = Site { ..shared, north: host, data: add_volume(host, "data") }
  pair: List<Int> = [add_container(host, site.acme, 100), add_container(host, site.globex, 105)]
  grant_id: Int? = match change {
    :grant => none
    :accept => grant(ann, site.data, site.globex).int_at("id")
    else => agree(ann, site.data, site.globex, gus)
  }

  if change is :detach | :revoke_used { expect attach(site.olga, site.data, pair).status() == 200 }

  if change is :detach {
    expect scene.detach(site.olga, site.data, pair[1]).status() == 204
  }

  if change is :clear { scene.attach_and_detach(site.olga, site.data, pair[0]) }
  leftover_id = scene.leftovers(host, site.data).first()
  Contest { site, ann, gus, pair, grant_id, leftover_id, change, removal }
}

fn Contest.send_change(self) -> Text {
  Site { olga, north, globex, data, .. } = @site
  answer(match @change {
    :attach => attach(olga, data, @pair)
    :detach => scene.detach(olga, data, @pair[0])
    :grant => grant(@ann, data, globex)
    :accept => accept(@gus, data, @grant_id else panic("it has a grant"))
    :revoke_unused | :revoke_used => revoke(@ann, data, @grant_id else panic("it has a grant"))
    :clear => scene.clear_leftover(north, data, @leftover_id else panic("it has a leftover"))
    :remap => remap(north, @pair[0], [(0, 500, 10)])
  })
}

fn Contest.send_removal(self) -> Text {
  answer(match @removal {
    :volume => @site.north.delete("/volumes/{@site.data}")
    :volume_and_files => @site.north.delete("/volumes/{@site.data}?files_gone=true")
    :container => @site.north.delete("/containers/{@pair[0]}")
  })
}

// Both answers, and how many rows of each kind are left on the host.
fn Contest.outcome(self, of_change: Str, of_removal: Str) -> Text {
  counts = scene.lists.map(path => @site.north.get(path).int_at("items.size"))
  "{of_change}, {of_removal}, {counts}"
}

test "a change that races with a removal ends as if one of them had come first" {
  set_time_limit(10m)
  (change, removal) = (each(VolumeChange.all), each(Removal.all))
  with_server(() => {
    site = set_up_site()
    ann = add_admin(site.olga, site.acme, "ann")
    gus = add_admin(site.olga, site.globex, "gus")

    early = Contest(site, ann, gus, "early", change, removal)
    change_first = early.outcome(early.send_change(), early.send_removal())
    late = Contest(site, ann, gus, "late", change, removal)
    removed = late.send_removal()
    removal_first = late.outcome(late.send_change(), removed)

    // There are too many pairs to try several orders of each round, as the tests above do.
    outcomes = List.filled_by(40, number => {
      raced = Contest(site, ann, gus, "{number}", change, removal)
      answers =
        Round { number }.race_in_one_order(() => raced.send_change(), () => raced.send_removal())
      raced.outcome(answers.0, answers.1)
    })

    expect Set.of(outcomes) == Set.of([change_first, removal_first])
  })
}
