// Issuing and revoking keys.
import tasks
import server/scenarios { wait }
import /src/main { with_server }
import ./helpers {
  add_station, first_key_id, hydrologist, noon, post_heights, read_mill, volunteer, with_token,
}

with scenarios

test "a key's token is shown once, and works until it's revoked" {
  with_server(() => {
    issued = hydrologist().post("/keys", `{"name":"Val","role":"volunteer"}`)
    val = with_token("val", issued.text_at("token"))
    listed = hydrologist().get("/keys")
    expect listed.text_at("keys.0.name") == "Val" and not listed.contains(issued.text_at("token"))

    // 403 means that she's known, and isn't a hydrologist.
    expect val.get("/keys").status() == 403
    expect hydrologist().delete("/keys/{issued.text_at("id")}").status() == 204
    expect val.get("/keys").status() == 401
    expect hydrologist().delete("/keys/{issued.text_at("id")}").status() == 404
  })
}

test "only a hydrologist manages stations and keys" {
  with_server(() => {
    for client in [add_station("mill"), volunteer("val")] {
      id = first_key_id()
      expect client.put("/stations/mill", `{"name":"Mine"}`).status() == 403
      expect client.post("/keys", `{"name":"Eve","role":"volunteer"}`).status() == 403
      expect client.delete("/keys/{id}").status() == 403
    }
  })
}

test "a logger's key is for a station that exists" {
  with_server(() => {
    _ = add_station("mill")
    for body in [
      `{"name":"a","role":"logger"}`,
      `{"name":"a","role":"logger","station":"pond"}`,
      `{"name":"a","role":"volunteer","station":"mill"}`,
      `{"name":"a","role":"hydrologist"}`,
    ] {
      expect hydrologist().post("/keys", body).status() == 400
    }

    listed = hydrologist().get("/keys")
    id = listed.json_at("keys.0.id")
    expect listed.json_at("keys")
      == `[{"id":` + id + `,"name":"mill","role":"logger","station":"mill"}]`
  })
}

test "a key that's revoked while its request is arriving saves nothing" {
  with_server(() => {
    slow_logger = add_station("mill").with_slow_body(10s)
    id = first_key_id()
    statuses = tasks.map_index(2, i => {
      if i == 0 { return post_heights(slow_logger, [(noon, "1")]).status() }
      wait(5s)
      hydrologist().delete("/keys/{id}").status()
    })

    expect statuses == [401, 204] and read_mill("heights").int_at("heights.size") == 0
  })
}

test "when a key is revoked as it posts, the batch is either saved or refused as a stranger's" {
  with_server(() => {
    logger = add_station("mill")
    id = first_key_id()
    statuses = simulate(only: [], () => tasks.map_index(2, i => {
      if i == 0 {
        hydrologist().delete("/keys/{id}").status()
      } else {
        post_heights(logger, [(noon, "1")]).status()
      }
    }))

    saved = read_mill("heights").int_at("heights.size")
    expect statuses == [204, if saved == 1 { 200 } else { 401 }]
  })
}
