// Posting, listing and removing heights.
import json
import tasks
import server/scenarios { anonymous }
import /src/main { with_server }
import ./helpers {
  add_station, column, hourly, hydrologist, noon, one_pm, plain_mill, post_heights, post_marks,
  read_mill, two_pm, volunteer,
}

with scenarios

test "heights are listed in order of time, a page at a time" {
  with_server(() => {
    logger = add_station("mill")
    sent =
      post_heights(logger, [(two_pm, "0.3"), ("2026-06-01T05:00:00-07:00", "0.1"), (one_pm, "0.2")])
    expect sent.int_at("added") == 3

    first = read_mill("heights?limit=2")
    expect first.text_at("heights.0.at") == noon and first.json_at("heights.1.height_m") == "0.200"
    rest = read_mill("heights?limit=2&cursor={first.text_at("next")}")
    expect rest.text_at("heights.0.at") == two_pm and rest.json_at("next") == "null"
    expect read_mill("heights?from={one_pm}&to={one_pm}").int_at("heights.size") == 1
  })
}

test "a damaged cursor, or one from another station, gets the first page" {
  with_server(() => {
    post_marks(plain_mill(), hourly("2026-06-01", 25, _ => 500))
    at_pond = `{"heights":[{"at":"2026-06-01T12:00:00Z","height_m":0.5},`
      + `{"at":"2026-06-01T13:00:00Z","height_m":0.6}]}`
    _ = add_station("pond").post("/stations/pond/heights", at_pond)
    from_pond = anonymous().get("/stations/pond/heights?limit=1").text_at("next")

    for cursor in [Text("garbage"), from_pond] {
      page = read_mill("heights?limit=1&cursor={cursor}")
      expect page.status() == 200 and column(page, "heights", "at") == `"2026-06-01T00:00:00Z"`
    }
  })
}

test "a batch can be sent again, but can't overwrite a height" {
  with_server(() => {
    logger = add_station("mill")
    _ = post_heights(logger, [(noon, "0.1")])
    again = post_heights(logger, [(noon, "0.100"), (one_pm, "0.2")])
    expect again.int_at("added") == 1 and again.int_at("already_recorded") == 1

    expect post_heights(logger, [(two_pm, "0.3"), (noon, "0.5")]).status() == 409
    expect post_heights(logger, [(two_pm, "0.3"), (two_pm, "0.4")]).status() == 409
    expect read_mill("heights").int_at("heights.size") == 2
  })
}

test "a height from the future, or one that can't be real, isn't saved" {
  with_server(() => {
    logger = add_station("mill")
    expect post_heights(logger, [("2027-03-01T09:30:00Z", "0.1")]).status() == 200
    expect post_heights(logger, [("2027-03-01T10:30:00Z", "0.1")]).status() == 400
    expect post_heights(logger, [("1899-12-31T23:59:59Z", "0.1")]).status() == 400
    expect post_heights(logger, [("2026-06-01T12:00:00", "0.1")]).status() == 400
    expect post_heights(logger, [(noon, "-9999")]).int_at("skipped.size") == 1
    for bad in ["true", "false", "[0.5]", `{}`] {
      refused = post_heights(logger, [(one_pm, "0.1"), (noon, bad)])
      expect refused.status() == 400 and refused.text_at("field") == "heights[1].height_m"
    }

    expect post_heights(logger, [(noon, "true")]).text_at("message")
      == "heights[0].height_m: must be a number, a string or null"
    expect read_mill("heights").int_at("heights.size") == 1
    expect post_heights(logger, [(noon, `"0.5"`), (one_pm, "5e-1")]).int_at("added") == 2
  })
}

test "a height may be at each limit, and a time that's past one refuses its whole batch" {
  with_server(() => {
    logger = add_station("mill")
    for height in ["0", "-9999"] {
      expect post_heights(logger, [(noon, "0.1"), ("2027-03-01T10:01:00Z", height)]).status() == 400
    }

    expect post_heights(logger, [(one_pm, "100.001"), ("2026-06-01T05:00:00.5-07:00", "-100.001")])
        .json_at("skipped")
      == json.encode([one_pm, noon])

    limits: List<(Text, Text)> = [
      ("1900-01-01T00:00:00.9Z", "-100"),
      ("2027-03-01T10:00:00Z", "100"),
    ]
    expect post_heights(logger, limits).status() == 200
    listed = read_mill("heights")
    expect column(listed, "heights", "at") == `"1900-01-01T00:00:00Z" "2027-03-01T10:00:00Z"`
    expect column(listed, "heights", "height_m") == "-100.000 100.000"
  })
}

test "a logger posts only to its own station, and only a hydrologist removes heights" {
  with_server(() => {
    logger = add_station("mill")
    for other in [add_station("pond"), volunteer("val")] {
      expect post_heights(other, [(noon, "0.1")]).status() == 403
    }

    expect post_heights(hydrologist(), [(noon, "0.1"), (one_pm, "0.2"), (two_pm, "0.3")]).status()
      == 200
    path = "/stations/mill/heights?from={noon}&to={one_pm}"
    expect logger.delete(path).status() == 403
    expect hydrologist().delete("/stations/mill/heights").status() == 400
    expect hydrologist().delete(path).body == `{"removed":2,"more":false}`
    expect read_mill("heights").text_at("heights.0.at") == two_pm
  })
}

test "when two batches disagree about a height, just one is saved" {
  with_server(() => {
    logger = add_station("mill")
    heights = ["0.100", "0.200"]
    statuses = simulate(only: [], () => {
      tasks.map_index(2, i => post_heights(logger, [(noon, heights[i])]).status())
    })

    expect statuses.has(409)
    winner = statuses.find(200) else panic("neither was saved")
    expect read_mill("heights").json_at("heights.0.height_m") == heights[winner]
  })
}

test "whatever fails, a batch is saved whole or not at all, and an accepted one is kept" {
  with_server(() => {
    logger = add_station("mill")
    batch: List<(Text, Text)> = [(noon, "0.1"), (one_pm, "0.2")]
    reply = simulate(() => post_heights(logger, batch))
    saved = read_mill("heights").int_at("heights.size")
    expect saved == 2 or (saved == 0 and reply.end is not :status(200))
    expect post_heights(logger, batch).int_at("added") == 2 - saved
  })
}
