// Making a season, joining it and reading its page.
import json
import server/scenarios { Reply, TestClient, anonymous, kill, start }
import ../main { with_server }
import ./clients { begin_harvest, gather, leave, refusal, sign_up }

with scenarios

test "a season is made once for each idempotency key, even across a crash" {
  with_server(() => {
    ann = sign_up("ann").with_header("idempotency-key", "k")
    id = ann.post("/seasons", `{"name":"Huila"}`).text_at("id")
    kill()
    start([])
    expect ann.post("/seasons", `{"name":"Huila"}`).text_at("id") == id
  })
}

test "a season needs a name, and days of a minute to a week" {
  with_server(() => {
    ann = sign_up("ann")
    expect anonymous().post("/seasons", `{"name":"Huila"}`).status() == 401
    expect ann.post("/seasons", `{"name":""}`).status() == 400
    expect ann.post("/seasons", `{"name":"Huila","day_minutes":0}`).status() == 400
    expect ann.post("/seasons", `{"name":"Huila","day_minutes":10081}`).status() == 400
    expect ann.post("/seasons", `{"name":"Huila","day_minutes":10080}`).status() == 201
  })
}

fn host_named(host: TestClient, name: Str) -> Reply {
  host.post("/seasons", json.object().put("name", name).finish())
}

test "a season's name can't be only white space, or have a control character" {
  with_server(() => {
    ann = sign_up("ann")
    for name in [" ", "a\u{0}b", "a\nb", "\u{a0}\u{3000}", "a\tb", "a\u{7f}", "a\u{85}b"] {
      expect refusal(host_named(ann, name)) == "400 bad_request"
    }

    expect ann.get("/seasons").int_at("seasons.size") == 0
    for name in ["Nariño 2027", " Huila "] { expect host_named(ann, name).text_at("name") == name }
  })
}

test "a season's name has up to 80 characters, and zero-width spaces alone don't make one" {
  with_server(() => {
    ann = sign_up("ann")
    for name in ["ñ".repeat(81), "\u{200b}", "\u{200b} \u{200b}"] {
      expect refusal(host_named(ann, name)) == "400 bad_request"
    }

    for name in ["ñ".repeat(80), "a\u{200b}b"] {
      made = host_named(ann, name)
      expect made.status() == 201 and made.text_at("name") == name
      expect ann.get("/seasons/{made.text_at("id")}").text_at("name") == name
    }
  })
}

test "only someone with the invitation can join a season, or see it" {
  with_server(() => {
    (ann, bo) = (sign_up("ann"), sign_up("bo"))
    season = gather(ann, [])
    expect bo.get(season).status() == 404 and bo.get("{season}/invitation").status() == 404
    expect bo.post("{season}/growers", `{"invitation":"a guess"}`).status() == 404
    expect bo.get("/seasons").int_at("seasons.size") == 0

    invitation = ann.get("{season}/invitation").body
    expect bo.post("{season}/growers", invitation).int_at("your_seat") == 1
    expect refusal(bo.post("{season}/growers", invitation)) == "409 already_joined"
    expect bo.get("/seasons").text_at("seasons.0.growers.0.name") == "ann"
  })
}

test "only the whole of this season's own invitation will do" {
  with_server(() => {
    (ann, bo) = (sign_up("ann"), sign_up("bo"))
    (season, other) = (gather(ann, []), gather(ann, []))
    code = ann.get("{season}/invitation").text_at("invitation")
    for guess in [
      "",
      code.first_bytes(code.size - 1),
      "{code}0",
      ann.get("{other}/invitation").text_at("invitation"),
    ] {
      expect bo.post("{season}/growers", json.object().put("invitation", guess).finish()).status()
        == 404
    }
  })
}

test "the next grower hosts when the host leaves, and the last one takes the season away" {
  with_server(() => {
    (ann, bo) = (sign_up("ann"), sign_up("bo"))
    season = gather(ann, [bo])
    invitation = ann.get("{season}/invitation").body
    expect ann.delete("{season}/growers/me").status() == 204
    expect ann.get(season).status() == 404
    expect bo.get(season).int_at("host") == bo.get(season).int_at("your_seat")

    expect bo.delete("{season}/growers/me").status() == 204
    expect ann.post("{season}/growers", invitation).status() == 404
  })
}

test "a host who leaves before the start can join again, in the last seat and not as the host" {
  with_server(() => {
    (ann, bo, cy) = (sign_up("ann"), sign_up("bo"), sign_up("cy"))
    season = gather(ann, [bo, cy])
    invitation = ann.get("{season}/invitation").body
    leave(season, ann)
    shown = bo.get(season)
    expect shown.int_at("growers.size") == 2
    for seat, name in ["bo", "cy"] {
      expect shown.int_at("growers.{seat}.seat") == seat
      expect shown.text_at("growers.{seat}.name") == name
    }

    back = ann.post("{season}/growers", invitation)
    expect (back.status(), back.int_at("your_seat"), back.int_at("host")) == (201, 2, 0)
    expect refusal(ann.post("{season}/start", "")) == "403 not_host"
    expect bo.post("{season}/start", "").text_at("stage") == "assembly"
  })
}

test "the season's page shows each grower's votes, who has finished, and when the day ends" {
  with_server(() => {
    (ann, bo, cy) = (sign_up("ann"), sign_up("bo"), sign_up("cy"))
    expect ann.post("/seasons", `{"name":"Huila"}`).int_at("day_minutes") == 1440

    season = gather(ann, [bo, cy])
    expect ann.post("{season}/start", "").is_time_near("day_ends", 1h)
    _ = ann.put("{season}/votes/manager", `{"seat":0}`)
    _ = ann.delete("{season}/growers/me")
    _ = bo.put("{season}/votes/manager", `{"seat":2}`)
    _ = cy.put("{season}/votes/payment-rule", `{"rule":"by_lot"}`)
    shown = cy.post("{season}/days/0/finish", "")
    expect (shown.int_at("your_seat"), shown.int_at("host"), shown.int_at("last_day")) == (2, 1, 28)
    expect [0, 1, 2].map(seat => shown.json_at("growers.{seat}")) == [
      `{"seat":0,"name":null,"manager_vote":null,"rule_vote":null,"has_finished_day":false,`
        + `"quiet":false}`,
      `{"seat":1,"name":"bo","manager_vote":2,"rule_vote":null,"has_finished_day":false,`
        + `"quiet":false}`,
      `{"seat":2,"name":"cy","manager_vote":null,"rule_vote":"by_lot","has_finished_day":true,`
        + `"quiet":false}`,
    ]
  })
}

test "each season draws its own harvest, so an earlier one doesn't foretell it" {
  with_server(() => {
    growers = [sign_up("ann"), sign_up("bo")]
    (first, second) = (begin_harvest(growers), begin_harvest(growers))
    expect growers[0].get("{first}/contracts").body != growers[0].get("{second}/contracts").body
  })
}
