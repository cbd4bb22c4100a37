// Sessions, and deleting an account.
import tasks
import server/scenarios { anonymous, wait }
import ../main { with_server }
import ./clients { begin_harvest, gather, log_in, open_assembly, sign_up }

with scenarios

test "logging out ends just that session, and only the health check needs none" {
  with_server(() => {
    (first, second) = (sign_up("cy"), log_in("cy"))
    expect second.post("/logout", "").status() == 204
    expect second.get("/seasons").status() == 401 and first.get("/seasons").status() == 200
    expect anonymous().get("/seasons").status() == 401
    expect anonymous().get("/healthz").status() == 200
  })
}

test "an old session needs the password to delete the account" {
  with_server(() => {
    ann = sign_up("ann")
    wait(24h)
    expect ann.delete("/me").status() == 403
    expect ann.call("DELETE", "/me", `{"password":"ann password"}`).status() == 204
  })
}

test "deleting an account takes its name out of its seasons" {
  with_server(() => {
    (ann, bo) = (sign_up("ann"), sign_up("bolivar"))
    season = gather(ann, [bo])
    expect bo.delete("/me").status() == 204
    wait(1m)
    expect not ann.get(season).contains("bolivar")
  })
}

test "someone who deletes their account as they join isn't left in the season" {
  with_server(() => {
    (ann, bo) = (sign_up("ann"), sign_up("bo"))
    season = gather(ann, [])
    invitation = ann.get("{season}/invitation").body
    statuses = simulate(only: [], () => tasks.map_index(2, i => {
      if i == 0 {
        bo.delete("/me").status()
      } else {
        bo.post("{season}/growers", invitation).status()
      }
    }))

    expect statuses[0] == 204 and statuses[1] is 201 | 401 | 403
    wait(1m)
    expect ann.get(season).int_at("growers.size") == 1
  })
}

test "whatever fails, an account has left all of its seasons as soon as it's gone" {
  with_server(() => {
    (ann, bo) = (sign_up("ann"), sign_up("bo"))
    _ = (gather(ann, [bo]), open_assembly([ann, bo]), begin_harvest([ann, bo]))
    simulate(() => {
      if bo.delete("/me").end is :status(204) {
        shown = ann.get("/seasons")
        if shown.end is :status(200) { expect not shown.contains(`"name":"bo"`) }
      }
    })

    seats = ann.get("/seasons").body.count(`"name":"bo"`)
    expect (bo.get("/seasons").status(), seats) is (200, 3) | (401, 0)
  })
}
