// How a day ends.
import tasks
import server/scenarios { kill, start, wait }
import ../main { with_server }
import ./clients { begin_harvest, sign_up }

with scenarios

test "days pass by the clock, and an outage costs only one of them" {
  with_server(() => {
    (ann, bo) = (sign_up("ann"), sign_up("bo"))
    season = begin_harvest([ann, bo])
    wait(59m)
    expect ann.get(season).int_at("day") == 1
    wait(2m)
    expect ann.get(season).int_at("day") == 2

    kill()
    wait(24h)
    start([])
    wait(1m)
    expect ann.get(season).int_at("day") == 3
  })
}

test "when everyone finishes at once, and twice, just one day passes" {
  with_server(() => {
    growers = [sign_up("ann"), sign_up("bo")]
    season = begin_harvest(growers)
    _ = simulate(
      only: [],
      () => tasks.map_index(4, i => growers[i % 2].post("{season}/days/1/finish", "")),
    )
    expect growers[0].get(season).int_at("day") == 2
  })
}
