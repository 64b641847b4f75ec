// Runs at the same time, which share the limit, the cache or both.
import sim
import tasks
import server/scenarios { Peers }
import ../main { Command, expect_north_to_finish, north, north_table, with_archive }
import ./fake_archive { FakeArchive }
import ./shared_cache { addresses }

with scenarios
with Peers = FakeArchive {}

test "runs at the same time share the limit and the tiles" {
  with_archive(() => {
    runs = simulate(only: [], () => tasks.map_index(3, _ => north.run()))
    expect runs.all(run => run.stdout == north_table)
    expect Peers.requests.count(request => request.contains("bytes=")) == 2
  })
}

test "runs at the same time against an archive and its mirrors fetch each tile once" {
  Peers.limit = 9
  archives = addresses()
  with_archive(() => {
    runs = simulate(only: [], () => tasks.map_index(3, number => {
      environment = "XDG_STATE_HOME=/state{number}"
      Command { ..north, archive: archives[number], environment }.run()
    }))

    expect runs.all(run => run.stdout == north_table)
    expect Peers.requests.count(request => request.contains("bytes=")) == 2
  })
}

test "runs that keep their tiles apart still share the limit" {
  with_archive(() => {
    runs = tasks.map_index(3, number => Command { ..north, cache: "tiles{number}" }.run())
    expect runs.all(run => run.stdout == north_table) and Peers.requests.size == 9
  })
}

test "runs with their own state folders don't fetch the same tile twice" {
  Peers.limit = 9
  with_archive(() => {
    runs = tasks.map_index(3, number => {
      Command { ..north, environment: "XDG_STATE_HOME=/state{number}" }.run()
    })

    expect runs.all(run => run.stdout == north_table)
    expect Peers.requests.count(request => request.contains("bytes=")) == 2
  })
}

test "a run that shares only the cache can't change a tile between its check and its use" {
  run_as_written()  // Shorter tests try this command with damaged input.
  Peers.limit = 9
  with_archive(() => {
    expect_north_to_finish()

    // The first run stalls, and meanwhile the archive revises both tiles and another run starts.
    // The stall is shorter than the 30 s after which a save of the history would be given up.
    operation = each(1..=100)
    (first, second) = sim.pause_at_file_operation(
      operation,
      10s,
      () => north.run(),
      _ => {
        Peers.grids[0] = Peers.grids[1]
        Command { ..north, environment: "XDG_STATE_HOME=/other" }.run()
      },
    )

    if operation == 100 { expect second is none }  // So no operation was left out.
    revised_table = north_table.replace("175", "350")
    expect first.stdout == north_table or first.stdout == revised_table
    if second is some(run) { expect run.stdout == revised_table }
  })
}
