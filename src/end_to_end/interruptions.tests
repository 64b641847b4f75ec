// Runs that meet kills, power cuts, failing disks and an archive that's down.
import server/scenarios { Peers, set_peer }
import ../main { Command, expect_north_to_finish, north, north_table, with_archive }
import ./fake_archive { FakeArchive, stock_archive }

with scenarios
with Peers = FakeArchive {}

test "whatever fails, the next run ends with the same tiles and means, within the limit" {
  with_archive(() => {
    first = simulate(() => north.run())
    expect first.exit_code != 0 or first.stdout == north_table

    // After a disk error or a kill, the simulation cuts the power once the next run has ended. That
    // loses a tile that could be neither synced nor removed, and it takes another run to restore
    // it.
    if first.exit_code is 3 | 137 { expect north.run().stdout == north_table }
    expect_north_to_finish()
  })
}

test "whatever fails, a baseline's tiles are resumed and paced like any others" {
  stock_archive([("2018-07", [1, 2, 3]), ("2019-07", [2, 4, 6]), ("2020-07", [5, 5, 5])])
  Peers.limit = 3
  with_archive(() => {
    command = Command {
      from: "2020-07",
      to: "2020-07",
      baseline: "2018-2019",
      regions: ["a=0,0,0,2"],
    }

    table = "region,month,mean,cells,baseline,years,anomaly\na,2020-07,5,3,3,2,2\n"
    first = simulate(() => command.run())
    expect first.stdout == table or first.exit_code != 0 and first.stdout == ""
    expect command.run().stdout == table
  })
}

test "after one kill or failed sync, the next run's tiles survive a power cut" {
  (faults, message) = each(
    (
      "crash(Disk.sync_yielding, 25), power_loss(end_of_command, 1)",
      "downloading t2m/2020-01/1.f32",
    ),
    (
      "error(Disk.sync_yielding, 3, failed(other)), late_power_loss(after_failed_sync, 1)",
      "tiles:",
    ),
    (
      "error(Disk.sync_yielding, 25, failed(other)), late_power_loss(after_failed_sync, 1)",
      "1.f32:",
    ),
  )
  with_archive(() => {
    first = simulate(replay: faults, () => north.run())
    expect first.exit_code != 0 and first.stderr.contains(message)
    expect_north_to_finish()
  })
}

test "an archive that's down is reported, and no table is printed" {
  with_archive(() => {
    set_peer("archive", each(:down, :stall, :drop))
    run = north.run()
    expect run.exit_code == 1 and run.stdout == "" and run.stderr.contains("after 8 attempts")
  })
}
