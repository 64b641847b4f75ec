// The limit and retry delays, from one run to the next.
import json
import time
import server/scenarios { Peers, read_file, set_disk_fault, start_command, wait, write_file }
import ../main { Command, archive_at, north, north_table, two_cells, two_cells_table, with_archive }
import ../pace
import ./fake_archive { FakeArchive, stock_two_cells }

with scenarios
with Peers = FakeArchive {}

// ## The limit

test "a run waits if earlier ones have nearly used up a daily limit" {
  with_archive(() => {
    start = Clock.now()
    history = pace.History { requests: List.filled(9_998, start - 20h) }
    write_file("/state/tilefetch/127.0.0.1.json", json.encode(history))
    run = Command { ..north, limit: "10000", per: "24h" }.run()
    expect run.stdout == north_table
    expect Peers.times.map(time => (Moment.epoch() + time - start) / 1h) == [0, 0, 4]
  })
}

test "the limit is shared however the host's name is spelled" {
  spelling = each("LocalHost", "localhost.")
  with_archive(() => {
    for host in ["localhost", spelling] {
      expect Command { ..north, archive: archive_at(host: host) }.run().stdout == north_table
    }

    expect Peers.requests.size == 4
  })
}

test "the limit is shared however the host's address is spelled" {
  (one, other) = each(
    ("[::1]", "[0:0::0001]"),
    ("[::ffff:127.0.0.1]", "[::FFFF:7f00:1]"),
    ("127.0.0.1", "[::ffff:127.0.0.1]"),
  )
  with_archive(() => {
    // The fake doesn't listen on IPv6, but a request counts even if it's refused.
    hourly = Command { ..north, limit: "1", per: "1h" }
    first = start_command(Command { ..hourly, archive: archive_at(host: one) }.line())
    wait(1m)
    first.signal(:kill)

    second = start_command(Command { ..hourly, archive: archive_at(host: other) }.line())
    wait(1m)
    second.signal(:kill)
    expect second.stderr() == "tilefetch: waiting 3542s until the archive allows another request\n"
  })
}

test "without XDG_STATE_HOME the history is in the home folder, and damage to it stops the run" {
  with_archive(() => {
    command = Command { ..north, environment: "XDG_STATE_HOME= HOME=/home/ann" }
    expect command.run().stdout == north_table
    write_file("/home/ann/.local/state/tilefetch/127.0.0.1.json", "\{")
    run = command.run()
    expect run.exit_code == 3 and run.stderr.contains("is damaged") and Peers.requests.size == 3
  })
}

// ## Retry delays

test "a run that's killed during a retry delay leaves the rest of it to the next" {
  Peers.next_delay = each(10m, 100h)
  with_archive(() => {
    first = start_command(north.line())
    wait(1m)
    first.signal(:kill)
    expect Peers.requests.size == 1

    // `run_command` would give up after a day.
    second = start_command(north.line())
    expect second.wait_for_exit(101h) == 0 and second.stdout() == north_table
  })
}

test "a mistaken delay is cleared as README.md says, and its request still counts" {
  Peers.next_delay = 100_000h
  with_archive(() => {
    first = start_command(north.line())
    wait(10s)
    first.signal(:kill)
    Peers.paused_until = Moment.epoch()

    file = "/state/tilefetch/127.0.0.1.json"
    history = read_file(file) else panic("the delay is saved")
    end = json.decode<pace.History>(history).paused_until else panic("the delay is saved")
    write_file(file, history.replace("\"paused_until\":\"{end}\"", `"paused_until":null`))

    expect north.run().stdout == north_table
    expect Peers.times.map(time => (time - Peers.times[0]) / 1m) == [0, 0, 0, 1]
  })
}

test "a day's delay that can't be saved holds back a run that starts at once" {
  run_as_written()  // Shorter tests try this command with damaged input.
  Peers.next_delay = 24h
  with_archive(() => {
    // The disk fills up while the throttle is on its way.
    first = start_command(north.line())
    wait(1s)
    set_disk_fault(:full)
    wait(2s)
    set_disk_fault(:ok)
    expect first.stderr().contains("can't be saved")

    second = start_command(north.line())
    wait(25h)
    expect first.exit_code() == 3 and second.stdout() == north_table
    expect Peers.times[1] - Peers.times[0] >= 24h
  })
}

test "a retry date that ends in UTC can't be read, and so the wait is one window" {
  stock_two_cells()
  with_archive(() => {
    Peers.next_retry_after = time.format_http(Clock.now() + 10m).replace("GMT", "UTC")
    expect Command { ..two_cells, per: "3s" }.run().stdout == two_cells_table
    expect 3s <= Peers.times[1] - Peers.times[0] <= 4s
  })
}

test "a run that's waiting out a delay holds up a mirror's run in the same cache" {
  run_as_written()  // Shorter tests try this command with damaged input.
  Peers.next_delay = 10m
  Peers.limit = 9
  with_archive(() => {
    first = start_command(north.line())
    wait(1m)
    mirror = start_command(Command { ..north, archive: archive_at(host: "localhost") }.line())
    wait(1m)
    expect mirror.stderr().lines()[0] == "tilefetch: waiting for another run to finish"
    expect Peers.requests.size == 1

    expect first.wait_for_exit(1h) == 0 and mirror.wait_for_exit(1h) == 0
    expect mirror.stdout() == north_table
  })
}
