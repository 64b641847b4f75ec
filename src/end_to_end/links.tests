// Links in the cache. test/links.py tries many more of them on a real disk.
import file_details
import io
import system
import server/scenarios { CommandResult, Peers, main_host, peer_address, write_file }
import ../main {
  Command, archive_folder, index_file, tile_file, two_cells, two_cells_table, with_archive,
}
import ./fake_archive { FakeArchive, months_requested, stock_two_cells }

with scenarios
with Peers = FakeArchive {}

fn link(at: Str, target: Str) {
  main_host().run_function(() => {
    io.make_folders(system.any_path(at.cut_last('/').0))
    file_details.make_symlink(system.any_path(target), system.any_path(at))
  })
}

fn two_cells_downloaded() -> CommandResult {
  CommandResult {
    stdout: two_cells_table,
    stderr: "tilefetch: downloading {tile_file}, 2 of 2 blocks\n",
  }
}

fn refusal_of(link_path: Str) -> CommandResult {
  advice = "Only the whole cache can be linked to another disk"
  CommandResult {
    exit_code: 3,
    stderr: "tilefetch: {link_path} is a link that leads out of the cache. {advice}\n",
  }
}

test "a stray link out of the cache is passed over" {
  stock_two_cells()
  with_archive(() => {
    write_file("outside/README", "my tiles\n")
    link("tiles/t2m/README", each("../../outside/README", "../../outside", "/unmounted/disk"))
    expect two_cells.run() == two_cells_downloaded()
  })
}

test "an archive's folder that's moved out and linked back stops that archive, and no other" {
  stock_two_cells()
  with_archive(() => {
    expect two_cells.run() == two_cells_downloaded()
    folder = archive_folder("tiles")
    main_host().run_function(() => io.rename(system.any_path(folder), "moved"))
    link(folder, "/here/moved")

    expect two_cells.run() == refusal_of(folder)
    expect Command { ..two_cells, archive: peer_address("mirror") }.run() == two_cells_downloaded()
    expect months_requested().size == 2
  })
}

test "a link to nothing that stands for one of the archive's own folders is named" {
  stock_two_cells()
  with_archive(() => {
    own = archive_folder("tiles")
    (path, requests): (Text, List<Text>) =
      each(("tiles/t2m", []), (own, []), ("{own}/2020-01", [index_file]))
    link(path, "absent")
    expect two_cells.run()
      == CommandResult { exit_code: 3, stderr: "tilefetch: {path}: no such file or folder\n" }
    expect Peers.requests == requests
  })
}
