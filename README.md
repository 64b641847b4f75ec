# tilefetch

tilefetch is for climate researchers who need regional averages from a reanalysis archive. You name a
variable, a span of months and some regions. It downloads the tiles of the archive's grid that those need,
and prints each region's mean for each month, season or year, and if you like its anomaly from a baseline.
Cells are weighted by the cosine of their latitude, and missing ones are skipped.

It stays under the archive's request limit, obeys its retry delays, and after an interruption fetches only
what's missing. It reads just [one format of archive](#the-archive). The last section,
[How sure it is](#how-sure-it-is), says what's proved and what's only tested.

## Running it

Run these commands in this folder. The first builds the program as tmp/main. The second starts a made-up
archive to try it on, which stops by itself after ten minutes.

    stet build
    python3 test/demo_archive.py 8000 &

Once the archive has printed "ready", ask it for two months' mean temperatures in two regions:

    tmp/main --archive http://127.0.0.1:8000 --limit 30 --per 1m \
      --variable t2m --from 2020-01 --to 2020-02 \
      --region europe=35,70,-10,40 --region south-pole=-90,-85,0,360

It prints its progress on standard error, and then the table as CSV. This archive has no data near the
south pole, so that region has no mean.

    region,month,mean,cells
    europe,2020-01,274.10687,27495
    europe,2020-02,275.22623,27495
    south-pole,2020-01,,0
    south-pole,2020-02,,0

- `--limit` and `--per` are the archive's limit, which you have to state. Here it's 30 requests in any minute.
- A region is `NAME=SOUTH,NORTH,WEST,EAST` in degrees. It runs eastward from WEST, so `-5,5,160,-150`
  crosses the date line. It has the cells whose centers are inside it or on its edge. Its edges may have
  up to six decimal places, and are never moved.
- `mean` is empty if no cell had data, and `cells` is how many were used. A region whose only data is on
  a pole, where the cosine is zero, gets those cells' plain mean.
- The cache of tiles is ./tiles, or the folder given by `--cache`.
- It exits with 1 if the archive couldn't supply the data, 2 for a wrong option, and 3 for trouble
  with its own files. To resume, run the same command again.

## Seasons, years and anomalies

With the same archive, this compares the winter of 2020 with those of 2018 to 2020:

    tmp/main --archive http://127.0.0.1:8000 --limit 30 --per 1m \
      --variable t2m --from 2019-12 --to 2020-02 --by season --baseline 2018-2020 \
      --region europe=35,70,-10,40

It prints:

    region,season,mean,cells,baseline,years,anomaly
    europe,2020-DJF,274.40204,27495,273.09595,3,1.306105

**An anomaly compares regional means, which may rest on different cells.** If a cold part of a region is
missing this year and wasn't in the baseline's, the anomaly is too warm. `cells` counts only the row's own
months, and the same count needn't mean the same cells.

`--by` is `month`, which is the default, `season` or `year`.
- The seasons are DJF, MAM, JJA and SON. A winter belongs to the year of its January, so `2021-DJF` is
  2020-12 to 2021-02.
- Only periods that lie wholly within `--from` and `--to` get rows, and if there's none the run exits with 2.
  Standard error names the months that are left over.
- A period's mean is the average of its monthly means, each weighted by its days. `cells` is the fewest
  that any of its months used. If any of them has no mean, the period has none.

`--baseline FIRST-LAST` takes two four-digit years, which are both included, and adds three columns.
- `baseline` is the plain average of the region's means for the same period in each of those years. The
  winters of 1991-2020 begin with 1990-12.
- `years` is how many of them had a mean, and the others are left out. If that's fewer than four fifths,
  `baseline` is empty.
- `anomaly` is the mean minus the baseline, before either is rounded. It's empty if either is, and 0 if
  they print the same.

Only the months that some row needs are fetched, and others needn't be in the index. If a needed one
isn't there, the run names the earliest and exits with 1 before it requests any tile.

## Redirects

A 301, 302, 303, 307 or 308 for the index or a tile is followed to its Location, which may be absolute or
relative, and the same bytes are asked for there. The query is the Location's, with nothing from `--archive`.
- `--redirects N` is the most that are followed in a row, from 0 to 10, and 5 by default. One more exits with 1.
- Only redirects to the scheme, host and port of `--archive` are followed, to any path. Any other, even from
  http to https, exits with 1 and names the address, so that you can decide whether to use it. Messages leave
  out an address's query, user name and password.
- A redirect whose Location is absent or can't be read exits with 1 and names the file.
- Nothing about a redirect is remembered. Each file, and each new attempt at one, begins at `--archive`, and
  the tiles stay in that address's folder of the cache.

Each redirect that's followed costs one more request of the limit, so it's quicker to give the new address.
Tiles that are in the cache already aren't downloaded again if you do.

## The limit and retry delays

So that the limit holds across runs, recent requests are remembered in HOST.json in the state folder,
which is `$XDG_STATE_HOME/tilefetch` or `~/.local/state/tilefetch`.
- The limit is kept for each host and state folder. Archives on one host count each other's requests. An
  archive's alias, its IP address, a second computer, or a relative `XDG_STATE_HOME` in another working
  folder each get the whole limit again.
- Requests are remembered for the longest `--per` that any run has given for that host. A longer one than
  ever before can't count older requests, so its first window may go over the limit.
- A retry delay is obeyed however long it is, by later runs too, though one of over 31 years is read as
  31 years. If it can't be saved, the run says so and waits it out before it fails. A later run can't know
  of it if that one is killed.
- A run that's waiting out a delay holds up other runs for that variable and cache, even at a mirror.
- A Retry-After date that isn't in one of HTTP's forms, such as one that ends in `UTC`, can't be read. A reply
  that names no delay that can be read gets a wait of a whole `--per` if it's a 429, or if it has a Retry-After
  and its status is 400 or above. Any other holds nothing back.
- A delay that the program never got to read isn't obeyed. That happens if a run is killed while the reply
  is arriving, if the reply's headers are cut off, far too large or have a malformed length, or if a
  redirect's body breaks off. A reply that's known to be a 429 still gets a whole `--per`.

**To clear a mistaken delay,** stop any run that's waiting, and in HOST.json change the date after
`"paused_until":` to `null`, with no quotes. Don't remove the file, or the recent requests are forgotten too.

## The cache

An archive's tiles are in `CACHE/VARIABLE/HOST_PORT_HASH/YYYY-MM/N.f32`. Another host, port, path or
query is another archive. HASH is the first 16 digits of the SHA-256 of `HOST:PORT/PATH?QUERY`, with the
host in lower case and no slash at the path's end. For the archive above, it comes from
`printf 127.0.0.1:8000 | sha256sum`.

A run writes only in its own archive's folder. Before it downloads a block, it looks in the other
archives' copies of that tile, and in `CACHE/VARIABLE/YYYY-MM/N.f32`, where earlier versions kept it. If
one has bytes that match this archive's checksum, they're copied. So a mirror or an earlier version's
cache costs no download, but its tiles take disk space twice. Any of these folders may be removed
between runs.

**Only the whole cache can be linked to another disk.** If the variable's folder, or this archive's own
folder, month or tile, is a link that leads out of the cache, the run names the link and exits with 3. It
does the same if the variable's folder, or this archive's own folder or month, is a link to something absent
within the cache. A link in any other archive's folder, or a stray one, is passed over as holding no tiles if
it leads out of the cache or nowhere.

When an archive revises a tile, only the changed blocks are fetched, and they replace its old ones.

## The archive

This is the only format that's read, so an archive of NetCDF or GRIB files, or of hourly values, won't do.

`VARIABLE/index.json` gives the cells' centers, how the grid is cut into tiles, and the SHA-256 of
each block of each tile:

    {
      "latitudes": [90, 0, -90], "longitudes": [0, 90, 180, 270],
      "tile_rows": 3, "tile_columns": 2, "block_size": 16, "fill_value": -9999,
      "months": {"2020-01": [["HASH", "HASH"], ["HASH", "HASH"]]}
    }

`VARIABLE/YYYY-MM/N.f32` is tile N, counting from 0 across the grid and then down. It holds one
little-endian 32-bit float for each cell, a row at a time. The tiles on the grid's last edges may be
smaller, and so may a tile's last block.

A cell is missing if it equals the fill value, or is NaN or an infinity. The lowest and highest floats are
often printed a few digits short, so if the fill value is below -3e38, every cell below -3e38 is missing,
and if it's above 3e38, every cell above 3e38 is.

The index's coordinates are rounded to six places. One that's then no more than 0.00002 from a whole
thousandth of a degree is that thousandth, for every purpose, so 45.099998474121094 is 45.1. Any other
stays as it is, even if a 32-bit float once moved it. An index in which two rows or two columns come to
the same place is refused.

The index has no size limit and is held in memory, so one that never ends would use that up.

## How sure it is

What's *proved* holds for any size of grid, limit or delay. What's *only tested* has held in every case that
was tried. **The program hasn't been run against a real archive.**

### What's proved

- **Weights.** Every latitude has a weight above zero, even at the poles.
- **Means.** A missing cell changes nothing. Any other is counted once, with the same weight in the sum and in
  the total. A region with no data has no mean, and its place in the table is empty.
- **Cells.** The tiles have each cell of the grid once, in the index's order. A region's mean for a month uses
  exactly the cells in its box that aren't missing, each with its value for that month and its latitude's weight.
- **Coordinates.** Once it's rounded to six places, a coordinate that's accepted is moved only if a thousandth
  of a degree is within 0.00002, and then it's moved to that thousandth.
- **Seasons and years.** A period has each of its calendar months once, and a winter has the December before
  its year. The periods that get rows are those that lie wholly within `--from` and `--to`. A row has a mean
  exactly when all of its months have one. That mean is their average by days, and `cells` is their fewest.
- **Baselines.** A baseline is the plain average of the region's means for the same period, in those of its
  years that have one, and `years` counts them. It's empty exactly when they're fewer than four fifths. An
  anomaly is empty if the mean or the baseline is, and it's 0 if they print the same.
- **What's fetched.** A tile is fetched only if some row needs its month, for its mean or its baseline.
- **The cache.** A block on disk is used, or copied from another archive's tile, exactly when it has this
  archive's checksum. Fetching a tile changes only this archive's own copy, or the file that it's linked to.
- **Downloads.** The bytes that are asked for lie within the tile, and none is in a block that's been verified.
  Only blocks with the right checksum are written, each in its own place, and a tile isn't used until it has
  them all. A request for a tile is tried again as a failure only if it got no further or brought a wrong
  block, and one that did either is never taken for a success.
- **The limit.** A run sends a request only when the limit has room for it. It counts all of its own requests,
  including those that redirects lead to, and all that it reads in HOST.json. The HTTP library is told not to
  retry or redirect by itself. A request is saved before it's sent, and is kept for the longest `--per` that any
  run has given.
- **Retry delays.** Once a run has read a delay, in a reply or in HOST.json, it sends nothing until that's over.
  A reply's delay is saved unless the disk fails. If no delay can be read, a run waits a whole `--per` after a
  reply that's known to be a 429, or that has a Retry-After and a status of 400 or above.
- **Redirects.** Whatever a redirect says, the HTTP library is only ever told to call the scheme, host and port
  of `--archive`. One attempt at a file follows no more redirects than are allowed.

### What's only tested

- **Input and output.** The options and the index's JSON are read correctly, each checksum goes with its own
  block, the files have the right names, and the table is written correctly as CSV. Everything that's proved
  relies on these.
- **Weights.** A cell's weight is the cosine of its latitude.
- **Coordinates.** The rounding undoes a 32-bit float's error. That's tried for every thousandth from -180 to 360.
- **Seasons and years.** The periods come in order and have the right names, and the months left over are named.
- **Baselines.** Unless the mean and the baseline print the same, the anomaly is their difference.
- **What's fetched.** A tile is skipped if no region has a cell in it. The earliest absent month is named before
  any tile is requested.
- **The cache.** Each archive gets its own folder, all the others are looked in, and links are treated as this
  page says. The cache's lock keeps other runs out.
- **Downloads.** A resumed tile equals a fresh one. A request names the bytes that were meant, every new byte
  that arrives is taken, a download gets to its end, and a file is given up at its eighth failure.
- **The limit.** The archive never sees too many requests in a window, over several runs too. That needs the next
  run to find and read the same HOST.json, runs to take turns, and `--limit` and `--per` to be the limit that's
  kept. A run doesn't wait much longer than it has to.
- **Retry delays.** A delay is read correctly, as a number or a date, even a date that's joined to another
  delay. It's obeyed by the next run too, and one that can't be saved is waited out.
- **Redirects.** The table is the same as from the new address. A loop of redirects ends the run, rather than
  being tried again forever. A Location is read correctly, and is rightly judged to be on the archive's server or
  not. Messages leave out its query, user name and password, and `--redirects` sets the number that's allowed.

The tests run against simulated archives and over a real socket. They include short, broken and damaged
answers, https, chains of redirects, kills, power cuts, failing disks, links and several archives in one
cache, and runs at the same time. They compare the means, baselines and anomalies with a plain calculation,
and they run this page's examples. They go up to 10,000 requests a day, delays of years, a tile of 1,100
blocks, 127 years, and 2,592 regions, which are timed with tiles of many shapes.

### What's checked in other ways

- Each run checks that the index has one checksum for each block, and that it never counts a request for which
  the limit has no room.
- The compiler checks that a tile isn't used after the cache's lock is released.

### What's taken for granted or not covered

- The proofs about the limit and delays are each about one run. They take for granted that the clock which it
  times its waits by never goes back.
- Nothing is proved of a delay in headers that the HTTP library drops, as it does for a redirect whose body seems
  to break off. Such a delay isn't obeyed.
- The proofs about tiles take for granted that a file holds what was written to it, and that nobody else changes
  it during a run. The cache's lock doesn't stop a program that ignores it.

To check the proofs and run the tests, use `stet prove --thorough` and `stet test --thorough --scripts`.
