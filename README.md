# tilefetch

Downloads climate grid tiles from a reanalysis archive, and prints each region's mean for each month,
season or year, and if you like its anomaly from a baseline. Cells are weighted by the cosine of their
latitude, and missing ones are skipped. It stays under the archive's request limit, obeys its retry
delays, and after an interruption fetches only what's missing.

## Running it

Build it with `stet build`, which writes tmp/main. To try it, start the made-up archive, which stops
by itself after ten minutes, and wait for it to print "ready":

    python3 test/demo_archive.py 8000 &

    tmp/main --archive http://127.0.0.1:8000 --limit 30 --per 1m \
      --variable t2m --from 2020-01 --to 2020-02 \
      --region europe=35,70,-10,40 --region south-pole=-90,-85,0,360

It prints its progress on standard error, and then the table as CSV:

    region,month,mean,cells
    europe,2020-01,274.10687,27495
    europe,2020-02,275.22623,27495
    south-pole,2020-01,,0
    south-pole,2020-02,,0

- `--limit` and `--per` are the archive's limit, which you have to state. Here it's 30 requests in any minute.
- A region is `NAME=SOUTH,NORTH,WEST,EAST` in degrees. It runs eastward from WEST, so `-5,5,160,-150`
  crosses the date line. It has the cells whose centers are inside it or on its edge. Its edges may have
  up to six decimal places, and are never moved.
- `mean` is empty if no cell had data, and `cells` is how many were used. A region whose only data is on
  a pole, where the cosine is zero, gets those cells' plain mean.
- The cache of tiles is ./tiles, or the folder given by `--cache`.
- It exits with 1 if the archive couldn't supply the data, 2 for a wrong option, and 3 for trouble
  with its own files. To resume, run the same command again.

## Seasons, years and anomalies

With the same archive, this compares the winter of 2020 with those of 2018 to 2020:

    tmp/main --archive http://127.0.0.1:8000 --limit 30 --per 1m \
      --variable t2m --from 2019-12 --to 2020-02 --by season --baseline 2018-2020 \
      --region europe=35,70,-10,40

It prints:

    region,season,mean,cells,baseline,years,anomaly
    europe,2020-DJF,274.40204,27495,273.09595,3,1.306105

**An anomaly compares regional means, which may rest on different cells.** If a cold part of a region is
missing this year and wasn't in the baseline's, the anomaly is too warm. `cells` counts only the row's own
months, and the same count needn't mean the same cells.

`--by` is `month`, which is the default, `season` or `year`.
- The seasons are DJF, MAM, JJA and SON. A winter belongs to the year of its January, so `2021-DJF` is
  2020-12 to 2021-02.
- Only periods that lie wholly within `--from` and `--to` get rows, and if there's none the run exits with 2.
  Standard error names the months that are left over.
- A period's mean is the average of its monthly means, each weighted by its days. `cells` is the fewest
  that any of its months used. If any of them has no mean, the period has none.

`--baseline FIRST-LAST` takes two four-digit years, which are both included, and adds three columns.
- `baseline` is the plain average of the region's means for the same period in each of those years. The
  winters of 1991-2020 begin with 1990-12.
- `years` is how many of them had a mean, and the others are left out. If that's fewer than four fifths,
  `baseline` is empty.
- `anomaly` is the mean minus the baseline, before either is rounded. It's empty if either is, and 0 if
  they print the same.

Only the months that some row needs are fetched, and others needn't be in the index. If a needed one
isn't there, the run names the earliest and exits with 1 before it requests any tile.

## Redirects

A 301, 302, 303, 307 or 308 for the index or a tile is followed to its Location, which may be absolute or
relative, and the same bytes are asked for there. The query is the Location's, with nothing from `--archive`.
- `--redirects N` is the most that are followed in a row, from 0 to 10, and 5 by default. One more exits with 1.
- Only redirects to the scheme, host and port of `--archive` are followed, to any path. Any other, even from
  http to https, exits with 1 and names the address, so that you can decide whether to use it. Messages leave
  out an address's query, user name and password.
- A redirect whose Location is absent or can't be read exits with 1 and names the file.
- Nothing about a redirect is remembered. Each file, and each new attempt at one, begins at `--archive`, and
  the tiles stay in that address's folder of the cache.

Each redirect that's followed costs one more request of the limit, so it's quicker to give the new address.
Tiles that are in the cache already aren't downloaded again if you do.

## The limit and retry delays

So that the limit holds across runs, recent requests are remembered in HOST.json in the state folder,
which is `$XDG_STATE_HOME/tilefetch` or `~/.local/state/tilefetch`.
- The limit is kept for each host and state folder. Archives on one host count each other's requests. An
  archive's alias, its IP address, a second computer, or a relative `XDG_STATE_HOME` in another working
  folder each get the whole limit again.
- Requests are remembered for the longest `--per` that any run has given for that host. A longer one than
  ever before can't count older requests, so its first window may go over the limit.
- A retry delay is obeyed however long it is, by later runs too, though one of over 31 years is read as
  31 years. If it can't be saved, the run says so and waits it out before it fails. A later run can't know
  of it if that one is killed.
- A run that's waiting out a delay holds up other runs for that variable and cache, even at a mirror.
- A Retry-After date that isn't in one of HTTP's forms, such as one that ends in `UTC`, can't be read. A reply
  that names no delay that can be read gets a wait of a whole `--per` if it's a 429, or if it has a Retry-After
  and its status is 400 or above. Any other holds nothing back.
- A delay that the program never got to read isn't obeyed. That happens if a run is killed while the reply
  is arriving, if the reply's headers are cut off, far too large or have a malformed length, or if a
  redirect's body breaks off. A reply that's known to be a 429 still gets a whole `--per`.

**To clear a mistaken delay,** stop any run that's waiting, and in HOST.json change the date after
`"paused_until":` to `null`, with no quotes. Don't remove the file, or the recent requests are forgotten too.

## The cache

An archive's tiles are in `CACHE/VARIABLE/HOST_PORT_HASH/YYYY-MM/N.f32`. Another host, port, path or
query is another archive. HASH is the first 16 digits of the SHA-256 of `HOST:PORT/PATH?QUERY`, with the
host in lower case and no slash at the path's end. For the archive above, it comes from
`printf 127.0.0.1:8000 | sha256sum`.

A run writes only in its own archive's folder. Before it downloads a block, it looks in the other
archives' copies of that tile, and in `CACHE/VARIABLE/YYYY-MM/N.f32`, where earlier versions kept it. If
one has bytes that match this archive's checksum, they're copied. So a mirror or an earlier version's
cache costs no download, but its tiles take disk space twice. Any of these folders may be removed
between runs.

**Only the whole cache can be linked to another disk.** If the variable's folder, or this archive's own
folder, month or tile, is a link that leads out of the cache, the run names the link and exits with 3. It
does the same if the variable's folder, or this archive's own folder or month, is a link to something absent
within the cache. A link in any other archive's folder, or a stray one, is passed over as holding no tiles if
it leads out of the cache or nowhere.

When an archive revises a tile, only the changed blocks are fetched, and they replace its old ones.

## The archive

This is the only format that's read, so an archive of NetCDF or GRIB files, or of hourly values, won't do.

`VARIABLE/index.json` gives the cells' centers, how the grid is cut into tiles, and the SHA-256 of
each block of each tile:

    {
      "latitudes": [90, 0, -90], "longitudes": [0, 90, 180, 270],
      "tile_rows": 3, "tile_columns": 2, "block_size": 16, "fill_value": -9999,
      "months": {"2020-01": [["HASH", "HASH"], ["HASH", "HASH"]]}
    }

`VARIABLE/YYYY-MM/N.f32` is tile N, counting from 0 across the grid and then down. It holds one
little-endian 32-bit float for each cell, a row at a time. The tiles on the grid's last edges may be
smaller, and so may a tile's last block.

A cell is missing if it equals the fill value, or is NaN or an infinity. The lowest and highest floats are
often printed a few digits short, so if the fill value is below -3e38, every cell below -3e38 is missing,
and if it's above 3e38, every cell above 3e38 is.

The index's coordinates are rounded to six places. One that's then no more than 0.00002 from a whole
thousandth of a degree is that thousandth, for every purpose, so 45.099998474121094 is 45.1. Any other
stays as it is, even if a 32-bit float once moved it. An index in which two rows or two columns come to
the same place is refused.

The index has no size limit and is held in memory, so one that never ends would use that up.

## How sure it is

Proved, for any size of grid, limit or delay:
- **Weights.** Every latitude has a weight above zero. That the weight is the cosine is only tested.
- **Means.** A cell that's missing by the rule above changes nothing. Any other is counted once, with the
  same weight in the sum and in the total. With no cells there's no mean, and its place in the table is empty.
- **Cells.** The tiles have each cell of the index's grid once, in the index's order. A region's sum for a
  month has exactly the cells that are in its box, from all of that month's tiles, each with the value that
  the tile holds and its own latitude's weight.
- **Seasons and years.** A period has each of its calendar months once, and a winter has the December
  before its year. The periods that get rows are those that lie wholly within `--from` and `--to`. A row has
  a mean if and only if each of its months has one for that region. It's their average by days, and `cells`
  is their fewest. The periods' order and names, and naming the months left over, are only tested.
- **Baselines.** A row's baseline is the plain average of its region's means for the same period, in just
  those of the baseline's years that have one, and `years` counts them. There's none if and only if they're
  fewer than four fifths. An anomaly is empty if either figure is missing, and 0 if they print the same.
  That it's otherwise their difference is only tested.
- **What's fetched.** A tile is fetched only if some row needs its month, for its mean or its baseline. It's
  only tested that a tile is skipped if no region has a cell in it, and that the earliest absent month is
  named before any tile is requested.
- **Coordinates.** Once it's rounded to six places, a coordinate that's accepted is moved to a thousandth
  that's within 0.00002, and otherwise isn't moved. That this undoes a 32-bit float's error is only tested,
  for every thousandth from -180 to 360.
- **What's on disk.** A cached block is used, or copied from another archive's tile, if and only if it has
  this archive's SHA-256. Fetching a tile changes only the copy in its own archive's folder, or what that's
  linked to. That each archive gets its own folder, that all the others are looked in, and where a link
  leads, are only tested.
- **Downloads.** A requested range lies within its tile and overlaps no verified block. Only blocks with
  the right SHA-256 are written, each in its own place. A tile is only used once every block was found
  on disk or written. A request for a tile is tried again as a failure only if the download got no further
  or a block was wrong, and it's a success only if neither is so. Writing the Range header, that every new
  byte is taken, counting the failures up to eight, and that a download gets to its end, are only tested.
- **The limit.** A request is sent only when there's room for it in the period before. Every request is
  counted, including each one that a redirect leads to, and the HTTP library is told not to retry or
  redirect by itself. A request is saved in the history before it's sent, and stays there for the longest
  period that any run has given. A run counts all those that it reads from there.
- **Retry delays.** Once a delay has been read, from a reply or from the history, no request is sent until
  it's over. A reply's delay is saved unless the disk fails. If no delay can be read, a whole period is given
  to a reply that's known to be a 429, or that has a Retry-After and a status of 400 or above. Reading a
  number or a date, finding a date that's joined to another delay, and waiting out a delay that couldn't be
  saved, are only tested. Nothing is proved of a delay in headers that the HTTP library drops, as it does for
  a redirect whose body seems to break off, and such a delay isn't obeyed.
- **Redirects.** Whatever a Location says, the HTTP library is only ever told to call the scheme, host and
  port of `--archive`. One attempt at a file follows no more redirects than are allowed. That a loop of them
  then ends the run, rather than being tried again forever, is only tested. So are reading a Location, telling
  whether it's the archive's, what messages leave out, that `--redirects` sets the number, and that the table
  is the same as from the new address.

For all of these, reading the options and the index's JSON, the order of the checksums, the files' names and
writing the CSV are only tested.

The proofs about the limit and delays are each about one run, and take for granted that its monotonic
clock never goes back. That the next run finds the same history and reads it back, that runs take turns,
that `--limit` and `--per` reach the limiter, and that it doesn't wait too long, are only tested.

The proofs about tiles take for granted that a file holds what was written to it, and that nobody else
changes it during a run. The compiler checks that a tile isn't used after the cache's lock is released.
That the lock keeps other runs out is only tested, and it doesn't stop a program that ignores it.

Checked at run time: that the index has one checksum for each block, and that no request is counted
while the limiter is full.

Tested, against simulated archives and over a real socket: a resumed tile equals a fresh one, no
window has too many requests, and retry delays are obeyed. The tests include short, broken and
damaged answers, https, chains of redirects, kills, power cuts, failing disks, links and several archives in
one cache, and runs at the same time, and compare the means, baselines and anomalies with a plain calculation.
They go up to 10,000 requests a day, delays of years, a tile of 1,100 blocks, 127 years, and 2,592 regions,
which are timed with tiles of many shapes. They run this page's examples too. It hasn't been run against a
real archive.
