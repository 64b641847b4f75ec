# Reviews

## 2027-01-07, at ae76bc4

I ran the built program against made-up archives over real sockets, with http and https. I tried about 100
odd Locations, relative chains, ten spellings of the host, malformed and cut replies, retry delays, fill
values, `/latest` moving between runs and during one, a linked cache, a full disk for the table, and 120 runs,
three at a time, that were killed at random. I compared 200 random grids, behind redirects and with damaged
caches, with a separate calculation of the seasons, years and baselines. The largest runs were 85 years of
16 tiles, 2,000 regions, and a block of 104 MB. I saw no wrong figure, no request to another server, and no
window over the limit, apart from the gaps below.

Both bugs use the ticket's archive and options: the row is `a,2020-01,2,2`.

### Bug 1: over https, a whole redirect or index that has no Content-Length is refused
- **Input.** `--archive https://localhost:PORT/latest`, with SSL_CERT_FILE naming the test's authority. Each
  `/latest/FILE` answers `HTTP/1.0 302 Found`, `Location: /v2/FILE` and a blank line, and closes the connection
  without TLS's close_notify. Python's `http.server` does just that for `send_response(302)`,
  `send_header("Location", …)` and `end_headers()`.
- **Right answer.** The row. The ticket has a 302 followed, with the same table as from the new address, and
  `--archive …/v2` prints it. Nothing of the reply is missing. curl and Python follow it, and so does
  tilefetch over http.
- **What it did.** It asked for `/latest/t2m/index.json` eight times in about 90 s, never asked for `/v2`, and
  exited with 1: "responded with 302, but its body only ended because the connection closed, … (to accept
  that, set Request.allow_close_delimited) (after 8 attempts)". That doesn't say where the file went, and a
  user can't follow its advice. With `Retry-After: 120` on the 302, all eight requests still came within 96 s,
  though SPEC.md has any delay obeyed.
- **The index too.** If that server sends a whole, valid index as a 200 with no length, the run fails in the
  same way. NOTES.md takes such an index for a broken connection only if it isn't JSON. A tile that's sent
  that way is accepted.

### Bug 2: some paths on the archive's own server aren't followed
Both inputs are rare. The ticket says "to any path", and NOTES.md excepts only a hidden `.` or `..`.
- **Input.** `--archive http://localhost.:PORT/latest`, where each `/latest/FILE` answers 302 with
  `Location: http://localhost.:PORT//v2/FILE`.
- **Right answer.** The row, which `--archive http://localhost.:PORT//v2` prints. So does the same redirect
  with `--archive http://localhost:PORT/latest`, and NOTES.md calls those one host.
- **What it did.** It exited with 1: "not sent, because it's invalid: the address is invalid: its host ends
  with a dot". The last session's closing note mentions this, but README.md and NOTES.md don't.
- **Also.** `Location: /a%00b` exits with 1, and tells the user to call `web.path_safe`.

### For the owner to decide
README.md or NOTES.md names each of the first four, and each could hurt a user.
1. **A delay can be lost with a damaged reply.** A 302 with all of its headers, `Retry-After: 120` and a body
   that's cut short was asked again after 0.9 s, and eight times in 86 s, and never followed. A 503 that's cut
   in the same way is obeyed. A 429 with `Retry-After: 120` whose headers are cut off, or have a malformed
   length, was asked again in under a second, with `--per 10s`. A strict archive might ban the user.
2. **The limit can be passed.** With `--limit 2 --per 1h`, a run at `127.0.0.1` and one at `localhost` sent one
   server three requests at once. A run with a longer `--per` than any before can't count older requests.
3. **A release is overwritten when `/latest` moves on.** I ran `/latest` while it led to `/v2`, again when it
   led to `/v3`, and then ran `/v2`, whose tile was downloaded a second time. README.md allows that for a
   revised tile, but rule 1 in NOTES.md reads as if it couldn't happen.
4. **A path that hides a dot segment,** such as `/a/..;/b`, exits with 1 and doesn't name the address.
5. **A long `--per` makes a large run slow, and writes a lot to disk.** 85 years of 16 tiles behind one
   redirect is 32,642 requests for 266 MB. With `--limit 100000`, that took 70 s and wrote 1.4 GB with
   `--per 1s`, but 202 s and 32 GB with `--per 24h`. A real network would hide most of the extra time.
6. **A password with an unescaped slash can be printed.** `Location: http://ann:12/hush@other/v` is named in
   full. Strictly, that's a host, a port and a path, so I don't count it as a bug.

## 2027-01-07, a second review, at 0eb9448

I ran the built program against made-up archives over real sockets, and looked where the first review didn't:
- About 100 odd options, addresses and region names, and 24 odd indexes and sets of cell values.
- Chunked, compressed, interim, stalled and reset replies, a tile that took 336 s to arrive, eight forms of
  Retry-After, throttles over https with no length, Go's file server over https, and bad certificates.
- Stray files and links in the cache, a cache inside another, files removed or replaced during a run, a limit
  on a file's size, closed standard streams, and three signals at three moments each.
- Saved histories just under, at and over limits of 1 to 100,000, with periods of an hour to a year.
- Indexes of up to 202 MB, up to 16,200 regions, and one grid cut into tiles in several ways.

I saw no panic, no window over the limit, and no wrong figure for cells that the index described exactly. The
code hasn't changed since the first review, so its two bugs are still open. I didn't check what README.md
calls proved.

### Bug 3: many regions take minutes if the tiles are bands of latitude
- **Input.** The demo archive's grid of 721 by 1,440 cells, with `tile_rows` 10, `tile_columns` 1440 and
  `block_size` 65536, for 1991-01 to 2020-12. Every tile is in the cache already. The regions are the globe's
  2,592 boxes of 5 degrees, `rS_W=S,S+4.75,W,W+4.75`, as for a comparison with a coarser record.
- **Right answer.** The table in well under a minute. No cell is in two boxes. One region for the whole globe
  takes 8 s from the same cache, and the same boxes take 19 s if the tiles are 361 by 720.
- **What it did.** It took 240 s, with no request but the index's. With `tile_rows` 1, a single year took
  64 s, against 1.6 s for the globe. With `tile_rows` 10 and 16,200 boxes of 2 degrees, a year took 41 s.

### Bug 4: a stray link in a variable's folder stops every download
- **Input.** The ticket's archive and options, with `--archive` at `/v2`. First run `mkdir -p tiles/t2m`,
  `touch README` and `ln -s ../../README tiles/t2m/README`. A link to an empty folder outside the cache does the
  same, and so does one to an outside path that doesn't exist, as on a disk that isn't mounted.
- **Right answer.** The row `a,2020-01,2,2`, as with a plain stray file or an empty folder there. NOTES.md has a
  run stop if another copy of the tile "is there but can't be read", and here there's no such copy.
- **What it did.** It exited with 3 before it requested the tile: "tiles/t2m/README/2020-01/0.f32: access is
  denied". It also advised editing package.stet or using `Path.any_links`, which a user can't do.

### For the owner to decide
7. **No part of the cache can be moved to another disk and linked back.** If `tiles/t2m`, an archive's folder,
   a month or a tile is a link to somewhere outside the cache, the run exits with 3 as in bug 4, even if every
   tile is intact. A link for the whole cache works. That may be wanted, but README.md doesn't say so.
8. **A download that's getting somewhere can be given up, and then never ends.** A tile of 1,040,000 bytes was
   one block, and the connection broke after each 100 KB. Each request went on from the last, but the run gave
   up at the eighth, with 800 KB in hand. The next run began at byte 0 and failed in the same place. NOTES.md
   gives both rules. Whole replies of 100 KB each do finish.
9. **A retry date that doesn't end in `GMT` is cut to one period.** A 429 whose Retry-After was ten minutes ahead,
   and ended in `UTC` or `+0000` or was in ISO form, was asked again two or three times in 6 s, with `--per 1s`.
   Nothing said that a delay couldn't be read. HTTP doesn't allow those forms, but they're an easy slip for a
   server, and NOTES.md's whole period may be far less than it asked for.
10. **One archive's delay holds up its mirror.** While one run waited out `Retry-After: 86400`, a run for the same
    variable and cache at another host sent nothing, and said "waiting for another run to finish". NOTES.md
    has them take turns, but this turn lasts a day unless the first run is stopped.
11. **A tile that's replaced during its download is deleted.** I renamed an intact copy over it, as rsync would.
    The run exited with 3, "no such file or folder", and the intact copy was gone. README.md takes for granted
    that nobody else changes a tile during a run.
12. **A fill value that's a digit short is averaged in, with no warning.** With `"fill_value": -3.402823e+38`
    and cells of 1, 3 and the lowest 32-bit float, the mean was -1.1342745e+38 from 3 cells. The index is at
    fault, but seven digits is a common way to print that number. A bare `NaN` or `null` as the fill value is
    refused, while `"NaN"` works.
