# Notes

## Open questions
None.

## Rules that must always hold
1. I never download again what was verified in my cache, whichever archives I use in between. That doesn't
   cover a block that its own archive has since revised, as when `/latest` moves on to a new release.
2. A tile is byte for byte what a fresh download gives, however often it was resumed or its connection
   broke, and an archive's means come only from bytes that match that archive's own checksums.
3. A missing cell adds to neither the weighted sum nor the total weight, and isn't counted.
4. No data is never taken for zero. A region whose cells are all missing has no mean, a season or a year
   never gets one from only some of its months, and a year with no mean isn't part of a baseline.
5. No cell's weight is negative, even at the poles.
6. The archive never gets more requests from me in any window than its limit allows, even if I stop
   a run and start another. README.md says which runs count as mine.
7. Once the program has read a delay, the archive hears nothing until it's over, not even a request that a
   redirect leads to.
8. No tile is requested that no row needs.
9. I get the same table through a redirect as from the new address itself.
10. No request goes to a scheme, host or port that I didn't name.
11. A loop of redirects always ends, and so does a download that's getting nowhere.

## Other rules

### The table
- Rows come region by region, in the order given, and then in order of time. A region that has no cell's
  center in it gets its rows too, with no mean and 0 cells. Two regions can't share a name.
- The fill value and 3e38 are compared with the cells as 32-bit floats, so a value that prints as 3e+38 isn't
  above 3e38. A fill value that's too large for a 32-bit float, such as -3.403e+38, is beyond 3e38 like any other.
- A mean, a baseline and an anomaly are printed to the precision of a 32-bit float, as the cells are, and
  nothing is rounded before that. An anomaly that's too large for a 32-bit float is printed as a 64-bit one.
- The winter of 0000 needs -0001-12, which no index has.
- If anything fails, no table is printed.

### The limit and retry delays
- Every run reads the index afresh, which costs one request, so it needs the archive even when all
  its tiles are on disk.
- Requests are made one at a time. Each counts from when it was answered or given up, for `--per` plus a
  tenth of it, or plus a second if that's less.
- A host is the same in any case and with or without a final dot, and so is an IP address however it's
  written. That goes for the limit, the cache and a redirect's Location.
- Runs that share a host's limit take turns, as do runs for one variable in one cache.
- From one run to the next the limit relies on the computer's date. A damaged history of requests stops the
  run, rather than being taken for an empty one.
- If a reply names several delays, in Retry-After headers of their own or joined by commas, the longest
  counts. That goes for dates as well as seconds, and a part that can't be read is passed over, so
  `2, soon` waits 2 seconds.

### Failures
- A 408, 425, 429 or 5xx, a minute's silence, a broken connection and a wrong checksum are failures, after which
  a file is asked for again. It's given up at the eighth since a block was last verified. A redirect isn't one,
  unless its body breaks off.
- A request for a tile that breaks or falls silent after bringing bytes that the run lacked isn't a failure. The
  rest is asked for at once, as after a short reply, and the earlier failures still count. An index can't be
  resumed, so each of its breaks is a failure.
- A reply with no length ends when its connection closes, over https too, with or without TLS's close_notify.
  An index that comes that way and isn't JSON is taken for a broken connection.

### Redirects
- A Location may give or leave out the default port. The request goes to the host as `--archive` spells it,
  without any user name, password or fragment from the Location. A Location that gives no path doesn't
  inherit a query.
- A Location that's empty, or two that differ, can't be read. One that can't be read is never printed.
- A redirect exits with 1 and names the file if the HTTP library won't send it. That's so if its path has
  `%00`, if its path hides a `.` or `..` part, as `/a/..;/b` and `/a%2F..%2Fb` do, or if its path begins with
  `//` and the host of `--archive` ends with a dot.

### The cache and its links
- A file in the cache may be incomplete or have gaps until a run that needs it has succeeded. A block
  that had only partly arrived when a run ended is fetched again from its start.
- A run that lacks a block stops if another archive's copy of that tile is there but can't be read,
  rather than download what it may already have.
- A link that stays in the cache is followed. One that goes above the cache leads out, even if it comes back. So
  does an absolute one, unless it begins with the cache's real path, or with the cache as given, from `$PWD`.
- If this archive's own tile is a link to something absent within the cache, the tile is written there. If the
  folder for that is absent too, the run names the link and exits with 3.
- If `--cache` names a link inside ./tiles that leads out of it, or HOST.json is a link out of the state folder,
  the run exits with 3.
