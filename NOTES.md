# Notes

## Open questions
None.

## Rules that must always hold
1. I never download again what was verified in my cache, whichever archives I use in between. That doesn't
   cover a block that its own archive has since revised, as when `/latest` moves on to a new release.
2. A tile is byte for byte what a fresh download gives, however often it was resumed or its connection
   broke, and an archive's means come only from bytes that match that archive's own checksums.
3. A missing cell adds to neither the weighted sum nor the total weight, and isn't counted.
4. A region whose cells are all missing has no mean, rather than zero.
5. No cell's weight is negative, even at the poles.
6. The archive never gets more requests from me in any window than its limit allows, even if I stop
   a run and start another. README.md says which runs count as mine.
7. Once the program has read a delay, the archive hears nothing until it's over.
8. A season or a year never gets a mean from only some of its months.
9. A month or year with no mean is never taken for zero, in a period or in a baseline.
10. No tile is requested that no row needs.
11. I get the same table through a redirect as from the new address itself.
12. No request goes to a scheme, host or port that I didn't name.
13. A loop of redirects always ends, and so does a download that's getting nowhere.

## Other rules
- The fill value and 3e38 are compared with the cells as 32-bit floats, so a value that prints as 3e+38 isn't
  above 3e38. A fill value that's too large for a 32-bit float, such as -3.403e+38, is beyond 3e38 like any other.
- A region that has no cell's center in it gets a row with no mean and 0 cells.
- Rows come region by region, in the order given, and then in order of time. Two regions can't share a name.
- A winter belongs to the year of its January. Only periods that lie wholly within `--from` and `--to` get
  rows. The months left over are named on standard error, and it's a wrong option if no period is whole.
- A period's mean is the average of its monthly means, weighted by their days, and its `cells` is the
  fewest that any of them used.
- A baseline is the plain average of the same period's means in those of its years that have one. It's
  empty if they're fewer than four fifths of its years, and an anomaly is empty if either figure is.
- A mean, a baseline and an anomaly are printed to the precision of a 32-bit float, as the cells are, and
  nothing is rounded before that. If the mean and the baseline print the same, the anomaly is 0. An anomaly
  that's too large for a 32-bit float is printed as a 64-bit one.
- If a month that some row needs isn't in the index, the earliest is named and no tile is fetched. The
  winter of 0000 needs -0001-12, which no index has. If anything fails, no table is printed.
- Every run reads the index afresh, which costs one request, so it needs the archive even when all
  its tiles are on disk.
- A run that lacks a block stops if another archive's copy of that tile is there but can't be read,
  rather than download what it may already have.
- If this archive's own tile is a link to something absent within the cache, the tile is written there. If the
  folder for that is absent too, the run names the link and exits with 3.
- A link that stays in the cache is followed. One that goes above the cache leads out, even if it comes back. So
  does an absolute one, unless it begins with the cache's real path, or with the cache as given, from `$PWD`.
- If `--cache` names a link inside ./tiles that leads out of it, or HOST.json is a link out of the state folder,
  the run exits with 3.
- A file in the cache may be incomplete or have gaps until a run that needs it has succeeded. A block
  that had only partly arrived when a run ended is fetched again from its start.
- Requests are made one at a time. Each counts from when it was answered or given up, for the period
  plus a tenth of it, or plus a second if that's less.
- A host is the same in any case and with or without a final dot, and so is an IP address however it's
  written. Runs that share a host's limit take turns, as do runs for one variable in one cache. From one
  run to the next the limit relies on the computer's date.
- If a reply names several delays, in Retry-After headers of their own or joined by commas, the longest
  counts. That goes for dates as well as seconds, and a part that can't be read is passed over, so
  `2, soon` waits 2 seconds.
- A reply that names no delay that can be read is given a whole period if it's a 429, or if it has a
  Retry-After and its status is 400 or above. Any other holds nothing back.
- After a 408, 425, 429 or 5xx, a minute's silence, a broken connection or a wrong checksum, it tries
  again. It gives up on a file at the eighth such failure since a block was last verified.
- A request for a tile that breaks or falls silent after bringing bytes that the run lacked isn't a failure. The
  rest is asked for at once, as after a short reply, and the earlier failures still count. An index can't be
  resumed, so each of its breaks is a failure.
- A reply with no length ends when its connection closes, over https too, with or without TLS's close_notify.
  An index that comes that way and isn't JSON is taken for a broken connection.
- Each redirect that's followed is another request, so it waits for the limit and for any retry delay. It
  isn't one of the eight failures, but a redirect whose body breaks off is a broken connection.
- A redirect may spell the host in any of the ways above, and give or leave out the default port. The request
  goes to the host as `--archive` spells it, without any user name, password or fragment from the Location.
- A redirect has only the query that its own Location gives, even if that gives no path.
- A redirect exits with 1 and names the file if the HTTP library won't send it. That's so if its path has
  `%00`, if its path hides a `.` or `..` part, as `/a/..;/b` and `/a%2F..%2Fb` do, or if its path begins with
  `//` and the host of `--archive` ends with a dot.
- A Location that's empty, or two that differ, can't be read. One that can't be read is never printed.
- A damaged history of requests stops the run, rather than being taken for an empty one.
