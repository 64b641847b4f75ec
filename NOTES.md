# Notes

## Open questions
- **Which archive?** SPEC.md names no archive, protocol or file format. The program expects an index
  for each variable and tiles of plain 32-bit floats, one value per cell and month. A real archive
  that serves NetCDF or GRIB, or hourly values, would need another reader.
- **What is the archive's limit?** SPEC.md gives no number, so the researcher has to state it.
- **What is the mean of a region whose only data is on a pole?** The cosine there is zero, which
  would make the mean 0/0. The program gives those cells' plain mean.
- **What if the archive may have asked for a delay that the program never saw?** The HTTP library gives
  no headers for a reply whose headers are cut off, far too large or have a malformed length, nor for a
  redirect whose body breaks off. It gives a refusal's only once its body has ended or been silent for a
  minute, and a run may be killed before then. The program carries on as if no delay was named, which
  falls short of rule 7. It could wait a whole period instead, but a Ctrl-C might then cost a day.
- **Is there a longest delay worth obeying?** One mistaken Retry-After of years stops every run until the
  researcher removes the host's history. A run could refuse to start, and say so, past some length.
- **Whose limit is it?** It's kept for each host and state folder. So an archive's aliases, its IP address,
  a second computer, or a relative `XDG_STATE_HOME` in another working folder each get the whole limit
  again. An option that names the account could join those on one computer.
- **Should a longer `--per` than ever before count older requests?** They're forgotten by then, so its
  first period may go over the limit. Keeping a year of them would slow every request.
- **How large may an index be?** There's no limit, so an archive that never stops sending one would use up
  the memory.

## Rules that must always hold
1. I never download again what was verified in my cache, whichever archives I use in between.
2. A tile that was resumed is byte for byte what a fresh download gives, and an archive's means come
   only from bytes that match that archive's own checksums.
3. A missing cell adds to neither the weighted sum nor the total weight, and isn't counted.
4. A region whose cells are all missing has no mean, rather than zero.
5. No cell's weight is negative, even at the poles.
6. The archive never gets more requests from me in any window than its limit allows, even if I stop
   a run and start another.
7. When the archive asks me to wait, it hears nothing from me until that time is over.

## Other rules
- NaN and the infinities are missing cells too, whatever the fill value is.
- A region that has no cell's center in it gets a row with no mean and 0 cells.
- Rows come region by region, in the order given, and then by month. Two regions can't share a name.
- A mean is printed to the precision of a 32-bit float, as the cells are.
- If any month isn't in the index, no tile is fetched. If anything fails, no table is printed.
- Every run reads the index afresh, which costs one request, so it needs the archive even when all
  its tiles are on disk.
- A run that lacks a block stops if another archive's copy of that tile is there but can't be read,
  rather than download what it may already have.
- A file in the cache may be incomplete or have gaps until a run that needs it has succeeded. A block
  that had only partly arrived when a run ended is fetched again from its start.
- Requests are made one at a time. Each counts from when it was answered or given up, for the period
  plus a tenth of it, or plus a second if that's less.
- The limit is kept for each host name, in any case and with or without a final dot, or IP address,
  however it's written, among the runs that share a state folder. Such runs take turns, as do runs for
  one variable in one cache. From one run to the next it relies on the computer's date.
- Archives on one host count each other's requests, which are remembered for the longest `--per` that
  any run has given for that host. A run with a longer one than that can't count older requests.
- A retry delay is obeyed however long it is, by later runs too, though the HTTP library reads one of
  over 31 years as 31 years. If it can't be saved, the run says so and waits it out before it fails.
  A later run can't know of a delay if the run was killed then, or while the reply was still arriving.
- If a reply names several delays, in Retry-After headers of their own or joined by commas, the longest
  counts. That goes for dates as well as seconds, and a part that can't be read is passed over.
- A reply that names no delay that can be read is given a whole period if it's a 429, or if it has a
  Retry-After and its status is 400 or above. Any other holds nothing back.
- After a 408, 425, 429 or 5xx, a minute's silence, a broken connection or a wrong checksum, it tries
  again. It gives up on a file at the eighth such failure since a block was last verified.
- An index that comes with no length and isn't JSON is taken for a broken connection.
- Redirects aren't followed.
- A damaged history of requests stops the run, rather than being taken for an empty one.
