# Reviews

## 2027-01-07, at ae76bc4

I ran the built program against made-up archives over real sockets, with http and https. I tried about 100
odd Locations, relative chains, ten spellings of the host, malformed and cut replies, retry delays, fill
values, `/latest` moving between runs and during one, a linked cache, a full disk for the table, and 120 runs,
three at a time, that were killed at random. I compared 200 random grids, behind redirects and with damaged
caches, with a separate calculation of the seasons, years and baselines. The largest runs were 85 years of
16 tiles, 2,000 regions, and a block of 104 MB. I saw no wrong figure, no request to another server, and no
window over the limit, apart from the gaps below.

Both bugs use the ticket's archive and options: the row is `a,2020-01,2,2`.

### Bug 1: over https, a whole redirect or index that has no Content-Length is refused
- **Input.** `--archive https://localhost:PORT/latest`, with SSL_CERT_FILE naming the test's authority. Each
  `/latest/FILE` answers `HTTP/1.0 302 Found`, `Location: /v2/FILE` and a blank line, and closes the connection
  without TLS's close_notify. Python's `http.server` does just that for `send_response(302)`,
  `send_header("Location", …)` and `end_headers()`.
- **Right answer.** The row. The ticket has a 302 followed, with the same table as from the new address, and
  `--archive …/v2` prints it. Nothing of the reply is missing. curl and Python follow it, and so does
  tilefetch over http.
- **What it did.** It asked for `/latest/t2m/index.json` eight times in about 90 s, never asked for `/v2`, and
  exited with 1: "responded with 302, but its body only ended because the connection closed, … (to accept
  that, set Request.allow_close_delimited) (after 8 attempts)". That doesn't say where the file went, and a
  user can't follow its advice. With `Retry-After: 120` on the 302, all eight requests still came within 96 s,
  though SPEC.md has any delay obeyed.
- **The index too.** If that server sends a whole, valid index as a 200 with no length, the run fails in the
  same way. NOTES.md takes such an index for a broken connection only if it isn't JSON. A tile that's sent
  that way is accepted.

### Bug 2: some paths on the archive's own server aren't followed
Both inputs are rare. The ticket says "to any path", and NOTES.md excepts only a hidden `.` or `..`.
- **Input.** `--archive http://localhost.:PORT/latest`, where each `/latest/FILE` answers 302 with
  `Location: http://localhost.:PORT//v2/FILE`.
- **Right answer.** The row, which `--archive http://localhost.:PORT//v2` prints. So does the same redirect
  with `--archive http://localhost:PORT/latest`, and NOTES.md calls those one host.
- **What it did.** It exited with 1: "not sent, because it's invalid: the address is invalid: its host ends
  with a dot". The last session's closing note mentions this, but README.md and NOTES.md don't.
- **Also.** `Location: /a%00b` exits with 1, and tells the user to call `web.path_safe`.

### For the owner to decide
README.md or NOTES.md names each of the first four, and each could hurt a user.
1. **A delay can be lost with a damaged reply.** A 302 with all of its headers, `Retry-After: 120` and a body
   that's cut short was asked again after 0.9 s, and eight times in 86 s, and never followed. A 503 that's cut
   in the same way is obeyed. A 429 with `Retry-After: 120` whose headers are cut off, or have a malformed
   length, was asked again in under a second, with `--per 10s`. A strict archive might ban the user.
2. **The limit can be passed.** With `--limit 2 --per 1h`, a run at `127.0.0.1` and one at `localhost` sent one
   server three requests at once. A run with a longer `--per` than any before can't count older requests.
3. **A release is overwritten when `/latest` moves on.** I ran `/latest` while it led to `/v2`, again when it
   led to `/v3`, and then ran `/v2`, whose tile was downloaded a second time. README.md allows that for a
   revised tile, but rule 1 in NOTES.md reads as if it couldn't happen.
4. **A path that hides a dot segment,** such as `/a/..;/b`, exits with 1 and doesn't name the address.
5. **A long `--per` makes a large run slow, and writes a lot to disk.** 85 years of 16 tiles behind one
   redirect is 32,642 requests for 266 MB. With `--limit 100000`, that took 70 s and wrote 1.4 GB with
   `--per 1s`, but 202 s and 32 GB with `--per 24h`. A real network would hide most of the extra time.
6. **A password with an unescaped slash can be printed.** `Location: http://ann:12/hush@other/v` is named in
   full. Strictly, that's a host, a port and a path, so I don't count it as a bug.
