# Reviews

## 2027-01-07, at 491c5df: no bug found

### What was tried
- About 3,800 generated histories of up to 130 operations, with respelled addresses and names such as a,
  a-b, a.b, é and a%2520, against a model written for this review. `check`, `trace` and refusals for want
  of `reuse` agreed with it, and `rules` was right and as short as possible. Exports agreed byte for byte,
  with and without the options, with DATE on the day of a retirement and on the day after.
- Bad and extreme dates, every Unicode character in an address, broken escapes, titles that hold quotes,
  control characters or the word reuse, a 40 MB title, and empty, repeated and joined histories.
- Input through a pipe or a link, a full disk, closed streams, and the program piped into itself.
- Refusals that name 1,501 and 3,001 addresses, which came out whole, and a site of 104,026 addresses.
- A copy whose Python module crashes, loses a page or misspells an address. It stopped as README.md says.
- No Apache was at hand, so exports still haven't been tried on one.

### For the owner to decide
None of these breaks a rule in SPEC.md, README.md or NOTES.md, but each could hurt a user.

1. **A comment can swallow an operation when files are joined.** If one file ends in
   `# End of the first file` with no line break, and the next is `2021-01-01 move /a /b`, then
   `cat one two | oldlinks export -` prints no line for /a and exits with 0. The same accident is refused
   after a title. Should it be after a comment? An operation that's commented out on purpose looks much
   the same.
2. **`--forget-before` keeps some lines that its ticket says to leave out.** Publish /a, /a/s and /a/h, retire
   /a/h, move /a to /b and publish /b/h. The 410 line for /a/h stays even when it's forgotten, since its
   link would otherwise reach the unrelated /b/h. This is the open question in NOTES.md.
3. **A retired page's address can be taken unseen.** Publish /a, retire it, publish another page at /a and
   move that to /b. The first page's link now leads to /b, and `check` lists nothing and exits with 0. An
   earlier ticket asked for this.
4. **Addresses that look alike count as different.** After /études has moved, /e%CC%81tudes can be published
   with no `reuse` and no finding, as README.md warns. So can /c%C2%ADs after /cs has moved, which it
   doesn't. That's a soft hyphen, which can come unseen with pasted text and is printed with no escape. A
   word joiner, `%E2%81%A0`, is printed that way too.
5. **A large site with many moves takes longer than README.md's example,** which is 6 minutes for `check` and
   2 for `rules` on 20,000 pages. Just publishing 20,160 pages took 9 and 3 minutes here. With 4,800 changes
   after that (test/large.py's site with 960 departments), `check` took 30 minutes and `export` took 9.
   That fits "operations times addresses". Is half an hour still acceptable?
6. **Two limits that README.md gives can hide a live page, with no warning when they arise.** `rules` printed
   `/a/* -> /a/old/*` while /a was live, which is safe only on the kind of server that README.md describes.
   And `export` printed `^/a/?$` while /a%0A was live, which is safe only with Apache's recent defaults.
