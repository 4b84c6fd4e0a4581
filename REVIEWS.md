# Reviews

## 2027-01-07, at 491c5df: no bug found

### What was tried
- About 3,800 generated histories of up to 130 operations, with respelled addresses and names such as a,
  a-b, a.b, é and a%2520, against a model written for this review. `check`, `trace` and refusals for want
  of `reuse` agreed with it, and `rules` was right and as short as possible. Exports agreed byte for byte,
  with and without the options, with DATE on the day of a retirement and on the day after.
- Bad and extreme dates, every Unicode character in an address, broken escapes, titles that hold quotes,
  control characters or the word reuse, a 40 MB title, and empty, repeated and joined histories.
- Input through a pipe or a link, a full disk, closed streams, and the program piped into itself.
- Refusals that name 1,501 and 3,001 addresses, which came out whole, and a site of 104,026 addresses.
- A copy whose Python module crashes, loses a page or misspells an address. It stopped as README.md says.
- No Apache was at hand, so exports still haven't been tried on one.

### For the owner to decide
None of these breaks a rule in SPEC.md, README.md or NOTES.md, but each could hurt a user.

1. **A comment can swallow an operation when files are joined.** If one file ends in
   `# End of the first file` with no line break, and the next is `2021-01-01 move /a /b`, then
   `cat one two | oldlinks export -` prints no line for /a and exits with 0. The same accident is refused
   after a title. Should it be after a comment? An operation that's commented out on purpose looks much
   the same.
2. **`--forget-before` keeps some lines that its ticket says to leave out.** Publish /a, /a/s and /a/h, retire
   /a/h, move /a to /b and publish /b/h. The 410 line for /a/h stays even when it's forgotten, since its
   link would otherwise reach the unrelated /b/h. This is the open question in NOTES.md.
3. **A retired page's address can be taken unseen.** Publish /a, retire it, publish another page at /a and
   move that to /b. The first page's link now leads to /b, and `check` lists nothing and exits with 0. An
   earlier ticket asked for this.
4. **Addresses that look alike count as different.** After /études has moved, /e%CC%81tudes can be published
   with no `reuse` and no finding, as README.md warns. So can /c%C2%ADs after /cs has moved, which it
   doesn't. That's a soft hyphen, which can come unseen with pasted text and is printed with no escape. A
   word joiner, `%E2%81%A0`, is printed that way too.
5. **A large site with many moves takes longer than README.md's example,** which is 6 minutes for `check` and
   2 for `rules` on 20,000 pages. Just publishing 20,160 pages took 9 and 3 minutes here. With 4,800 changes
   after that (test/large.py's site with 960 departments), `check` took 30 minutes and `export` took 9.
   That fits "operations times addresses". Is half an hour still acceptable?
6. **Two limits that README.md gives can hide a live page, with no warning when they arise.** `rules` printed
   `/a/* -> /a/old/*` while /a was live, which is safe only on the kind of server that README.md describes.
   And `export` printed `^/a/?$` while /a%0A was live, which is safe only with Apache's recent defaults.

## 2027-01-07, at 39fe34e: a second review, no bug found

### What was tried
This one looked where the review above didn't, mostly with a release built as README.md says.

- Every site that up to six operations can leave, with two names and three levels: 8,483 sites, not counting
  mirror images. Their exports, with and without `--forget-before`, were matched by PCRE2, the library that
  Apache uses, with names such as `c++` and `(c|[x]{2})^`. Rules 8 and 9 of NOTES.md held for each request.
- Chains of 20 and 21 redirects, a page merged into its parent, and a whole site inside one of its folders.
- The example history cut short at every byte, a history in UTF-16, and one emptied while three runs used it.
- Signals during a replay and during output, Python's process killed, a pause of 35 seconds and a slow
  reader. No interrupted run exited with 0 or left Python running.
- Running it through a link, from a moved folder, with no environment and with a stray webtree.py on
  PYTHONPATH. Odd file names, and repeated, empty and misplaced options.
- 40 renames of 1,000 pages, 2,000 pages merged in a chain and a site 400 levels deep, each under a minute.
  Long addresses with `%20` took twice as long as without, as README.md says.
- There was still no Apache to try.

### For the owner to decide
These are new, and the six above still stand. None was seen to break a rule. In 2 and 3, the program's output
was seen, but what Apache or a browser would do with it wasn't.

1. **A history that's cut short can retire a whole department.** The first 1,080 bytes of
   examples/university.history end in `retire /biology`, where the line was `retire /biology/herbarium`.
   `export` prints `RedirectMatch 410 "^/biology(/.*)?$"` and exits with 0. An empty input, as from a failed
   pipe, gives an empty export and 0 too. So README.md's advice, to replace Apache's file only after a success,
   doesn't help. Should a last line with no line break, or a history with no operations, be refused?
2. **An old index.html may break its folder's live page.** Publish /a and /a/index.html, and merge the second
   into the first. `export` prints `RedirectMatch 301 "^/a/index\.html/?$" "/a"`, and `check` finds nothing.
   That's right for the server in rule 8. But as far as we know, Apache serves a real folder by asking itself
   for /a/index.html (`DirectoryIndex`), so /a would loop. Include this in a trial.
3. **Moving a page back may loop in a browser that remembers the 301.** After `move /a /b`, the export sends /a
   to /b. After `move /b /a`, the next one sends /b to /a, with no warning. The example's /classics does this.
   README.md recommends `--temporary` only for a trial.
4. **An unrelated operation can take away the redirects of unlisted files.** Publish /a and /a/s, and move /a to
   /b. The folder line carries /a/form.pdf along. Now retire /b/s. On the tie, /a gets an exact line, so
   /a/form.pdf matches none. A moved page with no children never gets a folder line. The Python module
   redirects the file in both cases, and `check` doesn't try it, as it was never published.
5. **`trace` doesn't show what an export does with an address that was never published.** With the line
   `"^/a(/.*)?$" "/b$1"`, it prints `new: /a/typo (not found)`, though that line sends it to /b/typo. README.md
   gives this limit under `export` and "What's proved", but someone who tests links with `trace` may miss it.
