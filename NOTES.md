# Notes

## Rules that must always hold
1. A live page always wins over a redirect from the same address.
2. Every new redirect reaches a live page in one step, except where an exported folder line catches an
   address that was never published.
3. An old address follows its original page until someone deliberately reuses it or retires the page.
4. A link to a retired page never lands on some other page, unless one is put at that very address.
5. After each operation, every address ever published is tried against both sets of redirects, and no
   loop, dead end or differing destination goes unreported.
6. Writing an address in another of its spellings never changes an answer, and any address that's
   printed reads back as itself. Only the lines of an export use Apache's spelling instead.
7. `check` lists every address that an operation takes from a page that's still live, and no other, as
   reused.
8. On a server that only obeys the first matching line of an export, no live page matches any line, and
   every old address gets its right answer in one step, with or without a slash at its end. That's a
   redirect to where its page is now, or 410 if the page was retired. With `--forget-before DATE`, an
   address whose page was retired before DATE may match no line instead, but it's never redirected.
9. On that server no request is redirected for ever, even for an address that was never published.
10. A history that's cut off inside a line is always refused, with exit code 2 and nothing on standard
    output.

## Other rules
- A last line without its LF is reported before any other fault, even if it's only spaces or a byte-order
  mark. Between two lines, any kind of line break but LF or CR LF is refused.
- A comment takes a whole line. A title runs from its line's first quote to the last, so it may hold
  quotes, but it's refused if it holds a dated operation. In a title or a comment, that's three words: one
  that ends with a valid date, then `publish`, `move`, `merge` or `retire`, and then one that begins with `/`.
- An address has at least one name, so the home page can't be changed or merged into. A slash at the end is
  dropped, and a name can't be empty.
- Besides the invisible characters in README.md, a name can hold a control character, a direction mark, `"`,
  `#`, `*`, `?`, `/`, `%` or a space of any kind, including a no-break one, only as escapes. A `+` is no space.
- A page is published or moved only to a free address, directly below a live page or the home page.
- In a merge, pages with the same name are merged too, at every level. The page that was already there
  keeps its title. The other isn't retired: it lives on as that survivor, which its addresses follow.
- One `reuse` covers every address that its operation takes, and is harmless if there are none. A page needs
  none to go back to an old address of its own. A reused address follows its new page, and doesn't go back
  if that's retired. A reuse doesn't change `check`'s summary, and `rules` and `trace` don't list it.
- A refused operation ends the replay. What `check` has printed by then stands, with no summary.
- Minutes for 20,000 pages are an acceptable price for checking the whole tree after each operation, which
  every command does.
- A loop is a redirect back to an address already visited, or more than 20 in a row, as in a browser.
- A dead end is a redirect that ends at no page, even for a retired one, or no answer for a live page.
  A retired page's address that's simply not found is no fault.
- `rules` uses exact rules if a whole-folder one would save no lines. No rule names the home page, so pages
  that move up to the top can't share one such as `/a/* -> /*`.
- In an export an old address gets one line at most. From the top down, it gets none if the nearest folder
  line above it gives its right answer. Otherwise it gets a folder line if it and all below it then need
  fewer lines, and an exact line if not. Either kind gives its own address's right answer.
- An export is sorted name by name, on the bytes of the one spelling, with an address after all that are
  below it: /a/b, /a, /a-b.
- A pattern has the address's escapes decoded once. ASCII letters, digits, `/`, `-`, `_` and `~` stand as
  they are, a dot is `\.`, and any other byte is `\x` with two capital hex digits. A target is in its one
  spelling, but with a space for `%20` and `%` for `%25`.
- `export` refuses an unsafe address under any options, even if it's forgotten, and one with `%2F` even if
  no address is old. A target with an escaped soft hyphen or the like is unsafe too. It names each once, on
  a line of its own, in the order in which they were first published.
- `--forget-before DATE` forgets an address if the last page that it held, or that page's survivor, was
  retired before DATE, alone or with a page above. It only leaves lines out, and never respells or reorders
  the rest. A bad DATE is refused before the replay starts.
- `export` prints its warnings after its lines, in their order, with each address in its one spelling. A line
  that's left out gets none, and nor does /Index.html, since letter case matters.
