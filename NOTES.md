# Notes

## Open questions about the spec
None.

## Rules that must always hold
1. A live page always wins over a redirect from the same address.
2. Every new redirect reaches a live page in one step, except where an exported folder line catches an
   address that was never published.
3. An old address follows its original page until someone deliberately reuses it or retires the page.
4. A link to a retired page never lands on some other page, unless one is put at that very address.
5. After each operation, every address ever published is tried against both sets of redirects, and no
   loop, dead end or differing destination goes unreported.
6. Writing an address in another of its spellings never changes an answer, and any address that's
   printed reads back as itself. Only the lines of an export use Apache's spelling instead.
7. `check` lists every address that an operation takes from a page that's still live, and no other, as
   reused.
8. On a server that only obeys the first matching line of an export, no live page matches any line, and
   every old address gets its right answer in one step, with or without a slash at its end. That's a
   redirect to where its page is now, or 410 if the page was retired. With `--forget-before DATE`, an
   address whose page was retired before DATE may match no line instead, but it's never redirected.
9. On that server no request is redirected for ever, even for an address that was never published.
10. A history that's cut off inside a line is always refused, with exit code 2 and nothing on standard
    output.

## Other rules
- A history's lines end with LF or CR LF. Any other kind of line break between two lines is refused.
- A last line without its LF is reported before any other fault, even if it's only spaces or a byte-order
  mark.
- A comment takes a whole line. A title runs from its line's first quote to the last, so it may hold
  quotes, but it's refused if it holds a dated operation, as when a line break has been lost.
- In a title or a comment, a dated operation is three words: one that ends with a valid date, then
  `publish`, `move`, `merge` or `retire`, and then one that begins with `/`.
- An address has at least one name, so the home page can't be changed or merged into. A slash at the
  end is dropped.
- A name can't be empty. It can hold a control character, a direction mark, `"`, `#`, `*`, `?`, `/`, `%`,
  a space of any kind, including a no-break or a zero-width one, U+00AD, U+2060 to U+2064 or U+206A to
  U+206F only as escapes. A `+` is no space.
- A page is published or moved only to a free address, directly below a live page or the home page.
- In a merge, pages with the same name are merged too, at every level. The page that was already there
  keeps its title.
- A merged page isn't retired. It lives on as its survivor, and its addresses follow that page.
- One `reuse` covers every address that its operation takes.
- A page needs no `reuse` to go back to an old address of its own, or to take a retired page's.
- A reused address follows its new page from then on. It doesn't go back if that page is retired.
- `check` lists the reused addresses before an operation's findings, with the places and in the order
  that a refusal would give. A `reuse` that takes nothing is harmless, and adds nothing to the report.
- A reuse is no finding. It doesn't change the summary or the exit code, and `rules` and `trace` don't
  list it.
- A refused operation ends the replay. What `check` has printed by then stands, with no summary.
- The tree stays the Python module's. It makes every change, and the command replaces only the redirects.
- Every command checks the whole tree after each operation, and refuses the operation if the module lists
  other pages than it should have left. Minutes for 20,000 pages are acceptable.
- A loop is a redirect back to an address already visited, or more than 20 in a row, as in a browser.
- A dead end is a redirect that ends at no page, even for a retired one, or no answer for a live page.
  A retired page's address that's simply not found is no fault.
- A finding is printed when it arises, when its kind or either side's page changes, and when it clears.
  `check` exits with 1 even if all of them cleared.
- `rules` is for a server that serves live pages first, and checks that a target is live.
- If a whole-folder rule would save no lines, `rules` uses exact ones.
- No rule names the home page, so pages that move up to the top can't share one such as `/a/* -> /*`.
- In an export only an old address gets a line, one at most, which gives its own right answer. From the
  top down, it gets none if the nearest folder line above it gives that answer. Otherwise it gets a folder
  line if it and all below it then need fewer lines, and an exact line if not.
- An export is sorted name by name, on the bytes of the one spelling, with an address after all that are
  below it: /a/b, /a, /a-b.
- A pattern has the address's escapes decoded once. ASCII letters, digits, `/`, `-`, `_` and `~` stand as
  they are, a dot is `\.`, and any other byte is `\x` with two capital hex digits. A target is in its one
  spelling, but with a space for `%20` and `%` for `%25`.
- `export` refuses an unsafe address under any options, and one with `%2F` even if no address is old. It
  names each once, on a line of its own, in the order in which they were first published.
- `--forget-before` only leaves lines out, and never respells or reorders the rest. A 410 line goes if
  every old address that it's the first to match is forgotten, and no folder line above it redirects.
- An address is forgotten if the last page that it held was retired before DATE. That page's date is that
  of the `retire` that removed it or its survivor, alone or with a page above.
- A forgotten address is refused as unsafe like any other. A bad DATE is refused before the replay starts.
- `export` prints its warnings after its lines, in their order, with each address in its one spelling. A line
  that's left out gets none, and nor does /Index.html, since letter case matters.
