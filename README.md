# Where Old Links Lead

University departments merge, rename themselves and reuse each other's web addresses, while printed links
live on. `oldlinks` replays years of those changes, to see whether any old address reaches the wrong page.
It then writes redirects for Apache that send each old address straight to where its page is now.

The web office's Python module, legacy/webtree.py, holds the page tree and adds a redirect after each
move. Those are the old redirects. `oldlinks` still has that module make every change to the tree, and
replaces only the redirects. The new ones have no chains.

## Write a history, check it and export it

Build the program first, which needs Python 3.11 or later and a C compiler. Keep the whole of out/ together.

    stet release -o out/oldlinks

**1. Write a history.** It says what was done to the site, with one operation on each line, in order of date.

    $ cat > site.history <<'END'
    2009-09-01 publish /botany "Botany"
    2009-09-01 publish /botany/staff "Botany staff"
    2009-09-01 publish /biology "Biology"
    2009-09-01 publish /classics "Classics"
    2012-08-20 move /botany /plants
    2018-08-01 merge /plants /biology
    2024-07-31 retire /classics
    END

**2. Check it.** `check` tries every address ever published against the old and the new redirects, after
each operation. If the old ones ever loop, lead nowhere or reach a different page, it reports that and exits
with 1. Such a finding doesn't stop you from exporting the new ones.

    $ out/oldlinks check site.history
    7 operations, 7 addresses ever published, 2 live pages.
    No loops, dead ends or differing destinations.

**3. Export it.** Replace the file that Apache loads, here redirects.conf, only after the export has
succeeded. A refused export prints no lines, so writing straight to that file would empty it.

    $ out/oldlinks export site.history > redirects.new && mv redirects.new redirects.conf
    $ cat redirects.conf
    RedirectMatch 301 "^/botany(/.*)?$" "/biology$1"
    RedirectMatch 410 "^/classics/?$"
    RedirectMatch 301 "^/plants(/.*)?$" "/biology$1"

An old address is one that was published and isn't live at the end. It's sent to where its page is now, or
gets 410 (gone) if that page was retired.

**Make the export again after every operation.** A stale line can hide a new page, or lead to one that has
gone. **Exports haven't been tried on a real Apache,** only on models of one, so read [their
limits](#export) and start with a trial.

## What's proved and what's only tested

It's proved that a history is refused as it's read if its last line has no line break, or if it has no
operations. Every command then exits with 2, and prints no result.

The other proofs start from a history's operations, after it has been read. They hold whatever the Python
module answers, as long as the replay isn't stopped. An address's page is the last one that was put there.

### Proved: where an address leads

- A live page always wins over a redirect from the same address.
- The new rules send each old address straight to where its page is now, which is a live page. An exact
  rule comes first, and then the deepest folder's. That matches whole names, so `/bio/*` leaves
  /biology alone.
- An address follows its page through every operation, until another page is put there. While the
  first page is live, that's refused without `reuse`. The refusal lists every address that would be taken,
  and no other.
- A link stops working only if the history retires its page, or a page above that. From then on it
  isn't redirected, unless a new page is put at that very address. That needs no `reuse`, and the link
  then follows the new page.

### Proved: what `check` reports

- It lists as reused every address that an operation takes from a page that's still live, and no
  other. It gives where each of those pages is now, before the operation's findings.
- After each operation, it asks the Python module about every address ever published. An address has no
  finding if the old and new redirects reach the same page, or if both say that there's no page without
  redirecting. Every other address has one: a loop, a dead end or a differing destination, according to
  how the old redirects end.
- It prints a line when a finding arises, when its kind or either side's page changes, and when it clears,
  before it goes on to the next operation. It prints nothing for an operation that takes no address and
  changes no finding.
- If it reaches the end of a history, its result is 0 if nothing was ever found, and 1 otherwise.
  The record that it keeps for the summary holds just what was found.

### Proved: what an export's lines do

These proofs are about the lines before they're spelled for Apache, and a request for a valid address with
no slash at its end.

- Only an old address gets a line, and no live page matches any line.
- The first line that matches an old address sends it straight to where its page is now, or gives 410 if
  that page was retired.
- Every old address matches a line, unless its page is retired and forgotten. Even then, it's never
  redirected.
- No address is redirected for ever, even one that was never published.

For `--forget-before`, it's also proved that each retired page has the date of the `retire` that removed
it, and that a search for pages retired before a date finds just those. That the export forgets the pages
found for your DATE, so that later ones keep their 410, is only tested.

### Checked as the program runs

- After every operation, the pages that the Python module lists have to be just those that the operation
  should leave, or it's refused and the replay stops at that line. The proofs of where an address goes and
  when a link stops working rest on that check.
- Whenever an address is made, it has to be in its [one spelling](#addresses), even if it comes from the
  Python module. From that it's proved that an address printed in that spelling reads back as itself.
- Whenever `trace` follows a new rule, it redirects only if the target is live, since a whole-folder rule
  also matches addresses that were never published. Neither the printed rules nor an export includes that
  check.

### Only tested

- The Python module is only tested, and so is following its redirects as a browser would.
- Reading the command line, the whole of the input and each of a history's lines is only tested. That
  includes that a valid history is never refused, and the words and line number of a refusal.
- It's only tested that all the spellings of an address are read as one, and which one that is.
- It's only tested that each command looks at the site as the replay has left it: `check` after each
  operation, and `rules`, `trace` and `export` after the last.
- It's only tested that `check` lists reused addresses in a refusal's order, and that its result becomes the
  exit code. So are the headings and routes in a report, and counting the summary.
- All that `rules` and `trace` print is only tested, including that `rules` prints as few rules as it can.
- It's only tested how an export is spelled and printed under each option, and that a slash at the end of a
  request gets the same answer.
- It's only tested which addresses `export` refuses, which get a folder line or none, and which lines it
  warns of. So is the order of lines that can't match the same request.
- It's only tested that `--forget-before` leaves out every line that it should, and that the rest are as
  they were.

Generated histories are compared with a plain model, including what `check` and `trace` print and their
exit codes. They're also respelled with escapes, which mustn't change any command's answer. Their tables
are compared with a search for the shortest. Their exports are compared with a search too, and tried on a
model of a server. test/large.py reads the printed rules and exports back, and tries them on a large site,
with Python's regular expressions in place of Apache's.

## Fine points and limits

### Histories

Each command reads a history from a file, or from standard input if you write `-` for its name. A line that
begins with `#` is a comment.

A move, a merge or a retirement includes the pages below. A line has to end with `reuse` if it puts a
page at an address that still leads to another one. Without that word it's refused, with a list of the
addresses that it would take.

    # The Botany Society asks for an address that still leads to Biology.
    2025-09-05 publish /botany "Botany Society" reuse

Every line has to end with LF or CR LF. If the last one doesn't, even if it's a comment, the history may
be cut short, so every command refuses it. They also refuse one with no operations, as from a failed pipe.
**A cut between two lines can't be seen,** since what's left looks like a complete history.

If a line break is lost when files are joined, a comment can swallow an operation, as in
`# The end2021-01-01 move /a /b`. So a comment is refused if an operation's date comes directly after any
character but `#`, an ordinary space or a tab. That lets you comment an operation out, but **a join after
one of those three goes unseen.**

### Addresses

Each address has one spelling, which the Python module and all output but an export's lines use. In a
history or after `trace`, escapes are read as the UTF-8 characters that they spell, so /%c3%a9tudes is
/études. Those for `%`, for a character that a name can't hold or for an invalid byte stay, in capitals:
`%25`, `%20`, `%2F`, `%E9`. An address is refused if a `%` lacks its two hex digits, or a name comes out
as `.` or `..`.

Some invisible characters can come with pasted text, so a name holds them only as escapes, as in /c%C2%ADs.
They're the zero-width spaces, the soft hyphen U+00AD, U+2060 to U+2064 and U+206A to U+206F.

There are three limits. Letter case matters, so /CS isn't /cs. A letter with a combining accent differs
from the single character, so /e%CC%81 isn't /%C3%A9, though they look alike when printed. And other
invisible characters can still make two addresses look alike. They include the joiners U+200C and U+200D,
which some languages need.

### `check`

`check` reports loops, dead ends and differing destinations as they arise, and exits with 1 if it found any,
even if they all cleared later. It also lists each address that a `reuse` takes. That's no finding, so it
doesn't change the exit code.

    $ out/oldlinks check examples/university.history | head -5
    line 20: 2016-09-05 publish /cs reuse
      reused: /cs (its earlier page is now at /informatics)
      differs: /computing
        old: /computing -> /cs "Cultural Studies"
        new: /computing -> /informatics "Computer Science"

### `rules`

`rules` prints the new redirects, with a whole-folder rule wherever that makes the table shorter. A live
page comes first, then an exact rule, then the rule of the deepest folder. `/botany/*` includes /botany
itself, and `gone` stops a wider rule from applying.

    $ out/oldlinks rules examples/university.history | head -3
    /botany/* -> /biology/*
    /botany/garden -> /garden
    /botany/herbarium gone

A server that uses these rules has to look for a live page first, and redirect only if the target is
live. Otherwise a rule such as `/a/* -> /a/old/*` hides live pages, and sends a mistyped address on
for ever. Apache does neither, so don't retype them for it. Use `export`.

### `trace`

`trace` shows where some addresses lead at the end.

    $ out/oldlinks trace examples/university.history /botany/staff
    old: /botany/staff -> /plants/staff -> /biology/staff "Zoology staff"
    new: /botany/staff -> /biology/staff "Zoology staff"

**It doesn't show what an export does with an address that was never published.** For /botany/typo it prints
`new: /botany/typo (not found)`, though the export sends that address to /biology/typo.

### `export`

`export [--exact] [--temporary] [--forget-before DATE]` prints redirects that Apache can load. Apache obeys
the first line that matches, so keep them in order.

    $ out/oldlinks export examples/university.history | head -5
    RedirectMatch 410 "^/antiquity/?$"
    RedirectMatch 410 "^/biology/herbarium/?$"
    RedirectMatch 301 "^/botany/garden/?$" "/garden"
    RedirectMatch 410 "^/botany/herbarium/?$"
    RedirectMatch 301 "^/botany(/.*)?$" "/biology$1"

- For a trial, use `--temporary`, which writes 302 for 301, since browsers remember a 301. It leaves 410
  alone. **A browser that remembers a 301 may loop after the page moves back.** If /a moves to /b and back,
  the browser still sends /a to /b, while the next export sends /b to /a.
- A folder line, like the last one above, also catches addresses that were never published. That carries
  unlisted files along, but may send a mistyped address to no page. `--exact` avoids that, by giving every
  old address an exact line.
- **A file is only sure of its redirect if the history publishes it,** since a folder line may come or go
  with any operation. Publish /a and /a/s and move /a to /b, and a folder line carries /a/form.pdf along.
  Then retire /b/s, and /a gets an exact line, so the file is no longer redirected. There's no warning.
- **A line for an old index page may hide a live page.** As far as we know, Apache serves a real folder
  such as /a by asking itself for /a/index.html (`DirectoryIndex`). A line that sends that to /a would make
  /a loop, and a 410 would hide it. So `export` warns on standard error of each line whose address has a
  last name that begins with `index.`, directly below a live page or the home page. It still prints the
  line and exits with 0. Try the page above on your server before you keep that line.
- Two kinds of address can't be exported safely: any ever published that holds `%2F`, and a live one that
  an old address leads to and that holds `$`, `\` or an escape other than `%20` and `%25`. If there are
  any, `export` prints no lines, names them all on standard error and exits with 2.
- Only editing the history clears a `%2F` refusal. Moving or retiring the page doesn't.
- Addresses with `%00` or `%0A` are exported, but may not work. As far as we know, Apache turns away a
  request with `%00` before it tries any line, and takes a line feed as an ordinary byte only with
  `RegexDefaultOptions DOTALL DOLLAR_ENDONLY`, which is the default in recent versions. Without that, the
  line for /a would match a live /a%0A.

### Forgetting retired pages

`--forget-before DATE` leaves out the 410 lines that answer only for pages retired before DATE, so the
server's ordinary "not found" takes over. Here the line for /biology/herbarium, retired in 2020, has gone.

    $ out/oldlinks export --forget-before 2024-01-01 examples/university.history | head -4
    RedirectMatch 410 "^/antiquity/?$"
    RedirectMatch 301 "^/botany/garden/?$" "/garden"
    RedirectMatch 410 "^/botany/herbarium/?$"
    RedirectMatch 301 "^/botany(/.*)?$" "/biology$1"

- **A 410 line stays if it's below a folder line that redirects,** like that for /botany/herbarium.
  Otherwise the folder line would send the link on, to no page or to a different one. With `--exact`,
  every forgotten address loses its line.
- A page retired on DATE itself isn't forgotten, and one address that isn't forgotten keeps the whole
  folder line that answers it.
- DATE is written as in a history, and may lie outside its dates. For a bad one, `export` prints no lines,
  names it on standard error and exits with 2.

### Exit codes

- A command exits with 0 if it succeeds, but `check` exits with 1 if it found anything.
- Each command exits with 2 if the history can't be read, an operation is refused or the output can't be
  written.
- If the Python module crashes, gives an invalid address or lists a page twice, the program ends with a panic
  and exits with 101.
- A reader that goes away, as after `| head`, can end a command with 141.

### Speed

The time grows with operations times addresses. `check` takes about 5 seconds for 1,000 operations and
3,000 addresses, and a minute for 3,900 and 12,000. For a site of 20,000 pages it takes 6 minutes, and
`rules` takes 2. If every address keeps an escape such as `%20`, allow about twice as long. `export`
takes about as long as `rules`.
