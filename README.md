# Where Old Links Lead

`oldlinks` replays years of changes to a university's web site, to see whether any old address
reaches the wrong page.

The web office's Python module, legacy/webtree.py, holds the page tree and adds a redirect after each
move. `oldlinks` keeps that tree and replaces the redirects with its own. They have no chains, and use
a whole-folder rule wherever that makes the table shorter.

## Running it

Building needs Python 3.11 or later and a C compiler. Keep the whole of out/ together.

    stet release -o out/oldlinks

A history has one operation on each line, in order of date. `-` reads it from standard input.

    # A comment
    2009-09-01 publish /botany "Botany"
    2009-09-01 publish /biology "Biology"
    2012-08-20 move /botany /plants
    2016-09-05 publish /botany "Botany Society" reuse
    2018-08-01 merge /plants /biology
    2020-06-30 retire /botany

A move, a merge or a retirement includes the pages below. A line has to end with `reuse` if it puts a
page at an address that still leads to another one.

**`check`** tries every address ever published against both sets of redirects, after each operation.
It reports loops, dead ends and differing destinations as they arise, and exits with 1 if it found any.

    $ out/oldlinks check examples/university.history | head -4
    line 20: 2016-09-05 publish /cs reuse
      differs: /computing
        old: /computing -> /cs "Cultural Studies"
        new: /computing -> /informatics "Computer Science"

**`rules`** prints the new redirects. A live page comes first, then an exact rule, then the rule of the
deepest folder. `/botany/*` includes /botany itself, and `gone` stops a wider rule from applying.

    $ out/oldlinks rules examples/university.history | head -3
    /botany/* -> /biology/*
    /botany/garden -> /garden
    /botany/herbarium gone

**`trace`** shows where some addresses lead at the end.

    $ out/oldlinks trace examples/university.history /botany/staff
    old: /botany/staff -> /plants/staff -> /biology/staff "Zoology staff"
    new: /botany/staff -> /biology/staff "Zoology staff"

Each exits with 2 if the history can't be read, or has an operation that's refused. The time grows with
operations times addresses. `check` takes about 5 seconds for 1,000 operations and 3,000 addresses, and
a minute for 3,900 and 12,000.

## What's proved

These hold for whatever pages the Python module lists after an operation, in calls that return.

- A live page always wins over a redirect from the same address.
- The new rules send each old address straight to where its page is now, which is a live page. They
  don't redirect a retired page's addresses.
- An address stays with its page until another page is put there. While the first page is live, that's
  refused unless it's marked as deliberate, and the new upkeep refuses nothing else.
- Of the addresses that it's given, the comparison leaves out only those where both sides reach the
  same page, or both say at once that there's none. It finds fault with no such address.

**Checked on every request:** a whole-folder rule also matches addresses that were never published, and
redirects one only if its target is live. A server that uses the printed rules has to check that too.
The Python module's answers are checked for invalid addresses, and for pages that are listed twice.

**Only tested:** the Python module, reading a history, that every address is passed to the comparison
after each operation, which kind of fault a finding is, how a folder rule matches an address, that the
table is as short as it can be, and all that's printed. Generated histories are compared with a plain
model, and test/large.py reads the printed rules back and tries them on a large site.
