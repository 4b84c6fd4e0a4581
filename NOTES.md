# Notes

## Open questions about the spec
- **What makes a reuse deliberate?** Here, the word `reuse` on the operation. Without it, an operation
  that would take an old address from a page that's still live is refused, and the replay stops.
- **Is a merged page retired?** Here it isn't. It lives on as the page that it was merged into, and
  its addresses follow that page.
- **Whose tree does the command keep?** Here, the Python module's. It still makes every change to the
  tree, and the command replaces only the redirects.

## Rules that must always hold
1. A live page always wins over a redirect from the same address.
2. Every new redirect reaches a live page in one step.
3. An old address follows its original page until someone deliberately reuses it or retires the page.
4. A link to a retired page never lands on some other page, unless one is put at that very address.
5. After each operation, every address ever published is tried against both sets of redirects, and no
   loop, dead end or differing destination goes unreported.
