"""The web office's site module: the page tree, and a redirect for each move.

A redirect covers an address and everything below it. Once added it is never looked at again, unless
a later move from the same address overwrites it.
"""


class SiteError(Exception):
    """The tree can't be changed as asked. It has been left as it was."""


class Page:
    def __init__(self, number, title):
        self.number = number
        self.title = title
        self.children = {}  # name -> Page
        self.absorbed = []  # the numbers of the pages that were merged into this one


class Site:
    def __init__(self):
        self.root = Page(0, "Home")
        self.last_number = 0
        self.pages = {}  # path -> Page, an index of the tree
        self.redirects = {}  # old path -> new path

    def publish(self, path, title):
        self._check_free(path)
        self.last_number += 1
        self._attach(path, Page(self.last_number, title))

    def move(self, old, new):
        """Moves a page, with everything below it."""
        self._check_can_leave(old, new)
        self._check_free(new)
        self._attach(new, self._detach(old))
        self.redirects[old] = new

    def merge(self, old, new):
        """Folds one page into another. Their children are pooled, and namesakes merge in turn."""
        self._check_can_leave(old, new)
        self.page(new)
        pending = [(new, self._detach(old))]
        while pending:
            path, page = pending.pop()
            survivor = self.pages.get(path)
            if survivor is None:
                self._attach(path, page)
            else:
                survivor.absorbed += [page.number, *page.absorbed]
                pending += [(f"{path}/{name}", child) for name, child in page.children.items()]
        self.redirects[old] = new

    def retire(self, path):
        """Takes down a page, with everything below it."""
        self.page(path)
        self._detach(path)

    def page(self, path):
        if path not in self.pages:
            raise SiteError(f"there's no page at {path}")
        return self.pages[path]

    def serve(self, path):
        """Answers one request, with (200, page), (301, path) or (404, None)."""
        if path in self.pages:
            return 200, self.pages[path]
        folder = path
        while folder:
            if folder in self.redirects:
                return 301, self.redirects[folder] + path[len(folder):]
            folder = folder.rpartition("/")[0]
        return 404, None

    def _check_free(self, path):
        if path in self.pages:
            raise SiteError(f"there's already a page at {path}")
        self._place(path)

    def _check_can_leave(self, old, new):
        self.page(old)
        if f"{new}/".startswith(f"{old}/"):
            raise SiteError(f"{old} can't go inside itself")

    def _place(self, path):
        """Returns the page that a path is directly below, and its name there."""
        folder, _, name = path.rpartition("/")
        return (self.page(folder) if folder else self.root), name

    def _attach(self, path, page):
        parent, name = self._place(path)
        parent.children[name] = page
        self.pages.update(walk(path, page))

    def _detach(self, path):
        parent, name = self._place(path)
        page = parent.children.pop(name)
        for below, _ in walk(path, page):
            del self.pages[below]
        return page


def walk(path, page):
    """Yields a page and everything below it, each with its path."""
    pending = [(path, page)]
    while pending:
        path, page = pending.pop()
        yield path, page
        pending += [(f"{path}/{name}", child) for name, child in reversed(page.children.items())]
