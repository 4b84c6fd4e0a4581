"""The Python side of old_site.stet, which passes each call on to the web office's module."""
from contextlib import contextmanager

import webtree
from stet import Ending, Page, Refused, Visit

MAX_HOPS = 20  # Browsers give up after this many redirects.


@contextmanager
def refusals():
    try:
        yield
    except webtree.SiteError as error:
        raise Refused(str(error)) from error


class Site:
    def __init__(self):
        self.site = webtree.Site()

    @staticmethod
    def open():
        return Site()

    @refusals()
    def publish(self, address, title):
        self.site.publish(address, title)

    @refusals()
    def move(self, from_, to):
        self.site.move(from_, to)

    @refusals()
    def merge(self, from_, into):
        self.site.merge(from_, into)

    @refusals()
    def retire(self, address):
        self.site.retire(address)

    def pages(self):
        return [Page(path, page.number, page.absorbed) for path, page in self.site.pages.items()]

    def title(self, address):
        return self.site.page(address).title

    def visit_all(self, addresses):
        return [self.visit(address) for address in addresses]

    def visit(self, address):
        """Requests an address and follows its redirects, as a browser would."""
        hops = []
        status, answer = self.site.serve(address)
        while status == 301:
            if answer == address or answer in hops:
                return Visit([*hops, answer], Ending.circle)
            if len(hops) == MAX_HOPS:
                return Visit(hops, Ending.too_many_hops)
            hops.append(answer)
            status, answer = self.site.serve(answer)
        return Visit(hops, Ending.page if status == 200 else Ending.not_found)
