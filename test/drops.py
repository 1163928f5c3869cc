#!/usr/bin/env python3
"""Drops letters outside the window, where a page test can't point, by driving Chromium itself."""
from chromium import Tab, open_tab

CITY = "TRUST ROGUE RISE PLANT CLAY STOCK UPON COACH WEEDY QUIET LINK"


def element(label):
    return f"""document.querySelector('[aria-label="{label}"]')"""


class MapTab(Tab):
    def open_city(self, width, height, scrolled):
        self.call("Page.navigate", url="about:blank")
        self.wait_until("location.href == 'about:blank'")
        self.call("Storage.clearDataForOrigin", origin=self.address, storageTypes="local_storage")
        self.call("Emulation.setDeviceMetricsOverride",
                  width=width, height=height, deviceScaleFactor=1, mobile=False)
        self.call("Page.navigate", url=f"{self.address}/?town=city-1")
        self.wait_until("localStorage.journal?.includes('city-1')")
        self.ask(f"scrollTo(0, {scrolled}); new Promise(requestAnimationFrame)")

    def pinch_in_on(self, letter, scale):
        self.call("Emulation.setPageScaleFactor", pageScaleFactor=scale)
        self.ask(f"""{element(letter)}.scrollIntoView({{ block: 'center', inline: 'center' }});
            new Promise(requestAnimationFrame)""")

    def middle_of(self, letter):
        return self.ask(f"""{{
            const box = {element(letter)}.getBoundingClientRect();
            [box.x + box.width / 2 - visualViewport.offsetLeft, box.y + box.height / 2 - visualViewport.offsetTop]
        }}""")

    def side_of(self, x, y):
        width, height = self.ask("[visualViewport.width, visualViewport.height]")
        sides = {"left": x < 0, "right": x > width, "above": y < 0, "below": y > height}
        return next((side for side, is_beyond in sides.items() if is_beyond), "inside")

    def mouse(self, event, x, y):
        self.call("Input.dispatchMouseEvent", type=event, x=x, y=y, button="left", clickCount=1)

    def lift(self, letter):
        x, y = self.middle_of(letter)
        self.mouse("mousePressed", x, y)
        self.mouse("mouseMoved", x + 10, y)
        self.wait_until("document.querySelector('.carried') != null")

    def drop(self, x, y):
        self.mouse("mouseMoved", x, y)
        self.mouse("mouseReleased", x, y)
        self.wait_until("document.querySelector('.carried') == null")
        assert self.ask("document.querySelector('.gap') == null"), "the letter is still in the hand"

    def expect_windows(self, expected):
        spelled = self.ask("""[...document.querySelectorAll('.house')]
            .map(house => [...house.querySelectorAll('.room')].map(room => room.textContent).join(''))
            .join(' ')""")
        assert spelled == expected, f"the windows spell {spelled}"


def a_drop_above_the_window_books_no_van(tab):
    tab.open_city(600, 700, scrolled=400)
    tab.lift("C, letter 1 of CLAY")
    tab.drop(70, -150)
    tab.expect_windows(CITY)


def a_drop_on_a_house_counts_only_inside_the_window(tab):
    # A house is off to the left or the right only once the page has been pinched larger.
    for side, width, height, scale, letter, landing, moved in [
        ("above", 1280, 240, 1, "W, letter 1 of WEEDY", "R, letter 2 of TRUST", CITY),
        ("below", 1280, 240, 1, "T, letter 1 of TRUST", "E, letter 2 of WEEDY", CITY),
        ("left", 1280, 800, 2, "U, letter 1 of UPON", "L, letter 2 of CLAY", CITY),
        ("right", 1280, 800, 2, "C, letter 1 of CLAY", "P, letter 2 of UPON", CITY),
        ("inside", 1280, 800, 2, "U, letter 1 of UPON", "K, letter 5 of STOCK",
         CITY.replace("STOCK UPON", "STOCKU PON")),
    ]:
        print(f"dropping {side}")
        tab.open_city(width, height, scrolled=0)
        tab.pinch_in_on(letter, scale)
        tab.lift(letter)
        x, y = tab.middle_of(landing)
        assert tab.side_of(x, y) == side, f"the house is {tab.side_of(x, y)}"
        tab.drop(x + 5, y)
        tab.expect_windows(moved)


def a_drag_near_an_edge_or_past_it_scrolls_to_a_house(tab):
    for y in [5, -50]:
        tab.open_city(600, 700, scrolled=400)
        tab.lift("C, letter 1 of CLAY")
        tab.mouse("mouseMoved", 70, y)
        tab.wait_until("scrollY == 0")
        x, y = tab.middle_of("T, letter 1 of TRUST")
        tab.drop(x + 10, y)
        tab.expect_windows(CITY.replace("TRUST", "TCRUST").replace("CLAY", "LAY"))


with open_tab(MapTab) as tab:
    a_drop_above_the_window_books_no_van(tab)
    a_drop_on_a_house_counts_only_inside_the_window(tab)
    a_drag_near_an_edge_or_past_it_scrolls_to_a_house(tab)
