#!/usr/bin/env python3
"""Looks at the list of towns with forced colors on, which a page test can't turn on."""
import itertools

from chromium import Tab, open_tab

ENTRIES = {
    "hamlet-1": {"award": "grand_loop"},
    "hamlet-3": {"vans": [{"from": 0, "leaver": 0, "to": 1, "gap": 0}]},
    "hamlet-5": {"award": "lights_on"},
}

TOWNS = {"not begun": 4, "begun": 3, "lights on": 5, "grand loop": 1}


def link(number):
    return f".places a:nth-child({number})"


class AtlasTab(Tab):
    def open_towns(self, theme):
        self.call("Emulation.setDeviceMetricsOverride", width=800, height=700, deviceScaleFactor=4, mobile=False)
        features = {"forced-colors": "active", "prefers-color-scheme": theme, "prefers-reduced-motion": "reduce"}
        self.call("Emulation.setEmulatedMedia", features=[{"name": name, "value": value} for name, value in features.items()])
        self.open_town("hamlet-2", ENTRIES)
        self.ask("document.querySelector('nav button').click()")
        self.wait_until("document.querySelector('.places') != null")

    def hide_numbers(self):
        self.ask("document.querySelectorAll('.place').forEach(place => place.textContent = '')")

    def picture(self, selector):
        """Gives the brightness, from 0 to 1, of each cell in a grid over the element."""
        box = self.ask(f"document.querySelector('{selector}').getBoundingClientRect().toJSON()")
        clip = {side: box[side] for side in ["x", "y", "width", "height"]}
        png = self.call("Page.captureScreenshot", clip={**clip, "scale": 1})["data"]
        return self.ask(f"""(async () => {{
            const file = new Blob([Uint8Array.from(atob('{png}'), letter => letter.charCodeAt(0))]);
            const canvas = new OffscreenCanvas(32, 32).getContext('2d');
            canvas.drawImage(await createImageBitmap(file, {{ resizeWidth: 32, resizeHeight: 32, resizeQuality: 'high' }}), 0, 0);
            const bytes = canvas.getImageData(0, 0, 32, 32).data;
            return Array.from({{ length: 32 * 32 }}, (_, cell) =>
                (0.21 * bytes[4 * cell] + 0.72 * bytes[4 * cell + 1] + 0.07 * bytes[4 * cell + 2]) / 255);
        }})()""")


def difference(a, b):
    """Gives the share of two pictures that's much brighter in one, so that hue counts for nothing."""
    return sum(abs(x - y) > 0.5 for x, y in zip(a, b)) / len(a)


def each_kind_of_town_has_its_own_picture(tab, theme):
    tab.open_towns(theme)
    numbered = {kind: tab.picture(f"{link(number)} .place") for kind, number in TOWNS.items()}
    open_town = tab.picture(link(2))
    tab.hide_numbers()
    assert difference(open_town, tab.picture(link(2))) > 0.01, f"{theme}: the open town's number is faint"
    towns = {kind: tab.picture(f"{link(number)} .place") for kind, number in TOWNS.items()}
    for kind in TOWNS:
        assert difference(numbered[kind], towns[kind]) > 0.01, f"{theme}: the number of {kind} is faint"

    for a, b in itertools.combinations(TOWNS, 2):
        assert difference(towns[a], towns[b]) > 0.05, f"{theme}: {a} looks like {b}"

    legend = tab.ask("[...document.querySelectorAll('.legend > span')].map(item => item.textContent)")
    assert legend == list(TOWNS)[1:], legend
    for nth, kind in enumerate(legend, start=1):
        key = tab.picture(f".legend > :nth-child({nth}) .place")
        nearest = min(TOWNS, key=lambda other: difference(key, towns[other]))
        assert nearest == kind, f"{theme}: the legend's {kind} looks like {nearest}"

    assert difference(tab.picture(link(2)), tab.picture(link(4))) > 0.05, f"{theme}: the open town isn't marked"


with open_tab(AtlasTab) as tab:
    for theme in ["light", "dark"]:
        each_kind_of_town_has_its_own_picture(tab, theme)
