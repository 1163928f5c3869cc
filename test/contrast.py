#!/usr/bin/env python3
"""Looks at the list of towns with forced colors on, which a page test can't turn on."""
import json

from chromium import Tab, open_tab

JOURNAL = {"entries": {
    "hamlet-1": {"award": "grand_loop"},
    "hamlet-3": {"vans": [{"from": 0, "leaver": 0, "to": 1, "gap": 0}]},
    "hamlet-5": {"award": "lights_on"},
}}


def link(number):
    return f".places a:nth-child({number})"


class AtlasTab(Tab):
    def open_towns(self, theme):
        self.call("Emulation.setDeviceMetricsOverride", width=800, height=700, deviceScaleFactor=4, mobile=False)
        features = {"forced-colors": "active", "prefers-color-scheme": theme, "prefers-reduced-motion": "reduce"}
        self.call("Emulation.setEmulatedMedia", features=[{"name": name, "value": value} for name, value in features.items()])
        self.call("Page.navigate", url=f"{self.address}/icon.svg")
        self.wait_until("location.pathname == '/icon.svg'")
        self.ask(f"localStorage.journal = {json.dumps(json.dumps(JOURNAL))}")
        self.call("Page.navigate", url=f"{self.address}/?town=hamlet-2")
        self.wait_until("localStorage.journal.includes('last_visited')")
        self.ask("document.querySelector('nav button').click()")
        self.wait_until("document.querySelector('.places') != null")

    def hide_numbers(self):
        self.ask("document.querySelectorAll('.place').forEach(place => place.textContent = '')")

    def picture(self, selector):
        """Gives the brightness, from 0 to 1, of each cell in a grid over the element."""
        box = self.ask(f"document.querySelector('{selector}').getBoundingClientRect().toJSON()")
        clip = {side: box[side] for side in ["x", "y", "width", "height"]}
        png = self.call("Page.captureScreenshot", clip={**clip, "scale": 1})["data"]
        return self.ask(f"""(async () => {{
            const file = new Blob([Uint8Array.from(atob('{png}'), letter => letter.charCodeAt(0))]);
            const canvas = new OffscreenCanvas(32, 32).getContext('2d');
            canvas.drawImage(await createImageBitmap(file, {{ resizeWidth: 32, resizeHeight: 32, resizeQuality: 'high' }}), 0, 0);
            const bytes = canvas.getImageData(0, 0, 32, 32).data;
            return Array.from({{ length: 32 * 32 }}, (_, cell) =>
                (0.21 * bytes[4 * cell] + 0.72 * bytes[4 * cell + 1] + 0.07 * bytes[4 * cell + 2]) / 255);
        }})()""")


def difference(a, b):
    """Gives the share of two pictures that's much brighter in one, so that hue counts for nothing."""
    return sum(abs(x - y) > 0.5 for x, y in zip(a, b)) / len(a)


def a_won_town_stands_out(tab):
    tab.open_towns("light")
    tab.hide_numbers()
    assert difference(tab.picture(link(1)), tab.picture(link(4))) > 0.05, "hamlet-1 looks like hamlet-4"


with open_tab(AtlasTab) as tab:
    a_won_town_stands_out(tab)
