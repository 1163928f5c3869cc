#!/usr/bin/env python3
"""Times Check and Hint in the hardest cities, on the built page, since a page test's clock is simulated.

The search has the most to try when no van ties it down. That's so for an empty plan, and for one
that can't win, whose marks come from a search of the whole town.
"""
import json
import sys

from chromium import open_tab

# These have the most wins, from 680,000 to 8 million. `speed.py all` tries all sixty.
HARDEST = [2, 22, 25, 36, 40, 57]

FIRST_LETTERS = [{"from": house, "leaver": 0, "to": (house + 1) % 11, "gap": 0} for house in range(11)]


def open_city(tab, code, vans):
    tab.call("Page.navigate", url=f"{tab.address}/icon.svg")
    tab.wait_until("location.pathname == '/icon.svg'")
    journal = json.dumps({"entries": {code: {"vans": vans, "dreamers": [0, 5]}}})
    tab.ask(f"localStorage.journal = {json.dumps(journal)}")
    tab.call("Page.navigate", url=f"{tab.address}/?town={code}")
    tab.wait_until("localStorage.journal.includes('last_visited')")


def press(tab, name):
    """Gives the advice, and the milliseconds until the next frame."""
    return tab.ask(f"""(async () => {{
        const start = performance.now();
        [...document.querySelectorAll('button')].find(button => button.textContent == '{name}').click();
        await new Promise(requestAnimationFrame);
        return [document.querySelector('.advice').textContent, performance.now() - start];
    }})()""")


with open_tab() as tab:
    times = []
    for number in range(1, 61) if sys.argv[1:] == ["all"] else [1] + HARDEST:
        for vans, name, expected in [
            ([], "Check", "This plan can still win, and as a grand loop."),
            ([], "Hint", "In one plan that works"),
            (FIRST_LETTERS, "Hint", "This plan can't win."),
        ]:
            open_city(tab, f"city-{number}", vans)
            advice, milliseconds = press(tab, name)
            assert advice.startswith(expected), f"{name} in city-{number} said: {advice}"
            times.append((milliseconds, f"{name} in city-{number}, with {len(vans)} vans"))

    milliseconds, slowest = max(times)
    print(f"The slowest was {slowest}, at {milliseconds:.0f} ms.")
    assert milliseconds < 1000
