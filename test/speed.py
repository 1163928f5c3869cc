#!/usr/bin/env python3
"""Times Check and Hint in the hardest cities, on the built page, since a page test's clock is simulated.

The search has the most to try when no van ties it down. That's so for an empty plan, and for one
that can't win, whose marks come from a search of the whole town. Hint searches twice if the
dreams that show would lead to a crude word.
"""
import json
import sys

from chromium import open_tab

# These have the most wins, from 680,000 to 8 million. `speed.py all` tries all sixty.
HARDEST = [2, 22, 25, 36, 40, 57]

FIRST_LETTERS = [{"from": house, "leaver": 0, "to": (house + 1) % 11, "gap": 0} for house in range(11)]

# The cities that can be won with a crude word, each with the house that spells it and such a win.
# A van is four hex digits: from, leaver, to and gap.
CRUDE_WINS = {
    7: (10, "0010 1403 2450 5072 7324 31a1 a243 4061 6190 9082 8431"),
    21: (0, "0023 2115 13a1 a185 8345 4000 3073 7430 5090 9063 6350"),
    28: (2, "0063 6393 9300 1133 3451 5141 4122 22a0 a313 7485 8074"),
    35: (3, "0010 1060 6005 2131 3323 4150 5093 93a0 a041 7181 8171"),
    43: (4, "0033 3010 1124 2450 5080 8000 40a5 a070 7140 6292 9262"),
    49: (0, "0120 2050 5044 4003 1181 8165 60a1 a135 3171 7295 9011"),
    51: (6, "0010 1004 2070 7280 8020 3345 4163 6135 5290 90a0 a054"),
}


def crude_dream(number):
    house, win = CRUDE_WINS[number]
    vans = [dict(zip(["from", "leaver", "to", "gap"], (int(digit, 16) for digit in van))) for van in win.split()]
    return {"dreamers": [house], "dream_vans": vans}


def open_city(tab, code, entry):
    tab.call("Page.navigate", url=f"{tab.address}/icon.svg")
    tab.wait_until("location.pathname == '/icon.svg'")
    journal = json.dumps({"entries": {code: entry}})
    tab.ask(f"localStorage.journal = {json.dumps(journal)}")
    tab.call("Page.navigate", url=f"{tab.address}/?town={code}")
    tab.wait_until("localStorage.journal.includes('last_visited')")


def press(tab, name):
    """Gives the advice, and the milliseconds until the next frame."""
    return tab.ask(f"""(async () => {{
        const start = performance.now();
        [...document.querySelectorAll('button')].find(button => button.textContent == '{name}').click();
        await new Promise(requestAnimationFrame);
        return [document.querySelector('.advice').textContent, performance.now() - start];
    }})()""")


with open_tab() as tab:
    times = []
    for number in range(1, 61) if sys.argv[1:] == ["all"] else [1] + HARDEST:
        for vans, name, expected in [
            ([], "Check", "This plan can still win, and as a grand loop."),
            ([], "Hint", "In one plan that works"),
            (FIRST_LETTERS, "Hint", "This plan can't win."),
        ]:
            open_city(tab, f"city-{number}", {"vans": vans, "dreamers": [0, 5]})
            advice, milliseconds = press(tab, name)
            assert advice.startswith(expected), f"{name} in city-{number} said: {advice}"
            times.append((milliseconds, f"{name} in city-{number}, with {len(vans)} vans"))

    for number in CRUDE_WINS:
        open_city(tab, f"city-{number}", crude_dream(number))
        assert tab.ask("document.querySelector('.dream').textContent") == "?"
        advice, milliseconds = press(tab, "Hint")
        assert advice.endswith("no longer fit.") and "secret" not in advice, f"Hint in city-{number} said: {advice}"
        times.append((milliseconds, f"Hint in city-{number}, after a crude dream"))

    milliseconds, slowest = max(times)
    print(f"The slowest was {slowest}, at {milliseconds:.0f} ms.")
    assert milliseconds < 1000
