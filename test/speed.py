#!/usr/bin/env python3
"""Times Check and Hint in the hardest cities, on the built page, since a page test's clock is simulated.

The search has the most to try when no van ties it down. That's so for an empty plan, and for one
that can't win, whose marks come from a search of the whole town. Hint searches twice if the
dreams that show would lead to a crude word.
"""
import sys

from chromium import open_tab

# These have the most wins, from 680,000 to 8 million. `speed.py all` tries all sixty.
HARDEST = [2, 22, 25, 36, 40, 57]

FIRST_LETTERS = [{"from": house, "leaver": 0, "to": (house + 1) % 11, "gap": 0} for house in range(11)]

# The cities that can be won with a crude word, each with the house that spells it and such a win.
# A van is four hex digits: from, leaver, to and gap.
CRUDE_WINS = {
    1: (3, "0014 1222 2375 7152 5300 3193 93a4 a243 4335 6183 8361"),
    7: (10, "0010 1403 2450 5072 7324 31a1 a243 4061 6190 9082 8431"),
    14: (3, "0012 1300 2050 5020 3040 4070 7465 6191 9184 84a5 a234"),
    20: (10, "0010 1205 2244 4050 5181 8171 7330 3222 62a0 a193 9364"),
    21: (0, "0023 2115 13a1 a185 8345 4000 3073 7430 5090 9063 6350"),
    22: (8, "0112 1231 3191 9355 5383 8140 4060 6001 22a2 a071 7421"),
    28: (2, "0063 6393 9300 1133 3451 5141 4122 22a0 a313 7485 8074"),
    32: (6, "0110 1090 9043 4305 2053 5420 3072 7330 61a0 a085 8060"),
    35: (3, "0010 1060 6005 2131 3323 4150 5093 93a0 a041 7181 8171"),
    39: (3, "0010 1000 2040 4160 6271 71a4 a493 9454 5481 8130 3020"),
    40: (5, "0353 5303 1120 2030 30a3 a040 4080 8093 9372 7463 6311"),
    43: (4, "0033 3010 1124 2450 5080 8000 40a5 a070 7140 6292 9262"),
    49: (0, "0120 2050 5044 4003 1181 8165 60a1 a135 3171 7295 9011"),
    50: (5, "0034 3042 42a1 a195 9160 6080 8122 2050 5213 1372 7200"),
    51: (6, "0010 1004 2070 7280 8020 3345 4163 6135 5290 90a0 a054"),
    52: (4, "0245 4250 5030 3291 9122 2282 82a1 a211 1202 6272 7464"),
    53: (6, "0133 3053 5401 1445 4282 8210 2171 7364 62a3 a394 9121"),
    55: (1, "0025 2140 4054 54a2 a265 6231 3100 1080 8474 7494 9214"),
    56: (3, "0010 1200 2433 3140 4055 5363 6395 9085 80a5 a373 7424"),
    58: (1, "0020 2000 1035 3015 4152 5241 6080 8475 7160 90a0 a090"),
    60: (10, "0011 1102 2035 3251 5395 9260 60a1 a170 7080 8443 4124"),
}


def crude_dream(number):
    house, win = CRUDE_WINS[number]
    vans = [dict(zip(["from", "leaver", "to", "gap"], (int(digit, 16) for digit in van))) for van in win.split()]
    return {"dreamers": [house], "dream_vans": vans}


def open_city(tab, number, entry):
    code = f"city-{number}"
    tab.open_town(code, {code: entry})


def press(tab, name):
    """Gives the advice, and the milliseconds until the next frame."""
    return tab.ask(f"""(async () => {{
        const start = performance.now();
        [...document.querySelectorAll('button')].find(button => button.textContent == '{name}').click();
        await new Promise(requestAnimationFrame);
        return [document.querySelector('.advice').textContent, performance.now() - start];
    }})()""")


with open_tab() as tab:
    times = []
    for number in range(1, 61) if sys.argv[1:] == ["all"] else [1] + HARDEST:
        for vans, name, expected in [
            ([], "Check", "This plan can still win, and as a grand loop."),
            ([], "Hint", "In one plan that works"),
            (FIRST_LETTERS, "Hint", "This plan can't win."),
        ]:
            open_city(tab, number, {"vans": vans, "dreamers": [0, 5]})
            advice, milliseconds = press(tab, name)
            assert advice.startswith(expected), f"{name} in city-{number} said: {advice}"
            times.append((milliseconds, f"{name} in city-{number}, with {len(vans)} vans"))

    for number in CRUDE_WINS:
        open_city(tab, number, crude_dream(number))
        assert tab.ask("document.querySelector('.dream').textContent") == "?"
        advice, milliseconds = press(tab, "Hint")
        assert advice.endswith("no longer fit.") and "secret" not in advice, f"Hint in city-{number} said: {advice}"
        times.append((milliseconds, f"Hint in city-{number}, after a crude dream"))

    milliseconds, slowest = max(times)
    print(f"The slowest was {slowest}, at {milliseconds:.0f} ms.")
    assert milliseconds < 1000
