#!/usr/bin/env python3
"""Types with overlapping fingers that wobble, in real time.

Chromium can take those for a fling, and then sends no click for the lone tap that comes next. A page
test doesn't see that, since it lets the browser settle after each step.
"""
import random

from support.chromium import open_page

PHRASE = "too well waiter oil"
MOST_FINGERS = 3


def type_phrase(page, places, rng):
    to_tap, down = list(PHRASE), {}
    while to_tap or down:
        if to_tap and rng.randrange(MOST_FINGERS) >= len(down):
            finger = min(set(range(MOST_FINGERS)) - set(down))
            down[finger] = {"id": finger, **places[to_tap.pop(0)]}
            page.call("Input.dispatchTouchEvent", type="touchStart", touchPoints=[*down.values()])
        else:
            lifted = down.pop(rng.choice([*down]))
            page.call("Input.dispatchTouchEvent", type="touchEnd", touchPoints=[lifted])

        if down and rng.random() < 0.5:
            wobbling = rng.choice([*down.values()])
            for axis in "xy":
                wobbling[axis] += rng.choice([-2, 2])
            page.call("Input.dispatchTouchEvent", type="touchMove", touchPoints=[*down.values()])


with open_page(390, 844, touch=True) as page:
    places = {key: page.middle_of("Space" if key == " " else key.upper()) for key in PHRASE}
    for seed in [3, 8, 17, 29, *range(100, 106)]:
        print("seed", seed)
        type_phrase(page, places, random.Random(seed))
        page.wait_for(f"document.querySelector('.slots').ariaLabel === 'Your phrase: {PHRASE}'")
        page.run("document.querySelector('[aria-label=\"Start over\"]').click()")
