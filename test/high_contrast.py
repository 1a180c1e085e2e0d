#!/usr/bin/env python3
"""Plays with forced colors, dark and then light, and measures what's drawn."""
import pathlib
import re
import time

from support.chromium import open_page

# WCAG's least contrast for text, and for any other mark that carries a meaning.
TEXT_CONTRAST = 4.5
SIGNAL_CONTRAST = 3

# In square pixels. One pip is a little more than this.
LEAST_AREA = 10

THEMES = ["dark", "light"]

# Each class that a view turns on and off is a signal, so one that's added later is checked too.
VIEWS = "".join(path.read_text() for path in pathlib.Path("site/src").glob("*.stet"))
SIGNALS = {name: f".{name}" for name in re.findall(r"class\.([\w-]+)=", VIEWS)}
SIGNALS["pips"] = ".pips:has(i)"

faults = []


def set_theme(page, theme):
    """The theme is "dark" or "light", or None for the page's usual colors."""
    features = {"prefers-reduced-motion": "reduce"}
    if theme:
        features |= {"forced-colors": "active", "prefers-color-scheme": theme}
    page.call("Emulation.setEmulatedMedia", features=[{"name": k, "value": v} for k, v in features.items()])
    page.run(pathlib.Path("test/support/pixels.js").read_text())


def photograph(page, name):
    """Every measure goes by the latest that's named "before"."""
    shot = page.call("Page.captureScreenshot", optimizeForSpeed=True)["data"]
    page.run(f"pixels.keep('{name}', '{shot}')")


def areas_changed(page, selector, name, contrast):
    """Takes this class off each match for a moment. Gives each one's text, and how much that changed."""
    page.run(f"""
        var matches = [...document.querySelectorAll({selector!r})].filter(it => it.checkVisibility());
        var boxes = matches.map(it => it.getBoundingClientRect());
        matches.forEach(it => it.classList.remove({name!r}))""")
    photograph(page, "after")
    return page.run(f"""
        matches.forEach(it => it.classList.add({name!r}));
        matches.map((it, i) => [it.textContent, pixels.changedArea(boxes[i], {contrast})])""")


def shown(page, selector, name):
    """The text of the matches that plainly look different for having this class."""
    areas = areas_changed(page, selector, name, SIGNAL_CONTRAST)
    return [text for text, area in areas if area >= LEAST_AREA]


def expect(what, got, wanted):
    if got != wanted:
        faults.append(f"{what}: {got!r}, and not {wanted!r}")


def play_the_first_car(page, theme):
    page.click("Coach −50¢")
    page.press(*"ow at")
    time.sleep(1)
    page.click("Show me −whole tip")
    photograph(page, "before")
    dim = shown(page, ".key.dead-end", "dead-end")
    expect(f"{theme}, lit keys", sorted(set("ABCDEFGHIJKLMNOPQRSTUVWXYZ") - set(dim)), [*"AEHILORTWY"])
    expect(f"{theme}, ringed key", shown(page, ".key.named", "named"), ["Space"])
    expect(f"{theme}, done letters", shown(page, ".tile.done", "done"), [*"OAWAT"])
    expect(f"{theme}, pips", len(shown(page, ".slot .pips", "pips")), 4)
    expect(f"{theme}, letters off track", shown(page, ".slot.astray", "astray"), ["T"])

    page.press("Escape", *"waiter oil", "Enter")
    photograph(page, "before")
    letters = page.run("pixels.texts('.weave .letter')")
    readable = "".join(letter for letter, contrast in letters if contrast >= 7)
    expect(f"{theme}, the receipt's phrases", readable, "WAITEROIL" "OWATILER")


def check_screen(page, screen):
    """All text is easy to read, and each signal that shows in the usual colors still does."""
    set_theme(page, None)
    photograph(page, "before")
    usual = {}
    for name, marked in SIGNALS.items():
        # The picture keeps its own colors.
        selector = f":is(.top-bar, .desk) {marked}"
        if page.run(f"document.querySelector({selector!r}) !== null"):
            usual[selector, name] = areas_changed(page, selector, name, 1.1)

    for theme in THEMES:
        set_theme(page, theme)
        photograph(page, "before")
        texts = page.run("pixels.texts('body')")
        assert len(texts) >= 10, f"Too little text was found on {screen}: {texts}"
        faint = [text for text, contrast in texts if contrast < TEXT_CONTRAST]
        expect(f"{theme}, {screen}, faint text", faint, [])
        for (selector, name), before in usual.items():
            forced = areas_changed(page, selector, name, SIGNAL_CONTRAST)
            lost = [text for (text, was), (_, now) in zip(before, forced) if now < min(was, LEAST_AREA)]
            expect(f"{theme}, {screen}, lost their {name}", lost, [])


for theme in THEMES:
    with open_page(900, 720) as page:
        set_theme(page, theme)
        play_the_first_car(page, theme)

with open_page(900, 720) as page:
    page.click("Hint −20¢")
    page.click("Coach −50¢")
    page.press(*"waiter oil")
    check_screen(page, "a good phrase")
    page.click("Show me −whole tip")
    page.press(*" wow wow")
    check_screen(page, "a costly phrase")
    page.press("Enter")
    check_screen(page, "a receipt")
    page.press("Enter")
    check_screen(page, "a summary")
    page.click("How to play")
    check_screen(page, "the help")

with open_page(375, 553, touch=True) as page:
    page.click("Rush hour")
    page.press(*"fan chains gas", "Enter", "Enter", *"oil bq")
    check_screen(page, "a complaint on a small phone")
    page.press(*"olts seats", "Enter")
    check_screen(page, "a full line on a small phone")

assert not faults, "\n" + "\n".join(faults)
