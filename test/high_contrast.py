#!/usr/bin/env python3
"""Plays with forced colors, dark and then light, and measures what's drawn."""
import pathlib
import time

from support.chromium import open_page

# WCAG's least contrast for a mark that carries a meaning.
SIGNAL_CONTRAST = 3

faults = []


def set_theme(page, theme):
    """The theme is "dark" or "light", or None for the page's usual colors."""
    features = {"prefers-reduced-motion": "reduce"}
    if theme:
        features |= {"forced-colors": "active", "prefers-color-scheme": theme}
    page.call("Emulation.setEmulatedMedia", features=[{"name": k, "value": v} for k, v in features.items()])
    page.run(pathlib.Path("test/support/pixels.js").read_text())


def photograph(page, name):
    shot = page.call("Page.captureScreenshot", optimizeForSpeed=True)["data"]
    page.run(f"pixels.keep('{name}', '{shot}')")


def text_contrasts(page, selector):
    photograph(page, "before")
    return page.run(f"pixels.texts({selector!r})")


def areas_changed(page, selector, name, contrast):
    """Takes this class off each match for a moment. Gives each one's text, and how much that changed."""
    photograph(page, "before")
    page.run(f"""
        var matches = [...document.querySelectorAll({selector!r})].filter(it => it.checkVisibility());
        var boxes = matches.map(it => it.getBoundingClientRect());
        matches.forEach(it => it.classList.remove({name!r}))""")
    photograph(page, "after")
    return page.run(f"""
        matches.forEach(it => it.classList.add({name!r}));
        matches.map((it, i) => [it.textContent, pixels.changedArea(boxes[i], {contrast})])""")


def shown(page, selector, name):
    """The text of the matches that plainly look different for having this class."""
    areas = areas_changed(page, selector, name, SIGNAL_CONTRAST)
    return [text for text, area in areas if area >= 10]


def expect(what, got, wanted):
    if got != wanted:
        faults.append(f"{what}: {got!r}, and not {wanted!r}")


def play_the_first_car(page, theme):
    page.click("Coach −50¢")
    page.press(*"ow at")
    time.sleep(1)
    page.click("Show me −whole tip")
    dim = shown(page, ".key.dead-end", "dead-end")
    expect(f"{theme}, lit keys", sorted(set("ABCDEFGHIJKLMNOPQRSTUVWXYZ") - set(dim)), [*"AEHILORTWY"])
    expect(f"{theme}, ringed key", shown(page, ".key.named", "named"), ["Space"])
    expect(f"{theme}, done letters", shown(page, ".tile.done", "done"), [*"OAWAT"])
    expect(f"{theme}, pips", len(shown(page, ".slot .pips", "pips")), 4)
    expect(f"{theme}, letters off track", shown(page, ".slot.astray", "astray"), ["T"])

    page.press("Escape", *"waiter oil", "Enter")
    letters = text_contrasts(page, ".weave .letter")
    readable = "".join(letter for letter, contrast in letters if contrast >= 7)
    expect(f"{theme}, the receipt's phrases", readable, "WAITEROIL" "OWATILER")


for theme in ["dark", "light"]:
    with open_page(900, 720) as page:
        set_theme(page, theme)
        play_the_first_car(page, theme)

assert not faults, "\n" + "\n".join(faults)
