#!/usr/bin/env python3
"""Looks at the built page with forced colors on, in the light scheme and in the dark."""
import os
import sys

sys.dont_write_bytecode = True
from chromium import page_of

# The texts in an element whose contrast with what's behind them is under WCAG's 4.5 to 1.
FAINT_TEXTS = """selector => {
    const paint = new OffscreenCanvas(1, 1).getContext("2d", { willReadFrequently: true })
    const luminance = colors => {
        for (const color of colors) { paint.fillStyle = color; paint.fillRect(0, 0, 1, 1) }
        const [r, g, b] = [...paint.getImageData(0, 0, 1, 1).data].map(byte => byte / 255)
            .map(part => part <= 0.04045 ? part / 12.92 : ((part + 0.055) / 1.055) ** 2.4)
        return 0.2126 * r + 0.7152 * g + 0.0722 * b + 0.05
    }
    const canvas = matchMedia("(prefers-color-scheme: dark)").matches ? "black" : "white"
    const behind = element =>
        element ? [...behind(element.parentElement), getComputedStyle(element).backgroundColor] : [canvas]
    const has_text = element => [...element.childNodes].some(node => node.nodeType == 3 && node.data.trim())
    document.getAnimations().forEach(animation => animation.finish())
    return [...document.querySelector(selector).querySelectorAll(":not(svg *)")]
        .filter(element => has_text(element) && element.checkVisibility())
        .filter(element => {
            const back = behind(element)
            const ratio = luminance([...back, getComputedStyle(element).color]) / luminance(back)
            return Math.max(ratio, 1 / ratio) < 4.5
        })
        .map(element => element.textContent)
}"""

MARK = """selector => {
    const style = getComputedStyle(document.querySelector(selector))
    return [style.border, style.boxShadow, style.background]
}"""

failures = []


def expect(holds, complaint):
    if not holds:
        failures.append(complaint)


def check_first_chart(page, scheme):
    page.open("?evening=1", scheme)
    looks = {}
    for side in ["front", "back"]:
        for square in range(16):
            looks.setdefault(page.picture(f"#cell-{side}-{square}"), []).append(square)
    both = [0, 1, 4, 5]
    on_top = [square for square in range(16) if square not in both]
    expect(list(looks.values()) == [both, on_top, list(range(16))],
           f"{scheme}: the chart's looks are {list(looks.values())}")

    # No face here would be stained without being on top, so one is made to.
    page.run("() => document.querySelector('#cell-back-0').classList.add('at-risk')")
    for entry, cell in [(".key .on-top", "#cell-front-2"), (".key .at-risk", "#cell-back-0")]:
        expect(page.run(MARK, entry) == page.run(MARK, cell), f"{scheme}: {entry} isn't like {cell}")


def check_chosen_cook(page, scheme):
    page.open("?banquet=1", scheme)
    faint = page.run(FAINT_TEXTS, "#choose-wen[aria-pressed='true']")
    expect(not faint, f"{scheme}: the chosen cook's {faint} is hard to read")


with page_of(os.environ["SITE"]) as page:
    for scheme in ["light", "dark"]:
        for check in [check_first_chart, check_chosen_cook]:
            check(page, scheme)

sys.exit("\n".join(failures) or None)
