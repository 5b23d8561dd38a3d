#!/usr/bin/env python3
"""Looks at the built page with forced colors on, in the light scheme and in the dark."""
import os
import sys

sys.dont_write_bytecode = True
from chromium import page_of

# The texts in an element whose contrast with what's behind them is under WCAG's 4.5 to 1.
FAINT_TEXTS = """selector => {
    const paint = new OffscreenCanvas(1, 1).getContext("2d", { willReadFrequently: true })
    const luminance = colors => {
        for (const color of colors) { paint.fillStyle = color; paint.fillRect(0, 0, 1, 1) }
        const [r, g, b] = [...paint.getImageData(0, 0, 1, 1).data].map(byte => byte / 255)
            .map(part => part <= 0.04045 ? part / 12.92 : ((part + 0.055) / 1.055) ** 2.4)
        return 0.2126 * r + 0.7152 * g + 0.0722 * b + 0.05
    }
    const canvas = matchMedia("(prefers-color-scheme: dark)").matches ? "black" : "white"
    const behind = element =>
        element ? [...behind(element.parentElement), getComputedStyle(element).backgroundColor] : [canvas]
    const has_text = element => [...element.childNodes].some(node => node.nodeType == 3 && node.data.trim())
    document.getAnimations().forEach(animation => animation.finish())
    return [...document.querySelector(selector).querySelectorAll(":not(svg *)")]
        .filter(element => has_text(element) && element.checkVisibility())
        .filter(element => {
            const back = behind(element)
            const ratio = luminance([...back, getComputedStyle(element).color]) / luminance(back)
            return Math.max(ratio, 1 / ratio) < 4.5
        })
        .map(element => element.textContent)
}"""

MARK = """selector => {
    const style = getComputedStyle(document.querySelector(selector))
    return [style.border, style.boxShadow, style.background]
}"""

failures = []


def expect(holds, complaint):
    if not holds:
        failures.append(complaint)


def check_first_chart(page, scheme):
    page.open("?evening=1", scheme)
    looks = {}
    for side in ["front", "back"]:
        for square in range(16):
            looks.setdefault(page.picture(f"#cell-{side}-{square}"), []).append(square)
    both = [0, 1, 4, 5]
    on_top = [square for square in range(16) if square not in both]
    expect(list(looks.values()) == [both, on_top, list(range(16))],
           f"{scheme}: the chart's looks are {list(looks.values())}")

    # No face here would be stained without being on top, so one is made to.
    page.run("() => document.querySelector('#cell-back-0').classList.add('at-risk')")
    for entry, cell in [(".key .on-top", "#cell-front-2"), (".key .at-risk", "#cell-back-0")]:
        expect(page.run(MARK, entry) == page.run(MARK, cell), f"{scheme}: {entry} isn't like {cell}")


def check_chosen_cook(page, scheme):
    page.open("?banquet=1", scheme)
    faint = page.run(FAINT_TEXTS, "#choose-wen[aria-pressed='true']")
    expect(not faint, f"{scheme}: the chosen cook's {faint} is hard to read")


def check_screen(page, name, states):
    """All of its text can be read, and each state shows: the element looks different without it."""
    faint = page.run(FAINT_TEXTS, "body")
    expect(not faint, f"{name}: {faint} is hard to read")
    for part, state in states:
        page.wait_for(part + state)
        page.run("selector => document.querySelector(selector).dataset.probe = ''", part + state)
        before = page.picture("[data-probe]")
        page.run("""state => {
            const element = document.querySelector("[data-probe]")
            if (state[0] == ".") element.classList.remove(state.slice(1))
            else element.removeAttribute(state.match(/[a-z-]+/)[0])
        }""", state)
        changed = sum(old != new for old, new in zip(before, page.picture("[data-probe]")))
        expect(changed > len(before) / 50, f"{name}: {part}{state} looks like any other")
        page.run("() => delete document.querySelector('[data-probe]').dataset.probe")


def check_every_screen(page, scheme):
    page.open("?banquet=1", scheme)
    check_screen(page, f"{scheme}, a banquet", [
        (".map .cell", ".at-risk"), (".map .at-risk", ".on-top"), (".map .cell", ".on-top"),
        (".key .cell", ".on-top"), (".key .cell", ".at-risk"), (".key i", ".dry"),
        ("#rail li", "[aria-current]"), (".pass button", "[aria-pressed='true']"),
    ])

    page.open("?banquet=1", scheme)
    page.click(".order .primary")
    page.click("#ask-for-hint")
    page.wait_for(".advice")
    check_screen(page, f"{scheme}, a hint", [
        (".fold", ".hinted"), (".pass [aria-pressed='false'] i", ".spent"),
    ])

    page.open("?evening=1", scheme)
    for _ in range(30):
        if page.run("() => !document.querySelector('.order')"):
            break
        page.click("#ask-for-hint")
        page.click(".advice button")
    page.click(".stains button")
    check_screen(page, f"{scheme}, closing time", [
        (".stains button", "[aria-pressed='true']"), (".segmented button", "[aria-pressed='true']"),
    ])
    page.click(".puzzle")
    page.wait_for(".week")
    check_screen(page, f"{scheme}, the washing line", [(".week a", "[aria-current]")])


def check_stains_show(page, scheme):
    """A face's stain looks the same whichever marks its cell has."""
    page.open("?evening=1", scheme)
    page.click(".order .primary")
    page.wait_for("#cell-front-0 i")
    dots = set()
    for marks in ["", "on-top", "at-risk", "on-top at-risk"]:
        page.run("marks => document.querySelector('#cell-front-0').className = `plain cell ${marks}`", marks)
        dots.add(page.picture("#cell-front-0 i", inset=2))
    expect(len(dots) == 1 and set(dots.pop()) == set("#."), f"{scheme}: a mark hides a stain")


with page_of(os.environ["SITE"]) as page:
    for scheme in ["light", "dark"]:
        for check in [check_first_chart, check_chosen_cook, check_every_screen, check_stains_show]:
            check(page, scheme)

sys.exit("\n".join(failures) or None)
