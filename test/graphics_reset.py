#!/usr/bin/env -S python3 -B
"""Once the browser has restarted its graphics, everything is painted as before."""
from chromium import open_page

CANVASES = "[...document.querySelectorAll('canvas')]"


def reset_graphics(tab):
    tab.run("restored = new Set(); addEventListener('contextrestored', event => restored.add(event.target), true)")
    tab.call("Browser.crashGpuProcess")
    tab.wait_until(f"{CANVASES}.every(canvas => restored.has(canvas))")
    tab.settle()


def pictures(tab):
    return tab.run(f"{CANVASES}.map(canvas => [canvas.closest('button')?.ariaLabel ?? (canvas.id || 'land'), canvas.toDataURL()])")


def expect_unharmed(tab, names):
    before, saves = pictures(tab), tab.run("({...localStorage})")
    assert [name for name, _ in before] == ["land", "map"] + names
    reset_graphics(tab)
    changed = [was[0] for was, now in zip(before, pictures(tab)) if was != now]
    assert not changed, f"these aren't as they were: {changed}"
    assert tab.run("({...localStorage})") == saves


# Whatever is on the screen, and however it's painted, the whole window has to look the same.
for size in [(1280, 800, 1), (390, 1100, 2)]:
    with open_page(*size) as tab:
        for buttons in [["Hint"], ["Spectacles", "Field guide"], ["Back to the savanna", "My maps", "New map"]]:
            for label in buttons:
                tab.click(label)
            before = tab.call("Page.captureScreenshot")
            reset_graphics(tab)
            assert tab.call("Page.captureScreenshot") == before, f"the window changed after {buttons} at {size}"

with open_page() as tab:
    tab.click("Ring around the hill")
    expect_unharmed(tab, ["Wallow", "Stump", "Thorns"])
    tab.click("My maps")
    tab.click("New map")
    tab.click_at(*tab.middle_of("document.querySelector('#map')"))
    assert tab.run("document.querySelector('#left-hill').textContent") == "7 left"
    expect_unharmed(tab, ["Waterhole", "Wallow", "Stump", "Shade tree", "Thorns"])
