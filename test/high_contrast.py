#!/usr/bin/env -S python3 -B
"""In a high-contrast theme, light or dark, the tools, the bar of polish and the marks for wins can be read."""
from concurrent.futures import ThreadPoolExecutor

from chromium import button, open_page

READABLE = 4.5


def force_colors(tab, scheme):
    features = {"forced-colors": "active", "prefers-color-scheme": scheme}
    tab.call("Emulation.setEmulatedMedia", features=[{"name": k, "value": v} for k, v in features.items()])
    tab.settle()


def look(tab):
    """Takes a picture of the window, for `colors_in` to read."""
    picture = tab.call("Page.captureScreenshot", optimizeForSpeed=True)["data"]
    tab.run(f"""(async () => {{
        const image = await createImageBitmap(new Blob([Uint8Array.fromBase64("{picture}")]))
        window.seen = new OffscreenCanvas(image.width, image.height).getContext("2d", {{willReadFrequently: true}})
        seen.drawImage(image, 0, 0)
    }})()""")


def colors_in(tab, part, start=0, end=1):
    """Counts the pixels of each color in an element or a text, between these shares of its width."""
    counts = tab.run(f"""{{
        let part = {part}
        if (part instanceof Text) {{ const range = new Range(); range.selectNode(part); part = range }}
        const box = part.getBoundingClientRect()
        const area = [box.x + box.width * {start}, box.y, box.width * {end - start}, box.height]
        const pixels = new Uint32Array(seen.getImageData(...area.map(it => Math.round(it * devicePixelRatio))).data.buffer);
        [...Map.groupBy(pixels, it => it)].map(([color, all]) => [color, all.length])
    }}""")
    return {tuple(color.to_bytes(4, "little")[:3]): count for color, count in counts}


def commonest(colors):
    return max(colors, key=colors.get)


def contrast(one, other):
    """As WCAG defines it."""
    def luminance(color):
        r, g, b = (v / 255 / 12.92 if v <= 10 else ((v / 255 + 0.055) / 1.055) ** 2.4 for v in color)
        return 0.2126 * r + 0.7152 * g + 0.0722 * b
    dark, light = sorted([luminance(one), luminance(other)])
    return (light + 0.05) / (dark + 0.05)


def ink_contrast(colors, ground):
    """The contrast with the ground that a fiftieth of the pixels reach, so a few specks won't do."""
    wanted = sum(colors.values()) / 50
    for color in sorted(colors, key=lambda it: -contrast(it, ground)):
        wanted -= colors[color]
        if wanted <= 0:
            return contrast(color, ground)


def check_tool(tab, label, where):
    tool = button(label)
    ground = commonest(colors_in(tab, tool))
    parts = {
        "name": f"[...{tool}.querySelector('.name').childNodes].find(it => it instanceof Text && it.data.trim())",
        "icon": f"{tool}.querySelector('.picture')",
    }
    if label not in ["Remove", "Undo"]:
        parts["count"] = f"{tool}.querySelector('small').firstChild"
    for name, part in parts.items():
        found = ink_contrast(colors_in(tab, part), ground)
        assert found >= READABLE, f"{where}: the {name} of {label} has a contrast of {found:.1f}"
    return ground


def check_bar(tab, where):
    """The stump has a polish of 62, of 100."""
    bar = "document.querySelector('progress')"
    page = commonest(colors_in(tab, "document.querySelector('#company')"))
    filled, rest = colors_in(tab, bar, 0.05, 0.6), colors_in(tab, bar, 0.65, 0.95)
    assert contrast(commonest(filled), page) >= READABLE, f"{where}: the bar doesn't show"
    assert contrast(commonest(filled), commonest(rest)) >= READABLE, f"{where}: the bar has no end"
    assert ink_contrast(rest, page) >= READABLE, f"{where}: the bar's full length doesn't show"


def check_tools(tab, where):
    """Chooses each tool in turn, and looks at them all, with the mouse on it and off it."""
    labels = tab.run("[...document.querySelectorAll('.tools button:enabled')].map(it => it.ariaLabel ?? it.textContent)")
    assert len(labels) == 7
    for chosen in labels:
        if chosen == "Undo":
            continue
        tab.click(chosen)
        look(tab)
        grounds = {label: check_tool(tab, label, f"{where}, with {chosen} chosen") for label in labels}
        for label in labels:
            stands_out = contrast(grounds[chosen], grounds[label]) >= READABLE
            assert stands_out or label == chosen, f"{where}: the chosen {chosen} looks like {label}"
        tab.point_at(*tab.middle_of(button(chosen)))
        look(tab)
        assert check_tool(tab, chosen, f"{where}, under the mouse") == grounds[chosen]


def check_done_mark(tab, where):
    """A challenge that's done has a ring or a disc around its number, so ink at its very edge."""
    tab.run("""localStorage["rhinos.record"] = '{"best_days":[["ring",7]]}'
        dispatchEvent(new StorageEvent("storage", {key: "rhinos.record", storageArea: localStorage}))""")
    tab.middle_of(button("Ring around the hill, done"))
    tab.settle()
    look(tab)
    for label, is_done in [("Ring around the hill, done", True), ("Crossroads", False)]:
        ground = commonest(colors_in(tab, button(label)))
        edge = colors_in(tab, f"{button(label)}.querySelector('.stop')", 0, 0.2)
        assert (ink_contrast(edge, ground) >= READABLE) == is_done, f"{where}: {label} is marked wrongly"


def click_map(tab, offset=0):
    x, y = tab.middle_of("document.querySelector('#map')")
    tab.click_at(x + offset, y)


def check_theme(scheme, size):
    where = f"{scheme} at {size}"
    with open_page(*size) as tab:
        force_colors(tab, scheme)
        for label in ["Waterhole", "Remove"]:
            tab.click(label)
            look(tab)
            check_tool(tab, label, where)
        tab.middle_of("document.querySelector('#company')")
        look(tab)
        check_bar(tab, where)
        check_done_mark(tab, where)

        # In each of these, one tool has run out.
        tab.click("Crossroads")
        click_map(tab)
        assert tab.run("document.querySelector('#left-waterhole').textContent") == "0 left"
        check_tools(tab, where)
        tab.click("My maps")
        tab.click("New map")
        for step in range(8):
            click_map(tab, 25 * step - 90)
        assert tab.run("document.querySelector('#left-hill').textContent") == "0 left"
        check_tools(tab, f"{where}, in the maker")


with ThreadPoolExecutor() as pool:
    runs = [pool.submit(check_theme, scheme, size)
            for scheme in ["light", "dark"] for size in [(1280, 800, 1), (390, 800, 2)]]
for run in runs:
    run.result()
