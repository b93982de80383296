#!/usr/bin/env -S python3 -B
"""In a high-contrast theme, light or dark, the tools and the bar of polish can be read."""
import collections

from chromium import button, open_page

READABLE = 4.5


def force_colors(tab, scheme):
    features = {"forced-colors": "active", "prefers-color-scheme": scheme}
    tab.call("Emulation.setEmulatedMedia", features=[{"name": k, "value": v} for k, v in features.items()])
    tab.settle()


def look(tab):
    """Takes a picture of the window, for `colors_in` to read."""
    picture = tab.call("Page.captureScreenshot")["data"]
    tab.run(f"""(async () => {{
        const bytes = Uint8Array.from(atob("{picture}"), it => it.charCodeAt(0))
        const image = await createImageBitmap(new Blob([bytes]))
        window.seen = new OffscreenCanvas(image.width, image.height).getContext("2d")
        seen.drawImage(image, 0, 0)
    }})()""")


def colors_in(tab, part, start=0, end=1):
    """The pixels of an element or a piece of text, between these shares of its width."""
    values = tab.run(f"""{{
        let part = {part}
        if (part instanceof Text) {{ const range = new Range(); range.selectNode(part); part = range }}
        const box = part.getBoundingClientRect()
        const area = [box.x + box.width * {start}, box.y, box.width * {end - start}, box.height];
        [...seen.getImageData(...area.map(it => Math.round(it * devicePixelRatio))).data]
    }}""")
    return [tuple(values[at:at + 3]) for at in range(0, len(values), 4)]


def commonest(colors):
    return collections.Counter(colors).most_common(1)[0][0]


def contrast(one, other):
    """As WCAG defines it."""
    def luminance(color):
        r, g, b = (v / 255 / 12.92 if v <= 10 else ((v / 255 + 0.055) / 1.055) ** 2.4 for v in color)
        return 0.2126 * r + 0.7152 * g + 0.0722 * b
    dark, light = sorted([luminance(one), luminance(other)])
    return (light + 0.05) / (dark + 0.05)


def ink_contrast(colors, ground):
    """The contrast with the ground that a fiftieth of the pixels reach, so a few specks won't do."""
    return sorted(contrast(color, ground) for color in colors)[-len(colors) // 50]


def check_tool(tab, label, where):
    tool = button(label)
    ground = commonest(colors_in(tab, tool))
    parts = {
        "name": f"[...{tool}.querySelector('.name').childNodes].find(it => it instanceof Text && it.data.trim())",
        "icon": f"{tool}.querySelector('.picture')",
    }
    if label not in ["Remove", "Undo"]:
        parts["count"] = f"{tool}.querySelector('small').firstChild"
    for name, part in parts.items():
        found = ink_contrast(colors_in(tab, part), ground)
        assert found >= READABLE, f"{where}: the {name} of {label} has a contrast of {found:.1f}"
    return ground


def check_bar(tab, where):
    """The stump has a polish of 62, of 100."""
    bar = "document.querySelector('progress')"
    page = commonest(colors_in(tab, "document.querySelector('#company')"))
    filled, rest = colors_in(tab, bar, 0.05, 0.6), colors_in(tab, bar, 0.65, 0.95)
    assert contrast(commonest(filled), page) >= READABLE, f"{where}: the bar doesn't show"
    assert contrast(commonest(filled), commonest(rest)) >= READABLE, f"{where}: the bar has no end"
    assert ink_contrast(rest, page) >= READABLE, f"{where}: the bar's full length doesn't show"


for scheme in ["light", "dark"]:
    with open_page() as tab:
        force_colors(tab, scheme)
        look(tab)
        check_tool(tab, "Waterhole", scheme)
        check_bar(tab, scheme)
        tab.click("Remove")
        look(tab)
        check_tool(tab, "Remove", scheme)
