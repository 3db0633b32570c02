"""A tab of the built page, which keeps the pages that it leaves for Back and Forward."""
import contextlib, json, math, sys

from chromium import new_browser

# Radius and center of a true circle for each year.
RINGS = {
    42: [(120, 506, 585), (172, 503, 416), (155, 336, 648), (166, 658, 354), (230, 672, 547), (208, 338, 512), (247, 524, 720)],
    7: [(143, 316, 540), (177, 649, 393), (219, 511, 518), (167, 559, 709), (227, 381, 392), (249, 679, 548), (261, 328, 683)],
}

# A stray in each year.
STRAYS = {
    42: [(627, 861), (865, 124), (914, 642), (786, 428), (816, 101), (324, 910), (885, 421)],
    7: [(721, 341), (851, 563), (495, 888), (262, 795), (200, 916), (183, 569), (162, 671)],
}

# These events go straight to the meadow, so only the page's own rules can stop them.
HELPERS = """
const one = selector => document.querySelector(selector);
const texts = selector => [...document.querySelectorAll(selector)].map(it => it.textContent);
function drag(points) {
  const canvas = one("#meadow"), box = canvas.getBoundingClientRect();
  const event = (type, [x, y], more) => new PointerEvent(type, {
    bubbles: true, pointerId: 1, isPrimary: true, ...more,
    clientX: box.x + x * box.width / 1000, clientY: box.y + y * box.width / 1000,
  });
  const coalescedEvents = points.map(point => event("pointermove", point));
  canvas.dispatchEvent(event("pointerdown", points[0]));
  canvas.dispatchEvent(event("pointermove", points.at(-1), {coalescedEvents}));
  canvas.dispatchEvent(event("pointerup", points.at(-1)));
}
"""


class Tab:
    def __init__(self, browser, site):
        self.browser, self.site = browser, site
        self.pages_brought_back = 0
        browser.call("Emulation.setDeviceMetricsOverride", width=320, height=568, deviceScaleFactor=1, mobile=False)
        browser.call("Emulation.setEmulatedMedia", features=[{"name": "prefers-reduced-motion", "value": "reduce"}])

    def run(self, code):
        """Returns what the code does, once the page has had time to show its effects."""
        settle = "await new Promise(done => setTimeout(done))"
        expression = f"(async () => {{ {HELPERS} const result = (() => {{ {code} }})(); {settle}; return result }})()"
        answer = self.browser.call("Runtime.evaluate", expression=expression, awaitPromise=True, returnByValue=True)
        if "exceptionDetails" in answer:
            sys.exit(f"the page threw: {answer['exceptionDetails']}")
        return answer["result"].get("value")

    def move(self, method, **params):
        self.run("window.isLeft = true; onpageshow = onpopstate = () => { isLeft = false }")
        self.browser.call(method, **params)
        self.browser.wait_for("!window.isLeft && document.querySelector('#meadow, pre') != null")
        self.pages_brought_back += self.run("return window.isLeft === false")

    def open(self, query):
        self.move("Page.navigate", url=self.site + query)

    def leave_site(self):
        self.move("Page.navigate", url="data:text/plain,elsewhere")

    def query(self):
        return self.run("return location.search")

    def is_on_site(self):
        return self.entry(0)["url"].startswith(self.site)

    def reload(self):
        self.move("Page.reload")

    def entry(self, steps):
        history = self.browser.call("Page.getNavigationHistory")
        at = history["currentIndex"] + steps
        return history["entries"][at] if 1 <= at < len(history["entries"]) else None

    def go(self, steps):
        self.move("Page.navigateToHistoryEntry", entryId=self.entry(steps)["id"])

    def press(self, label):
        self.run(f"[...document.querySelectorAll('button')].find(it => (it.ariaLabel ?? it.textContent) == {json.dumps(label)}).click()")

    def press_escape(self):
        for type in ["keyDown", "keyUp"]:
            self.browser.call("Input.dispatchKeyEvent", type=type, key="Escape", code="Escape", windowsVirtualKeyCode=27)
        self.run("")

    def press_enter_with_nothing_focused(self):
        self.run("document.activeElement.blur()")
        for type in ["keyDown", "keyUp"]:
            self.browser.call("Input.dispatchKeyEvent", type=type, key="Enter", code="Enter", windowsVirtualKeyCode=13)

    def tap(self, x, y):
        self.run(f"drag([[{x}, {y}]])")

    def draw(self, radius, x, y, laps=1, positions=91):
        step = laps * math.tau / (positions - 1)
        self.run(f"drag(Array.from({{length: {positions}}}, (_, i) => [{x} + {radius} * Math.cos(i * {step}), {y} + {radius} * Math.sin(i * {step})]))")

    def leave_any_review(self):
        self.run("one('.review .onward')?.click()")

    def play(self, rings):
        for ring in rings:
            self.leave_any_review()
            self.draw(*ring)

    def texts(self, selector):
        return self.run(f"return texts({json.dumps(selector)})")

    def game(self):
        """The meadow, the scores, any picks, and the year to draw or else the large figure."""
        return self.texts("main > .game :is(hgroup p, .years b, .basket b, .brief h2, .verdict strong)")

    def question(self):
        return self.texts("dialog[open]:not(.journal) p")

    def wait_for_paint(self):
        self.run("return (async () => { for (let i = 0; i < 3; i++) await new Promise(requestAnimationFrame) })()")

    def picture(self):
        self.wait_for_paint()
        return self.run("return one('#meadow').toDataURL()")

    def journal(self):
        self.press("Journal")
        entries = self.texts(".entry :is(b, .badge, strong)")
        self.press("Close the journal")
        return entries


@contextlib.contextmanager
def new_tab(site, keeps_old_pages):
    """A browser with no BroadcastChannel `keeps_old_pages` after a save, and Back wakes them."""
    with new_browser() as browser:
        tab = Tab(browser, site)
        if keeps_old_pages:
            browser.call("Page.enable")
            browser.call("Page.addScriptToEvaluateOnNewDocument", source="delete window.BroadcastChannel")
        tab.open("?meadow=42")
        yield tab
        if keeps_old_pages and not tab.pages_brought_back:
            sys.exit("Chromium kept no page for Back, so this has tested nothing")


def about(meadow):
    return [f"The rings that you’ve finished in meadow {meadow} will be lost."]


def expect(found, wanted, when):
    if found != wanted:
        sys.exit(f"{when}: found {found}, and not {wanted}")
