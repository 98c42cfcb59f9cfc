#!/usr/bin/env python3
"""Checks in Chromium that the built site paints each figure in his team's and his habit's colors.

The help speaks of "the blue team", "no red beside him", "a green headband" and "graybeards". Those
colors come from the style sheets, which a page test can't read back.
"""
import colorsys, functools, html, http.server, json, os, re, shutil, subprocess, sys
import tempfile, threading

# This play has every role and every habit.
PLAY = "hard-42"

# The probe opens the game in a frame, and writes out the fill of each part that shows.
PROBE = """<!doctype html><pre></pre><iframe src="/?play=%s" width="1200" height="900"></iframe>
<script>
const timer = setInterval(() => {
  const figures = [...frames[0].document.querySelectorAll("#court .figure")]
  if (figures.length != 10) return
  clearInterval(timer)
  const fill = part => part?.checkVisibility({ opacityProperty: true, visibilityProperty: true })
    ? frames[0].getComputedStyle(part).fill : "none"
  document.querySelector("pre").textContent = JSON.stringify(figures.map(figure => [
    figure.getAttribute("aria-label"),
    ["jersey", "emblem", "headband", "beard"].map(name => fill(figure.querySelector("." + name))),
  ]))
}, 50)
</script>""" % PLAY


class Site(http.server.SimpleHTTPRequestHandler):
    def do_GET(self):
        if self.path != "/probe":
            return super().do_GET()
        self.send_response(200)
        self.send_header("Content-Type", "text/html")
        self.end_headers()
        self.wfile.write(PROBE.encode())

    def log_message(self, *_):
        pass


def read_figures(chromium):
    handler = functools.partial(Site, directory=os.environ["SITE"])
    server = http.server.ThreadingHTTPServer(("127.0.0.1", 0), handler)
    threading.Thread(target=server.serve_forever, daemon=True).start()
    with tempfile.TemporaryDirectory(ignore_cleanup_errors=True) as profile:
        # Chromium's sandbox won't start as root.
        flags = ["--no-sandbox"] if os.geteuid() == 0 else []
        flags += ["--headless", "--disable-background-networking", f"--user-data-dir={profile}"]
        flags += ["--virtual-time-budget=10000", "--dump-dom"]
        page = subprocess.run([chromium, *flags, f"http://127.0.0.1:{server.server_port}/probe"],
                              capture_output=True, text=True, timeout=120)
    found = re.search(r"<pre>(.+?)</pre>", page.stdout)
    if not found:
        sys.exit(f"The figures were never drawn.\n{page.stderr}")
    return json.loads(html.unescape(found[1]))


def color_name(fill):
    """What a person would call a color, so that a shade can be changed without changing this."""
    rgb = re.fullmatch(r"rgb\((\d+), (\d+), (\d+)\)", fill)
    if not rgb:
        return fill
    hue, saturation, value = colorsys.rgb_to_hsv(*(int(part) / 255 for part in rgb.groups()))
    if value < 0.5:
        return "dark"
    if saturation < 0.2:
        return "gray"
    hues = {"red": 0, "orange": 25, "yellow": 55, "green": 130, "blue": 220, "purple": 290}
    return min(hues, key=lambda name: abs((hues[name] - hue * 360 + 180) % 360 - 180))


def main():
    chromium = (os.environ.get("CHROME_PATH") or os.environ.get("CHROME")
                or shutil.which("chromium") or shutil.which("google-chrome"))
    if not chromium:
        with open(os.environ["SKIP_FILE"], "w") as reason:
            reason.write("It needs Chromium.")
        return

    for label, fills in read_figures(chromium):
        habit, role = label.split()[:2]
        expected = [
            "red" if role == "defender" else "blue",
            "yellow" if role == "shooter" else "none",
            "green" if habit == "sophomore" else "none",
            "gray" if habit == "veteran" else "none",
        ]
        painted = [color_name(fill) for fill in fills]
        if painted != expected:
            sys.exit(f"The {label} has a jersey, emblem, headband and beard of {painted}, "
                     f"and not {expected}.")


main()
