#!/usr/bin/env python3
# A page test can't change the browser's font size, so this drives Chromium on the built site. With
# larger text a larger phone scrolls too, and a finger still has to cut the thread that it pressed.
import functools, http.server, json, os, shutil, signal, subprocess, sys, tempfile, threading

chromium = os.environ.get("CHROME_PATH") or shutil.which("chromium")
if not chromium:
    with open(os.environ["SKIP_FILE"], "w") as reason:
        reason.write("Chromium isn't on the PATH.")
    sys.exit()


def send(method, **params):
    message = {"id": 1, "method": method, "params": params, **session}
    browser.stdin.write(json.dumps(message).encode() + b"\0")
    browser.stdin.flush()
    while True:
        reply = json.loads(b"".join(iter(next_byte, b"\0")))
        if "id" in reply:
            assert "result" in reply, reply
            return reply["result"]


def next_byte():
    return browser.stdout.read(1) or sys.exit("Chromium has gone.")


# Gives the script's value, once the page has had two frames to draw whatever came before.
def run(script):
    frames = "new Promise(done => requestAnimationFrame(() => requestAnimationFrame(done)))"
    reply = send(
        "Runtime.evaluate", expression=f"{frames}.then(() => {script})", awaitPromise=True, returnByValue=True
    )
    assert "exceptionDetails" not in reply, reply
    return reply["result"].get("value")


def touch(kind, *points):
    send("Input.dispatchTouchEvent", type=kind, touchPoints=[{"x": x, "y": y} for x, y in points])


def picture():
    return run("document.querySelector('#stage').getBoundingClientRect().toJSON()")


def snip_on_scrolled_page(width, height):
    send("Emulation.setDeviceMetricsOverride", width=width, height=height, deviceScaleFactor=1, mobile=True)
    send("Page.setFontSizes", fontSizes={"standard": 20})
    send("Page.navigate", url=f"http://127.0.0.1:{server.server_port}/?web=7")
    for button in ["#begin", "#hint", "#scissors"]:
        while not run(f"!!document.querySelector('{button}')"):
            pass
        run(f"document.querySelector('{button}').click()")

    assert run("(scrollTo(0, 9999), scrollY)") > 0, "The page doesn't scroll."
    before = picture()
    x, y = before["x"] + 398 * before["width"] / 800, before["y"] + 343 * before["width"] / 800
    for kind, slip in [("touchStart", 0), ("touchMove", 1)]:
        touch(kind, (x + slip, y))
        assert picture() == before, f"The picture moved at {width} by {height}."

    touch("touchEnd")
    assert run("document.querySelector('#thread-3-5')") is None, "4–6 wasn't cut."
    assert run("document.querySelector('#count').textContent") == "31 crossings"


signal.signal(signal.SIGALRM, lambda *_: sys.exit("Chromium took too long."))
signal.alarm(120)
files = functools.partial(http.server.SimpleHTTPRequestHandler, directory=os.environ["SITE"])
server = http.server.ThreadingHTTPServer(("127.0.0.1", 0), files)
threading.Thread(target=server.serve_forever, daemon=True).start()

for window in [(360, 720), (375, 553)]:
    with tempfile.TemporaryDirectory(ignore_cleanup_errors=True) as profile:
        # Chromium takes its orders on descriptors 3 and 4, and quits when they close.
        flags = ["--headless", "--no-sandbox", "--remote-debugging-pipe", f"--user-data-dir={profile}"]
        command = ["sh", "-c", 'exec "$@" 3<&0 4>&1 >/dev/null 2>&1', "sh", chromium, *flags]
        with subprocess.Popen(command, stdin=subprocess.PIPE, stdout=subprocess.PIPE) as browser:
            session = {}
            tab = send("Target.createTarget", url="about:blank")
            session = send("Target.attachToTarget", targetId=tab["targetId"], flatten=True)
            send("Emulation.setTouchEmulationEnabled", enabled=True)
            snip_on_scrolled_page(*window)
