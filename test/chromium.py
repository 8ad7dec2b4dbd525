"""Drives Chromium, for what a scene can't do, such as splitting a page into sheets of paper."""
import base64
import contextlib
import json
import os
import re
import subprocess
import zlib

from built_server import PORT, wait_for


class NoChromium(Exception):
    """It isn't installed, or can't start on this machine."""


class Tab:
    def __init__(self, commands, replies):
        self.commands, self.replies, self.sent, self.session = commands, replies, 0, {}
        try:
            target = self.send("Target.createTarget", url="about:blank")
        except (BrokenPipeError, EOFError) as cause:
            raise NoChromium from cause
        self.session = self.send("Target.attachToTarget", flatten=True, **target)

    def send(self, method, **params):
        self.sent += 1
        command = dict(id=self.sent, method=method, params=params, **self.session)
        self.commands.write(json.dumps(command).encode() + b"\0")
        while True:
            message = json.loads(b"".join(iter(self.next_byte, b"\0")))
            if message.get("id") == self.sent:
                assert "result" in message, message
                return message["result"]

    def next_byte(self):
        byte = self.replies.read(1)
        if not byte:
            raise EOFError("Chromium has stopped")
        return byte

    def value_of(self, script):
        answer = self.send("Runtime.evaluate", expression=script, returnByValue=True)
        assert "exceptionDetails" not in answer, answer
        return answer["result"].get("value")

    def visit(self, client, path, selector):
        """Opens a screen as this client, and waits until something on it matches the selector."""
        name, value = client.cookie.split("=", 1)
        url = f"http://127.0.0.1:{PORT}{path}"
        self.send("Network.setCookie", name=name, value=value, url=url, path="/")
        self.send("Page.navigate", url=url)
        wait_for(lambda: self.value_of(f"!!document.querySelector({selector!r})"))

    def printed_on_a4(self):
        """Returns the text on each upright page, without spaces, since a PDF may leave them out."""
        pdf = self.send("Page.printToPDF", paperWidth=8.27, paperHeight=11.69)["data"]
        return ["".join(page.split()) for page in pages_of(base64.b64decode(pdf))]


@contextlib.contextmanager
def open_tab(folder):
    (its_input, commands), (replies, its_output) = os.pipe(), os.pipe()
    flags = [
        "--headless", "--remote-debugging-pipe", "--disable-background-networking",
        f"--user-data-dir={folder}/chromium",
    ]
    if os.environ.get("STET_NO_BROWSER_SANDBOX"):
        flags.append("--no-sandbox")

    # It takes commands on descriptor 3, and replies on 4.
    browser = subprocess.Popen(
        ["sh", "-c", 'exec chromium "$@" 3<&0 4>&1 </dev/null >/dev/null 2>&1', "sh", *flags],
        stdin=its_input, stdout=its_output,
    )
    os.close(its_input)
    os.close(its_output)
    with open(commands, "wb", buffering=0) as sending, open(replies, "rb") as receiving:
        try:
            yield Tab(sending, receiving)
        finally:
            sending.close()  # which ends it
            browser.wait(30)


def pages_of(pdf):
    """Reads just as much of PDF as Chromium writes."""
    objects = dict(re.findall(r"(\d+) 0 obj\n(.*?)\nendobj", pdf.decode("latin-1"), re.S))

    def stream(field, parent):
        body = objects[re.search(rf"/{field} (\d+) 0 R", parent)[1]].partition("stream\n")[2]
        return zlib.decompressobj().decompress(body.encode("latin-1")).decode("latin-1")

    def letters_of(font):
        table, letters = stream("ToUnicode", font).partition("endcodespacerange")[2], {}
        for first, last, letter in re.findall(r"^<(\w+)> (?:<(\w+)> )?<(\w+)>$", table, re.M):
            for step in range(int(last or first, 16) - int(first, 16) + 1):
                code = f"{int(letter, 16) + step:0{len(letter)}X}"
                letters[f"{int(first, 16) + step:0{len(first)}X}"] = bytes.fromhex(code)
        return letters

    for page in (body for body in objects.values() if "/Type /Page\n" in body):
        fonts, text = dict(re.findall(r"/(F\d+) (\d+) 0 R", page)), b""
        for font, glyphs in re.findall(r"/(F\d+) \S+ Tf|<(\w+)> Tj", stream("Contents", page)):
            if font:
                letters = letters_of(objects[fonts[font]])
            width = len(next(iter(letters)))
            text += b"".join(letters.get(it, b"") for it in re.findall("." * width, glyphs))
        yield text.decode("utf-16-be")
