#!/usr/bin/env python3
"""Publishes most of a million-word manuscript, without corrections and then with thousands, and reads
the pages back with Python's HTML parser. Then it adds a link to a shop, with a long and awkward address."""
import os
import string
import subprocess
from html.parser import HTMLParser
from pathlib import Path

CHAPTERS, SCENES, PARAGRAPHS, WORDS = 200, 5, 20, 50
ALLOWANCE = 950_000

# Each scene is a list of the words that a reader should see, and whether they're italic.
scenes, regions, body = [], [], []
for chapter in range(1, CHAPTERS + 1):
    for scene in range(SCENES):
        divider = "* * *" if scene else f"Chapter {chapter}"
        body.append(f'<text:p text:style-name="C">{divider}</text:p>')
        scenes.append([] if scene else [("Chapter", False), (str(chapter), False)])
        for _ in range(PARAGRAPHS):
            key = len(body)
            italic, *rest = [f"w{key}x{at}" for at in range(WORDS)]
            scenes[-1] += [(italic, True), *((word, False) for word in rest)]
            regions.append(
                f'<text:changed-region text:id="c{key}"><text:deletion><text:p> cut</text:p>'
                "</text:deletion></text:changed-region>"
            )
            body.append(
                f'<text:p><text:span text:style-name="I">{italic}</text:span> {" ".join(rest)}'
                f'<text:change text:change-id="c{key}"/>'
                "<office:annotation><text:p> private</text:p></office:annotation></text:p>"
            )

namespaces = {"office": "office", "text": "text", "style": "style", "fo": "xsl-fo-compatible"}
declarations = " ".join(
    f'xmlns:{prefix}="urn:oasis:names:tc:opendocument:xmlns:{name}:1.0"' for prefix, name in namespaces.items()
)
Path("large.fodt").write_text(f"""<office:document {declarations}><office:automatic-styles>
<style:style style:name="C" style:family="paragraph"><style:paragraph-properties fo:text-align="center"/></style:style>
<style:style style:name="I" style:family="text"><style:text-properties fo:font-style="italic"/></style:style>
</office:automatic-styles><office:body><office:text>
<text:tracked-changes>{"".join(regions)}</text:tracked-changes>{"".join(body)}
</office:text></office:body></office:document>""")


class Page(HTMLParser):
    def __init__(self, name):
        super().__init__()
        self.words, self.next, self.open = [], None, set()
        self.links = []  # each one's address and wording
        self.feed(Path("site", name).read_text(encoding="utf-8"))

    def handle_starttag(self, tag, attributes):
        self.open.add(tag)
        if tag == "a":
            self.links.append([dict(attributes)["href"], ""])
        if ("rel", "next") in attributes:
            self.next = dict(attributes)["href"]

    def handle_endtag(self, tag):
        self.open.discard(tag)

    def handle_data(self, data):
        if "a" in self.open:
            self.links[-1][1] += data
        if "main" in self.open:
            self.words += [(word, "em" in self.open) for word in data.split()]


def check(scenes, *options, allowance=ALLOWANCE):
    command = [os.environ["PROGRAM"], "large.fodt", "--words", str(allowance), "--out", "site", "--edits", "accept"]
    subprocess.run([*command, *options], check=True, stdout=subprocess.DEVNULL)

    expected = []
    for scene in scenes:
        if len(expected) + len(scene) > allowance:
            break
        expected += scene

    published, name = [], "chapter-1.html"
    while name:
        page = Page(name)
        published += page.words
        name = page.next

    assert published == expected, f"published {len(published)} words, and expected {len(expected)}"


check(scenes)

# She starts at the second chapter, omits each scene's last paragraph, and starts a scene at the one before.
corrections, corrected = ["[Chapter 2]: start"], []
for scene in scenes[SCENES:]:
    corrections += [f"[{scene[-WORDS][0]} …]: omit", f"[{scene[-2 * WORDS][0]} …]: scene"]
    corrected += [scene[: -2 * WORDS], scene[-2 * WORDS : -WORDS]]

Path("corrections.txt").write_text("\n".join(corrections), encoding="utf-8")
check(corrected, "--corrections", "corrections.txt")

# There's just room for all but the last chapter, and for that one's heading.
address = "https://ida@shop.example/" + string.punctuation * 3000 + "é灯&copy=1&amp;</a><script>"
check(scenes, "--buy", address, allowance=sum(map(len, scenes[:-SCENES])) + 2)
for name, wording in [(f"chapter-{CHAPTERS - 1}.html", f"Continue with Chapter {CHAPTERS}"), ("index.html", "Buy the book")]:
    assert [link for link in Page(name).links if not link[0].startswith("./")] == [[address, wording]], name
