#!/usr/bin/env python3
"""Cuts large books with the built program, $PROGRAM, and reads the samples with Python's expat."""
import collections
import filecmp
import itertools
import json
import os
import random
import subprocess
import unicodedata
from pathlib import Path
from xml.etree import ElementTree
from xml.parsers import expat


def read(path, store):
    """Returns a file's count, notes and references. Expat raises an error if a tag is left open."""
    depth = collections.Counter()
    notes, counted = [], []
    references = collections.defaultdict(list)  # by the note that they're in, or None

    def start(name, attributes):
        depth[name] += 1
        if name == "note":
            notes.append(attributes["id"])
        if name == "noteref":
            references[notes[-1] if depth["note"] else None].append(attributes["to"])

    def end(name):
        depth[name] -= 1

    def text(piece):
        in_guide = depth["rt"] or depth["rtc"] or depth["rp"]
        if (store["notes"] or not depth["note"]) and (store["guides"] or not in_guide):
            counted.append(piece)

    parser = expat.ParserCreate()
    parser.StartElementHandler = start
    parser.EndElementHandler = end
    parser.CharacterDataHandler = text
    with open(path, "rb") as file:
        parser.ParseFile(file)

    count = sum(
        not c.isspace() and (store["punctuation"] or unicodedata.category(c)[0] != "P")
        for c in "".join(counted)
    )
    return count, notes, references


def read_sample(store):
    """Returns a sample's count."""
    count, notes, references = read(f"out/{store['name']}.xml", store)
    reached, waiting = set(), references[None]
    while waiting:
        reached.add(waiting[-1])
        waiting += references.pop(waiting.pop(), [])

    assert sorted(notes) == sorted(reached), store
    return count


def run(command):
    done = subprocess.run(command, shell=True, capture_output=True, text=True, timeout=60)
    return done.returncode, done.stdout.splitlines(), done.stderr.splitlines()


def cut(content, prolog="", encoding="utf-8"):
    """Cuts a book into out/. It also goes through a pipe, and so is scanned whole, into whole/."""
    with open("book.xml", "w", encoding=encoding) as file:
        file.write(f"{prolog}<book>{content}</book>")

    outcome = run('"$PROGRAM" book.xml stores.json out')
    piped = run('cd pipe; cat ../book.xml > book.xml & "$PROGRAM" book.xml ../stores.json ../whole')
    assert piped == outcome, [(code, messages[:3]) for code, _, messages in [outcome, piped]]
    return outcome


def samples():
    return {path: path.read_bytes() for out in ["out", "whole"] for path in Path(out).iterdir()}


def check_refused(content, message, **how_written):
    before = samples()
    code, report, messages = cut(content, **how_written)
    assert (code, report, len(messages)) == (2, [], 1) and message in messages[0], messages[:3]
    assert samples() == before


def write_stores(stores):
    with open("stores.json", "w") as file:
        json.dump(stores, file)


def check(content, limit, longest_step, warnings=0):
    """`longest_step` is the most that this book can add to a count between two stops."""
    stores = [
        dict(name=f"store{i}-{share}", limit=limit // share, punctuation=p, notes=n, guides=g)
        for i, (p, n, g) in enumerate(itertools.product([False, True], repeat=3))
        for share in [1, 2 + i]
    ]
    write_stores(stores)
    code, report, messages = cut(content)
    assert code == 0 and len(messages) == warnings, messages[:3]
    rows = report[1:]
    assert len(rows) == len(stores)
    for store, row in zip(stores, rows):
        count = read_sample(store)
        assert row == f"{store['name']}\t{count}\t{store['limit']}", (row, count)
        assert store["limit"] - longest_step < count <= store["limit"], row
        name = f"{store['name']}.xml"
        assert filecmp.cmp(f"out/{name}", f"whole/{name}", shallow=False), store


def novel(paragraph_count):
    rng = random.Random(1)

    def words():
        return "".join(chr(rng.randrange(0x3400, 0xA000)) for _ in range(rng.randint(2, 12)))

    texts = [
        f"{words()}，{words()}。{words()}：“{words()}！<ruby>好<rt>hǎo</rt></ruby>。”{words()}？"
        for _ in range(1000)
    ]
    body = (f"<p>{rng.choice(texts)}<noteref to='{i // 8}'/></p>\n" for i in range(paragraph_count))
    notes = (f"<note id='{i}'>{rng.choice(texts)}</note>\n" for i in range(paragraph_count // 8))
    return "".join(body) + "".join(notes)


def annotated(paragraph_count):
    """Has the rarer markup, and far notes in the reverse order. Each odd one refers only to itself."""
    text = (
        "﹁&#20070;&lt;&apos;&amp;︐<ruby>旧<rp>(</rp><rt>jiù</rt><rp>)</rp><rtc>old!</rtc></ruby>︒﹂"
        """<img alt="it's。>"/><?page 1>。?>︻好﹗走︒︼"""
    )
    body = (f'<p>{text}<noteref to="注{2 * i}"/></p>' for i in range(paragraph_count))
    notes = (
        f'<note id="注{i}">{text}<noteref to="注{i if i % 2 else i // 4 * 4}"/></note>'
        for i in reversed(range(2 * paragraph_count))
    )
    return "".join(body) + "".join(notes)


os.mkdir("pipe")
os.mkfifo("pipe/book.xml")
check(annotated(6000), limit=5000, longest_step=48)

# This has about 20 million characters.
check(novel(400_000), limit=300_000, longest_step=84)

# Neither deep nesting nor a long chain of notes may exhaust the stack.
check("<i>" * 100_000 + "一。" * 100 + "</i>" * 100_000, limit=50, longest_step=2)
chain = "".join(f"<note id='{i}'><noteref to='{(i + 1) % 100_000}'/></note>" for i in range(100_000))
check("一。<noteref to='0'/>" * 100 + chain, limit=50, longest_step=2)

# Marks without partners mustn't take quadratic time.
closers = "<p>" + "二。”" * 500_000 + "</p>"
check("<p>" + "一「。" * 500_000 + "</p>" + closers, limit=50, longest_step=3, warnings=51)
code, _, messages = cut("<p>" + "「一。" * 500_000 + "</p>" + closers)
assert code == 1 and sum(": warning: " in message for message in messages) == 500_000
assert messages[499_999].startswith("cut-samples: book.xml:1:1500007: warning: ")

# An open quotation matters only within reach, but these faults of markup do anywhere.
filler = "<p>一。</p>\n" * 200_000
check(f'<p>“</p>{filler}<p>"「</p>', limit=50, longest_step=2, warnings=1)
check_refused(f'<p>“"</p>{filler}', "book.xml:1:11: this quotation must be closed")
check_refused(f'<p>“"</p>{filler}<a epub:type="noteref"/>', "book.xml:200001:1: EPUB's")
check_refused(f'<p>“</p><p>”</p><i xmlns="a">{filler}<note id="a"/></i>', "book.xml:200001:1: this note")

# A share is of the whole book, as expat reads it.
stores = [
    dict(name=f"share{i}", percent=1 + 3 * i, punctuation=p, notes=n, guides=g)
    for i, (p, n, g) in enumerate(itertools.product([False, True], repeat=3))
]
write_stores(stores)
code, report, messages = cut(annotated(6000))
assert (code, len(report), messages) == (0, 9, []), messages[:3]
for store, row in zip(stores, report[1:]):
    count, size = read_sample(store), read("book.xml", store)[0]
    limit = size * store["percent"] // 100
    assert row == f"{store['name']}\t{count}\t{limit}\t{size}" and limit - 48 < count <= limit, row

# A closing line of any length reads as it was typed, and its sample makes room for it.
for closing in [" “试读结束 <b>&amp;]]> ¥12　", "请购买<全书>。" * 200_000]:
    stores = [
        dict(name=f"closed{p:d}", limit=len(closing) + 5000, closing=closing, punctuation=p, notes=p, guides=p)
        for p in [False, True]
    ]
    write_stores(stores)
    code, report, messages = cut(novel(16_000))
    assert (code, len(report), messages) == (0, 3, []), messages[:3]
    for store, row in zip(stores, report[1:]):
        name, limit, count = store["name"], store["limit"], read_sample(store)
        assert row == f"{name}\t{count}\t{limit}" and limit - 84 < count <= limit, row
        paragraphs = [p.text for p in ElementTree.parse(f"out/{name}.xml").findall("p")]
        assert paragraphs.index(closing) == len(paragraphs) - 1, name
        assert filecmp.cmp(f"out/{name}.xml", f"whole/{name}.xml", shallow=False), name

# Chapters are counted alike from a file and a pipe, however many there are and however deep.
flags = dict(punctuation=True, notes=True, guides=True)
chapters = "<i>" * 100_000 + "<chapter><p>一。</p><chapter/></chapter>" * 200_000 + "</i>" * 100_000
giveaway = "cut-samples: a: warning: this sample reaches the book's last sentence"
for allowed in [3, 100_000, 199_999, 200_000, 2**63 - 1]:
    write_stores([dict(name="a", chapters=allowed, **flags)])
    count = 2 * min(allowed, 200_000)
    warnings = [giveaway] if allowed >= 200_000 else []
    assert cut(chapters) == (0, ["store\tcount\tlimit", f"a\t{count}\t-"], warnings), allowed
    assert filecmp.cmp("out/a.xml", "whole/a.xml", shallow=False), allowed

# Having no chapter comes after every other fault but an open straight quotation.
write_stores([dict(name="a", limit=2, chapters=1, **flags)])
check_refused(f'<p>"</p>{filler}', "book.xml: a counts chapters")
check_refused(f'<p>"</p>{filler}&', "book.xml:200001:1: expected &amp;")
check_refused(f'<p>"</p>{filler}<chapter/>', "book.xml:1:10: this quotation must be closed")

# A book that declares another encoding is told so, whether or not it has been converted to UTF-8.
store = dict(name="a", limit=8, closing="试读结束", **flags)
write_stores([store])
for content, mark in itertools.product(["<p>一。</p>" * 3, filler], ["", "\ufeff"]):
    for name in ["UTF-8", "utf-8", "us-ascii", "ISO-8859-1", "GBK", "UTF-16"]:
        prolog = f"{mark}<?xml version='1.0' encoding='{name}'?>"
        if name.upper() == "UTF-8":
            assert cut(content, prolog) == (0, ["store\tcount\tlimit", "a\t8\t8"], [])
            assert read_sample(store) == 8
        else:
            check_refused(content, f"book.xml:1:{1 + len(mark)}: this declaration", prolog=prolog)

for name in ["GBK", "Big5"]:
    check_refused(filler, "book.xml:1:1: this declaration", prolog=f"<?xml version='1.0' encoding='{name}'?>", encoding=name)

# Just the characters that expat rejects are refused, in a short book and at the end of a long one.
for code, before in itertools.product([0, 8, 9, 11, 13, 31, 0x7F, 0xFFFD, 0xFFFE, 0xFFFF], ["", filler]):
    for written in [chr(code), f"&#{code};"]:
        content = f"{before}<p>一{written}。</p><p>二。</p><p>三。</p>"
        try:
            expat.ParserCreate().Parse(f"<book>{content}</book>", True)
        except expat.ExpatError as error:
            check_refused(content, f"book.xml:{error.lineno}:{error.offset + 1}: XML forbids")
        else:
            assert cut(content)[::2] == (0, []) and read_sample(store) <= 8, code
