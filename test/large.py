#!/usr/bin/env python3
"""Cuts large books with the built program, $PROGRAM, and reads the samples with Python's expat."""
import collections
import filecmp
import itertools
import json
import os
import random
import subprocess
import unicodedata
from xml.parsers import expat


def read_sample(store):
    """Returns a sample's count. Expat raises an error if a tag is left open."""
    depth = collections.Counter()
    notes, counted = [], []
    references = collections.defaultdict(list)  # by the note that they're in, or None

    def start(name, attributes):
        depth[name] += 1
        if name == "note":
            notes.append(attributes["id"])
        if name == "noteref":
            references[notes[-1] if depth["note"] else None].append(attributes["to"])

    def end(name):
        depth[name] -= 1

    def text(piece):
        in_guide = depth["rt"] or depth["rtc"] or depth["rp"]
        if (store["notes"] or not depth["note"]) and (store["guides"] or not in_guide):
            counted.append(piece)

    parser = expat.ParserCreate()
    parser.StartElementHandler = start
    parser.EndElementHandler = end
    parser.CharacterDataHandler = text
    with open(f"out/{store['name']}.xml", "rb") as sample:
        parser.ParseFile(sample)

    reached, waiting = set(), references[None]
    while waiting:
        reached.add(waiting[-1])
        waiting += references.pop(waiting.pop(), [])

    assert sorted(notes) == sorted(reached), store
    return sum(
        not c.isspace() and (store["punctuation"] or unicodedata.category(c)[0] != "P")
        for c in "".join(counted)
    )


def check(content, limit, longest_step):
    """`longest_step` is the most that this book can add to a count between two stops."""
    stores = [
        dict(name=f"store{i}-{share}", limit=limit // share, punctuation=p, notes=n, guides=g)
        for i, (p, n, g) in enumerate(itertools.product([False, True], repeat=3))
        for share in [1, 2 + i]
    ]
    with open("stores.json", "w") as file:
        json.dump(stores, file)
    with open("book.xml", "w", encoding="utf-8") as file:
        file.write(f"<book>{content}</book>")

    command = [os.environ["PROGRAM"], "book.xml", "stores.json", "out"]
    rows = subprocess.check_output(command, text=True, timeout=60).splitlines()[1:]
    assert len(rows) == len(stores)
    for store, row in zip(stores, rows):
        count = read_sample(store)
        assert row == f"{store['name']}\t{count}\t{store['limit']}", (row, count)
        assert store["limit"] - longest_step < count <= store["limit"], row

    # A book that comes through a pipe is scanned whole, and has to give the same samples.
    piped = 'cat book.xml > pipe & "$PROGRAM" pipe stores.json whole'
    assert subprocess.check_output(piped, shell=True, text=True, timeout=60).splitlines()[1:] == rows
    for store in stores:
        name = f"{store['name']}.xml"
        assert filecmp.cmp(f"out/{name}", f"whole/{name}", shallow=False), store


def novel(paragraph_count):
    rng = random.Random(1)

    def words():
        return "".join(chr(rng.randrange(0x3400, 0xA000)) for _ in range(rng.randint(2, 12)))

    texts = [
        f"{words()}，{words()}。{words()}：“{words()}！<ruby>好<rt>hǎo</rt></ruby>。”{words()}？"
        for _ in range(1000)
    ]
    body = (f"<p>{rng.choice(texts)}<noteref to='{i // 8}'/></p>\n" for i in range(paragraph_count))
    notes = (f"<note id='{i}'>{rng.choice(texts)}</note>\n" for i in range(paragraph_count // 8))
    return "".join(body) + "".join(notes)


def annotated(paragraph_count):
    """Has the rarer markup, and far notes in the reverse order. Each odd one refers only to itself."""
    text = (
        "﹁&#20070;&lt;&apos;&amp;︐<ruby>旧<rp>(</rp><rt>jiù</rt><rp>)</rp><rtc>old!</rtc></ruby>︒﹂"
        """<img alt="it's。>"/><?page 1>。?>︻好﹗走︒︼"""
    )
    body = (f'<p>{text}<noteref to="注{2 * i}"/></p>' for i in range(paragraph_count))
    notes = (
        f'<note id="注{i}">{text}<noteref to="注{i if i % 2 else i // 4 * 4}"/></note>'
        for i in reversed(range(2 * paragraph_count))
    )
    return "".join(body) + "".join(notes)


os.mkfifo("pipe")
check(annotated(6000), limit=5000, longest_step=48)

# This has about 20 million characters.
check(novel(400_000), limit=300_000, longest_step=84)

# Neither deep nesting nor a long chain of notes may exhaust the stack.
check("<i>" * 100_000 + "一。" * 100 + "</i>" * 100_000, limit=50, longest_step=2)
chain = "".join(f"<note id='{i}'><noteref to='{(i + 1) % 100_000}'/></note>" for i in range(100_000))
check("一。<noteref to='0'/>" * 100 + chain, limit=50, longest_step=2)

# Marks without partners mustn't take quadratic time.
check("<p>" + "一「。" * 500_000 + "</p><p>" + "二。”" * 500_000 + "</p>", limit=50, longest_step=3)
