#!/usr/bin/env python3
"""Cuts large books with the built program, $PROGRAM, and reads the samples with Python's expat.

Each check makes its own books and stores, in a folder of its own. To run only some, name them.
"""
import collections
import itertools
import json
import os
import random
import subprocess
import sys
import tempfile
import unicodedata
from pathlib import Path
from xml.etree import ElementTree
from xml.parsers import expat

POLICIES = [
    dict(punctuation=punctuation, notes=notes, guides=guides)
    for punctuation, notes, guides in itertools.product([False, True], repeat=3)
]
LETTERS_ONLY, COUNTS_ALL = POLICIES[0], POLICIES[-1]

# This takes 200,000 lines, and makes a book so long that only an excerpt of it is scanned.
FILLER = "<p>一。</p>\n" * 200_000


def read(path, store):
    """Returns a file's count, notes and references. Expat raises an error if a tag is left open."""
    depth = collections.Counter()
    notes, counted = [], []
    references = collections.defaultdict(list)  # by the note that they're in, or None

    def start(name, attributes):
        depth[name] += 1
        if name == "note":
            notes.append(attributes["id"])
        if name == "noteref":
            references[notes[-1] if depth["note"] else None].append(attributes["to"])

    def end(name):
        depth[name] -= 1

    def text(piece):
        in_guide = depth["rt"] or depth["rtc"] or depth["rp"]
        if (store["notes"] or not depth["note"]) and (store["guides"] or not in_guide):
            counted.append(piece)

    parser = expat.ParserCreate()
    parser.StartElementHandler = start
    parser.EndElementHandler = end
    parser.CharacterDataHandler = text
    with open(path, "rb") as file:
        parser.ParseFile(file)

    count = sum(
        not c.isspace() and (store["punctuation"] or unicodedata.category(c)[0] != "P")
        for c in "".join(counted)
    )
    return count, notes, references


def read_sample(store):
    """Returns a sample's count."""
    count, notes, references = read(f"out/{store['name']}.xml", store)
    reached, waiting = set(), references[None]
    while waiting:
        reached.add(waiting[-1])
        waiting += references.pop(waiting.pop(), [])

    assert sorted(notes) == sorted(reached), store
    return count


def run(command):
    done = subprocess.run(command, shell=True, capture_output=True, text=True, timeout=60)
    return done.returncode, done.stdout.splitlines(), done.stderr.splitlines()


def cut(content, stores, prolog="", encoding="utf-8"):
    """Cuts a book into out/. It also goes through a pipe, and so is scanned whole, into whole/."""
    Path("book.xml").write_bytes(f"{prolog}<book>{content}</book>".encode(encoding))
    Path("stores.json").write_text(json.dumps(stores))
    outcome = run('"$PROGRAM" book.xml stores.json out')
    piped = run('cd pipe; cat ../book.xml > book.xml & "$PROGRAM" book.xml ../stores.json ../whole')
    assert piped == outcome, [(code, messages[:3]) for code, _, messages in [outcome, piped]]
    return outcome


def assert_same_from_pipe(store):
    name = f"{store['name']}.xml"
    assert Path("out", name).read_bytes() == Path("whole", name).read_bytes(), name


def samples():
    return {path: path.read_bytes() for out in ["out", "whole"] for path in Path(out).iterdir()}


def assert_refused(content, stores, message, **how_written):
    """The refusal has to leave each store's old sample as it was."""
    for out, store in itertools.product(["out", "whole"], stores):
        Path(out).mkdir(exist_ok=True)
        Path(out, f"{store['name']}.xml").write_text("old")

    before = samples()
    code, report, messages = cut(content, stores, **how_written)
    assert (code, report, len(messages)) == (2, [], 1) and message in messages[0], messages[:3]
    assert samples() == before


def assert_cut_at_limits(content, stores, longest_step, warnings=0):
    """`longest_step` is the most that this book can add to a count between two stops."""
    code, report, messages = cut(content, stores)
    assert code == 0 and len(messages) == warnings, messages[:3]
    rows = report[1:]
    assert len(rows) == len(stores)
    for store, row in zip(stores, rows):
        count = read_sample(store)
        assert row == f"{store['name']}\t{count}\t{store['limit']}", (row, count)
        assert store["limit"] - longest_step < count <= store["limit"], row
        assert_same_from_pipe(store)


def stores_up_to(limit):
    """Returns two stores for each policy: one with this limit, and one with a fraction of it."""
    return [
        dict(name=f"store{i}-{share}", limit=limit // share, **policy)
        for i, policy in enumerate(POLICIES)
        for share in [1, 2 + i]
    ]


def novel(paragraph_count):
    rng = random.Random(1)

    def words():
        return "".join(chr(rng.randrange(0x3400, 0xA000)) for _ in range(rng.randint(2, 12)))

    texts = [
        f"{words()}，{words()}。{words()}：“{words()}！<ruby>好<rt>hǎo</rt></ruby>。”{words()}？"
        for _ in range(1000)
    ]
    body = (f"<p>{rng.choice(texts)}<noteref to='{i // 8}'/></p>\n" for i in range(paragraph_count))
    notes = (f"<note id='{i}'>{rng.choice(texts)}</note>\n" for i in range(paragraph_count // 8))
    return "".join(body) + "".join(notes)


def annotated(paragraph_count):
    """Has the rarer markup, and far notes in the reverse order. Each odd one refers only to itself."""
    text = (
        "﹁&#20070;&lt;&apos;&amp;︐<ruby>旧<rp>(</rp><rt>jiù</rt><rp>)</rp><rtc>old!</rtc></ruby>︒﹂"
        """<img alt="it's。>"/><?page 1>。?>︻好﹗走︒︼"""
    )
    body = (f'<p>{text}<noteref to="注{2 * i}"/></p>' for i in range(paragraph_count))
    notes = (
        f'<note id="注{i}">{text}<noteref to="注{i if i % 2 else i // 4 * 4}"/></note>'
        for i in reversed(range(2 * paragraph_count))
    )
    return "".join(body) + "".join(notes)


def check_rare_markup_and_far_notes():
    assert_cut_at_limits(annotated(6000), stores_up_to(5000), longest_step=48)


def check_novel_of_20_million_characters():
    assert_cut_at_limits(novel(400_000), stores_up_to(300_000), longest_step=84)


def check_deep_nesting_does_not_exhaust_the_stack():
    content = "<i>" * 100_000 + "一。" * 100 + "</i>" * 100_000
    assert_cut_at_limits(content, stores_up_to(50), longest_step=2)


def check_long_chain_of_notes_does_not_exhaust_the_stack():
    chain = (f"<note id='{i}'><noteref to='{(i + 1) % 100_000}'/></note>" for i in range(100_000))
    content = "一。<noteref to='0'/>" * 100 + "".join(chain)
    assert_cut_at_limits(content, stores_up_to(50), longest_step=2)


def check_marks_without_partners_do_not_take_quadratic_time():
    stores = stores_up_to(50)
    closers = "<p>" + "二。”" * 500_000 + "</p>"
    content = "<p>" + "一「。" * 500_000 + "</p>" + closers
    assert_cut_at_limits(content, stores, longest_step=3, warnings=51)

    code, _, messages = cut("<p>" + "「一。" * 500_000 + "</p>" + closers, stores)
    assert code == 1 and sum(": warning: " in message for message in messages) == 500_000
    assert messages[499_999].startswith("cut-samples: book.xml:1:1500007: warning: ")


def check_open_quotation_matters_only_within_reach():
    stores = stores_up_to(50)
    assert_cut_at_limits(f'<p>“</p>{FILLER}<p>"「</p>', stores, longest_step=2, warnings=1)
    assert_refused(f'<p>“"</p>{FILLER}', stores, "book.xml:1:11: this quotation must be closed")


def check_faults_of_markup_matter_anywhere():
    stores = stores_up_to(50)
    epub_link = f'<p>“"</p>{FILLER}<a epub:type="noteref"/>'
    assert_refused(epub_link, stores, "book.xml:200001:1: EPUB's")
    lost_namespace = f'<p>“</p><p>”</p><i xmlns="a">{FILLER}<note id="a"/></i>'
    assert_refused(lost_namespace, stores, "book.xml:200001:1: this note")


def check_share_is_of_the_whole_book_as_expat_reads_it():
    stores = [
        dict(name=f"share{i}", percent=1 + 3 * i, **policy) for i, policy in enumerate(POLICIES)
    ]
    code, report, messages = cut(annotated(6000), stores)
    assert (code, len(report), messages) == (0, 9, []), messages[:3]
    for store, row in zip(stores, report[1:]):
        count, size = read_sample(store), read("book.xml", store)[0]
        limit = size * store["percent"] // 100
        assert row == f"{store['name']}\t{count}\t{limit}\t{size}", row
        assert limit - 48 < count <= limit, row


def check_closing_line_of_any_length_has_room_and_reads_as_typed():
    for closing in [" “试读结束 <b>&amp;]]> ¥12\u3000", "请购买<全书>。" * 200_000]:
        stores = [
            dict(name=f"closed{i}", limit=len(closing) + 5000, closing=closing, **policy)
            for i, policy in enumerate([LETTERS_ONLY, COUNTS_ALL])
        ]
        assert_cut_at_limits(novel(16_000), stores, longest_step=84)
        for name in [store["name"] for store in stores]:
            paragraphs = [p.text for p in ElementTree.parse(f"out/{name}.xml").findall("p")]
            assert paragraphs.index(closing) == len(paragraphs) - 1, name


def check_chapters_are_counted_however_many_and_however_deep():
    chapters = "<chapter><p>一。</p><chapter/></chapter>" * 200_000
    content = "<i>" * 100_000 + chapters + "</i>" * 100_000
    giveaway = "cut-samples: a: warning: this sample reaches the book's last sentence"
    for allowed in [3, 100_000, 199_999, 200_000, 2**63 - 1]:
        store = dict(name="a", chapters=allowed, **COUNTS_ALL)
        report = ["store\tcount\tlimit", f"a\t{2 * min(allowed, 200_000)}\t-"]
        warnings = [giveaway] if allowed >= 200_000 else []
        assert cut(content, [store]) == (0, report, warnings), allowed
        assert_same_from_pipe(store)


def check_having_no_chapter_comes_after_every_fault_but_an_open_straight_quotation():
    stores = [dict(name="a", limit=2, chapters=1, **COUNTS_ALL)]
    start = f'<p>"</p>{FILLER}'
    assert_refused(start, stores, "book.xml: a counts chapters")
    assert_refused(f"{start}&", stores, "book.xml:200001:1: expected &amp;")
    assert_refused(f"{start}<chapter/>", stores, "book.xml:1:10: this quotation must be closed")


def check_book_in_utf8_may_declare_no_other_encoding():
    store = dict(name="a", limit=8, closing="试读结束", **COUNTS_ALL)
    for content, mark in itertools.product(["<p>一。</p>" * 3, FILLER], ["", "\ufeff"]):
        for name in ["UTF-8", "utf-8", "us-ascii", "ISO-8859-1", "GBK", "UTF-16"]:
            prolog = f"{mark}<?xml version='1.0' encoding='{name}'?>"
            if name.upper() == "UTF-8":
                assert cut(content, [store], prolog) == (0, ["store\tcount\tlimit", "a\t8\t8"], [])
                assert read_sample(store) == 8
            else:
                message = f"book.xml:1:{1 + len(mark)}: this declaration"
                assert_refused(content, [store], message, prolog=prolog)


def check_book_still_in_another_encoding_is_told_of_its_declaration():
    stores = [dict(name="a", limit=8, closing="试读结束", **COUNTS_ALL)]
    for name in ["GBK", "Big5"]:
        prolog = f"<?xml version='1.0' encoding='{name}'?>"
        assert_refused(FILLER, stores, "book.xml:1:1: this declaration", prolog=prolog, encoding=name)


def check_just_the_characters_that_expat_rejects_are_refused():
    store = dict(name="a", limit=8, closing="试读结束", **COUNTS_ALL)
    codes = [0, 8, 9, 11, 13, 31, 0x7F, 0xFFFD, 0xFFFE, 0xFFFF]
    for code, before in itertools.product(codes, ["", FILLER]):
        for written in [chr(code), f"&#{code};"]:
            content = f"{before}<p>一{written}。</p><p>二。</p><p>三。</p>"
            try:
                expat.ParserCreate().Parse(f"<book>{content}</book>", True)
            except expat.ExpatError as error:
                place = f"book.xml:{error.lineno}:{error.offset + 1}"
                assert_refused(content, [store], f"{place}: XML forbids")
            else:
                assert cut(content, [store])[::2] == (0, []) and read_sample(store) <= 8, code


def run_alone(check):
    start = os.getcwd()
    with tempfile.TemporaryDirectory(dir=start) as folder:
        os.chdir(folder)
        os.mkdir("pipe")
        os.mkfifo("pipe/book.xml")
        check()
        os.chdir(start)


if __name__ == "__main__":
    checks = {name: check for name, check in globals().items() if name.startswith("check_")}
    for name in sys.argv[1:] or checks:
        print(name, flush=True)
        run_alone(checks[name])
