"""Writes the books and the stores that the command is timed on.

    python3 bench/make_load.py FOLDER MEGABYTES...
"""
import itertools
import json
import random
import sys

# Each kind has a guide on one character in so many, a note on one paragraph in so many, and the
# most sentences that a note may have.
KINDS = {"novel": (500, 50, 1), "classic": (20, 1, 6), "learner": (1, 50, 1)}

INITIALS = ["", *"b p m f d t n l g k h j q x zh ch sh r z c s y w".split()]
FINALS = "ā á ǎ à ē è ī í ǐ ì ū ǔ ù ǚ ài ǎo ōu ān én āng ěng ōng iàn iǎo īng uó uāng e".split()


class Author:
    def __init__(self, kind):
        self.guide_every, self.note_every, self.note_sentences = KINDS[kind]
        self.rng = random.Random(1)
        self.sentences = [self.sentence() for _ in range(30_000)]

    def character(self):
        character = chr(self.rng.randrange(0x4E00, 0x9FA6))
        if self.rng.randrange(self.guide_every):
            return character
        pinyin = self.rng.choice(INITIALS) + self.rng.choice(FINALS)
        return f"<ruby>{character}<rt>{pinyin}</rt></ruby>"

    def clause(self):
        return "".join(self.character() for _ in range(self.rng.randint(4, 14)))

    def sentence(self):
        words = self.rng.choice("，，，，，、；：").join(self.clause() for _ in range(self.rng.randint(1, 3)))
        sentence = words + self.rng.choice("。。。。！？")
        if self.rng.randrange(4):
            return sentence
        opener, closer = self.rng.choice(["“”", "「」"])
        return opener + sentence + closer

    def prose(self, most):
        return "".join(self.rng.choices(self.sentences, k=self.rng.randint(1, most)))

    def chapter(self, number):
        paragraphs, notes = [], []
        for i in range(self.rng.randint(80, 120)):
            reference = ""
            if self.rng.randrange(self.note_every) == 0:
                reference = f'<noteref to="n{number}-{i}"/>'
                notes.append(f'<note id="n{number}-{i}">{self.prose(self.note_sentences)}</note>\n')
            paragraphs.append(f"<p>{self.prose(6)}{reference}</p>\n")
        content = "".join(paragraphs + notes)
        return f'<chapter n="{number}">\n<title>第{number}章</title>\n{content}</chapter>\n'


def write_book(path, kind, size):
    author = Author(kind)
    with open(path, "wb") as file:
        file.write(b'<?xml version="1.0" encoding="UTF-8"?>\n<book>\n')
        for number in itertools.count(1):
            file.write(author.chapter(number).encode())
            if file.tell() >= size:
                break
        file.write(b"</book>\n")


def write_stores(path, terms_of):
    policies = itertools.cycle(itertools.product([False, True], repeat=3))
    stores = [
        dict(name=f"store{i}", **terms_of(i), punctuation=p, notes=n, guides=g)
        for i, (p, n, g) in zip(range(40), policies)
    ]
    with open(path, "w") as file:
        json.dump(stores, file)


folder, *sizes = sys.argv[1:]
write_stores(f"{folder}/stores.json", lambda i: dict(limit=5000 * (i + 1)))
write_stores(f"{folder}/percent.json", lambda i: dict(percent=1 + i // 4))
for kind, megabytes in itertools.product(KINDS, sizes):
    write_book(f"{folder}/{kind}-{megabytes}.xml", kind, int(megabytes) * 1_000_000)
