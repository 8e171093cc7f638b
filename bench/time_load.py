"""Times builds of the command on each book that make_load.py wrote, and compares their output.

    python3 bench/time_load.py FOLDER/STORES.json PROGRAM...
"""
import shutil
import statistics
import subprocess
import sys
import time
from pathlib import Path

stores, programs = Path(sys.argv[1]), sys.argv[2:]
folder = stores.parent
out = folder / "out"


def run(*command):
    """Returns the seconds that a run took, and the finished process."""
    shutil.rmtree(out, ignore_errors=True)
    start = time.perf_counter()
    done = subprocess.run([*command, stores, out], capture_output=True, check=True)
    return time.perf_counter() - start, done


for book in sorted(folder.glob("*.xml"), key=lambda book: book.stat().st_size):
    outputs, columns = [], []
    for program in programs:
        seconds, done = run("time", "-f", "%M", program, book)
        outputs.append((done.stdout, {file.name: file.read_bytes() for file in out.iterdir()}))
        median = statistics.median(run(program, book)[0] for _ in range(3 if seconds > 1 else 21))
        columns.append(f"{median * 1000:8.1f} ms {int(done.stderr.split()[-1]) / 1000:7.1f} MB")
    assert all(output == outputs[0] for output in outputs), f"they disagree about {book.name}"
    print(f"{book.stem:16}", *columns, flush=True)
