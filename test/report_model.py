"""Works out a plan's reports code by code, to compare with the server's."""
from collections import Counter
from itertools import groupby

from service import ALL_CODES, must, timed


def report(path):
    return timed(path, lambda: must(200, path))


def chutes_by_code(chutes):
    codes = [f"{n:05}" for n in range(ALL_CODES)]
    return [next(chutes[code[:n]] for n in range(5, -1, -1) if code[:n] in chutes) for code in codes]


def check_reports(path, before, after):
    """Compares the first page of moves and of chutes with each code's chute in the two plans."""
    runs = []
    for (old, new), group in groupby(range(ALL_CODES), lambda code: (before[code], after[code])):
        codes = list(group)
        if old != new:
            runs.append({"first": f"{codes[0]:05}", "last": f"{codes[-1]:05}", "from": old, "to": new})
    moved = [(old, new) for old, new in zip(before, after) if old != new]
    page = report(f"{path}/moves")
    assert page["moved"] == len(moved) and page["items"] == runs[:1000]
    assert ("next" in page) == (len(runs) > 1000)

    counts = Counter(after), Counter(new for _, new in moved), Counter(old for old, _ in moved)
    rows = report(f"{path}/chutes")["items"]
    assert [row["chute"] for row in rows] == sorted({*before, *after} - {None})[:1000]
    for row in rows:
        assert [row["codes"], row["gained"], row["lost"]] == [count[row["chute"]] for count in counts]
    return len(moved)
