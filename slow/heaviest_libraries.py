#!/usr/bin/env python3
"""The rest of test/any_library.py. It takes several minutes, and needs 16 GB of memory.

    stet build && PROGRAM=$PWD/tmp/main PORT=8090 URL=http://127.0.0.1:8090 slow/heaviest_libraries.py
"""
import pathlib
import sys

sys.path.append(str(pathlib.Path(__file__).parent.parent / "test"))
from full_libraries import Shape, check

SHAPES = [
    Shape("the longest titles and subjects", journals=249_900, has_longest_text=True),
    Shape("every long title covered", journals=124_950, has_longest_text=True),
    Shape("the most contracts", journals=100, contracts=2_450, has_longest_text=True),
    Shape("the most stretches", journals=1_000, contracts=100, has_longest_text=True, is_patchy=True),
    Shape("the most overlap", journals=1_000, contracts=1_000, reads=1),
    Shape("every old journal covered", journals=124_950, reads=1_000_000_000),
    Shape("the most counts", journals=249_900, reads=1),
]

for shape in SHAPES:
    if all(word in shape.name for word in sys.argv[1:]):
        check(shape)
