#!/usr/bin/env python3
"""Checks that ordinary and odd views give the files and summaries that were recorded for them.

The digests leave out the chunk of settings. If the compression changes on purpose, compare the
pixels with the previous build's before you record new digests.
"""
from pictures import digest_of, run

VIEWS = [
    ("141598d376c7", "-s 1x1"),
    ("8920f2beabd4", "-s 601x401 -c -0.6,0"),
    ("27ebf907b32a", "-s 500x300 --smooth 2 -p ember --density 3 --shift 0.4"),
    ("446ce2306490", "-s 130x70 --smooth 16"),
    ("ca68c73d479e", "-s 400x300 --min-limit 100 --max-limit 7777"),
    ("e6c94853dd8b", "-s 400x300 --min-limit 1 --max-limit 300"),
    ("55488c880515", "-s 200x150 --min-limit 5000 --max-limit 5000"),
    ("fca2db14f7c4", "-s 300x200 --max-limit 1000000000 -c -0.5,0.3 -z 3"),
    ("792e95f9d462", "-s 300x200 -c -0.1,0.1 -z 30"),
    ("792e95f9d462", "-s 300x200 -c -0.12,0.74 -z 40"),
    ("7bb4cf95e014", "-s 301x201 -c 0.25,0 -z 3000"),
    ("0613df2c61dd", "-s 300x200 -c -0.75,0.03 -z 40"),
    ("1f60136b50a3", "-s 301x201 -c -1.5,1e-310 -z 20"),
    ("a03eb2bfe5d8", "-s 301x201 -c -1.401155,0 -z 3000"),
    ("7c610d0096bb", "-s 300x200 -c -0.7453,0.1127 -z 400"),
    ("6360fb613461", "-s 300x200 -c -0.743643887037151,0.13182590420533 -z 1e7"),
    ("d40c5980d7bb", "-s 300x200 -c -1.9999991175872,0 -z 1e11"),
    ("a63ec6f4e0dc", "-s 300x200 -z 0.001"),
    ("a63ec6f4e0dc", "-s 300x200 -z 1e-28"),
    ("e2db9fdbf80b", "-s 300x200 --density 1e300"),
    ("06153e9b328e", "-s 300x200 -j -0.123,0.745 --smooth 2"),
    ("e011786fc816", "-s 301x201 -j -1,0"),
    ("bea81acee1ee", "-s 300x200 -j -0.8,0.156 -z 1.3 --smooth 4"),
    ("7c6745fcc1da", "-s 640x512 -j -0.4,0.6 --smooth 2"),
    ("9967922cdecc", "-s 200x100 -j -0.75,0 --max-limit 100000"),
    ("443c511e3a82", "-s 200x100 -j 0.25000001,0 --max-limit 100000"),
    ("d1611a2a90e5", "-s 300x200 -j -0.74,0.11"),
    ("75d30d97a9d9", "-s 65x65 -j -992,0 -c 32,0 -z 1e4"),
    ("e10e961c1d20", "-s 301x201 -j -1.9,1e-310"),
    ("a63ec6f4e0dc", "-s 300x200 -j 0,1 -z 0.004"),
    ("6b4a7ec39a0e", "-s 100000x3 -z 30000"),
    ("acff285cbba7", "-s 3x100000 -z 30000"),
]

for digest, arguments in VIEWS:
    file, summary = run(arguments)
    assert digest_of(file, summary) == digest, arguments
