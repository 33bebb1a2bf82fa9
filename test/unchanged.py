#!/usr/bin/env python3
"""Checks that seeds and options give the pages and steps that they gave before, byte for byte.

The digests came from the build at 90dde30. Only a ticket that changes the pages may change them.
"""
import hashlib

from helpers.program import make, steps_of

DIGESTS = {
    "": "f9dbaa868fe64260",
    "--blot 4 --meet yes": "ac7e76b40077ec33",
    "--taps 4 --shortest 5 --longest 14 --blot 6 --length 50 --meet no": "fe11fad8280fb22e",
    "--taps 6 --shortest 2 --longest 30 --blot 30 --length 120": "0ca08a26c689132a",
    "--level hard": "e157d2bc745f8249",
    "--table 7": "168c684dd44ef63c",
    "--table 7 --level easy": "7a8c483d68b780ec",
}

for setting, expected in DIGESTS.items():
    digest = hashlib.sha256()
    for seed in range(1, 21):
        options = f"--seed {seed} {setting}"
        sheet, key = make(options, sheet=None)
        digest.update(sheet + key + steps_of(options).encode())
    assert digest.hexdigest()[:16] == expected, (setting, digest.hexdigest()[:16])
