#!/usr/bin/env python3
"""Pastes copies of a long passage, with other kinds of spaces and quotes all through it.

Only the built server searches a text with vectors, so question.tests doesn't cover that.
"""
import random

from support.server import Teacher, running_server

KINDS = {" ": [" ", "  ", "\u00a0", "\u1680", " \u2009", "\u205f", "\u3000 "], "'": "'‘’"}

with running_server() as server:
    teacher = Teacher(server)
    rng = random.Random(1)
    text = " ".join(rng.choices(["a", "it's", "m²", "—", "x" * 70], k=3_000))
    teacher.ask(f'PASSAGE typed "{text}"')
    for _ in range(10):
        pasted = "".join(rng.choice(KINDS.get(c, c)) for c in text)
        reply = teacher.send(f'PASSAGE pasted "{pasted}"')
        assert reply == ["ERR exists that would be a copy of passage typed"], reply
