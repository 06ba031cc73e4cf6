#!/usr/bin/env python3
"""Opens data folders that older servers wrote, which are in older_data/.

exact_copies.zip is from a server that didn't refuse copies. Its requests were:
    QUESTION a math easy - "What is 7 x 8?" 54
    QUESTION b math easy - "What is 7 x 8?" 54
    PASSAGE p "Bees dance."
    PASSAGE q "Bees dance."

before_rolls.zip is from a server that kept no rolls. Its requests were example/bank.txt, and then:
    STUDENT cy
    STUDENT di
    DRAFT ann,bo math=1,reading=2 easy=2,medium=1
    COMMIT 1
    DRAFT ann reading=4
    APPROVE 2 tides-1,tides-2 ann

pasted_copies.zip is from a server that told the kinds of spaces and quotes apart. Its requests were
example/bank.txt, and then:
    QUESTION again math easy - "What is 25%\u00a0of 80?" 21
    QUESTION age math easy - "What’s 9\u00a0+ 9?" 18
    PASSAGE moon "The moon’s gravity pulls on the sea." "Most coasts get two high tides a day."
"""
import os
import zipfile

from support.server import PROJECT, Teacher, running_server

EXACT_COPIES = [
    ("QUESTIONS", "OK 2\nquestion a math easy -\nquestion b math easy -"),
    ('CORRECT QUESTION b math hard - "What is 7 x 8?" 56', "OK 0"),
    ("READ a", "OK 3\nquestion a math easy -\nprompt What is 7 x 8?\nanswer 54"),
    ("READ b", "OK 3\nquestion b math hard -\nprompt What is 7 x 8?\nanswer 56"),
    ('QUESTION c math easy - "What is 7 x 8?" 56', "ERR exists that would be a copy of question a"),
    ("RETIRE a", "OK 0"),
    ('CORRECT QUESTION a math easy - "What is 6 x 9?" 54', "OK 0"),
    (
        'CORRECT QUESTION a math easy - "What is 7 x 8?" 56',
        "ERR exists that would be a copy of question b",
    ),
    ('CORRECT PASSAGE q "Bees  dance."', "OK 0"),
    ('PASSAGE r "Bees dance."', "ERR exists that would be a copy of passage p"),
    ("QUESTION p1 reading easy p Who? bees", "OK 0"),
    ("QUESTION q1 reading easy q Who? bees", "OK 0"),
]
BEFORE_ROLLS = [
    ("ROLL 1", "OK 2\npresent ann\npresent bo"),
    ("COMMIT 2", "OK 31\ntest 2 ann 4 questions\n..."),
    ("ABSENT 2 ann", "OK 1\nabsent ann"),
    ("SEEN ann", "OK 3\nseen percent 1\nseen tides-1 1\nseen tides-2 1"),
    ("ABSENT 1 ann", "OK 2\nabsent ann\npresent bo"),
    ("SEEN ann", "OK 0"),
]
COPY = "ERR exists that would be a copy of"
TIDES = '"The moon\'s gravity pulls on the sea." "Most coasts get two high tides a day."'
PASTED_COPIES = [
    ("READ again", "OK 3\nquestion again math easy -\nprompt What is 25%\u00a0of 80?\nanswer 21"),
    ("READ age", "OK 3\nquestion age math easy -\nprompt What’s 9\u00a0+ 9?\nanswer 18"),
    ('CORRECT QUESTION again math easy - "What is 25%\u00a0of 80?" 20', "OK 0"),
    ('QUESTION age-2 math easy - "What\'s 9 + 9?" 18', f"{COPY} question age"),
    ('QUESTION age-2 math easy - "What’s 9\u00a0+ 9?" 18', f"{COPY} question age"),
    (f"PASSAGE sea {TIDES}", f"{COPY} passage moon"),
    (f"CORRECT PASSAGE moon {TIDES}", "OK 0"),
    ('QUESTION moon-1 reading easy moon "What pulls on the sea?" B "The wind" "The moon"', "OK 0"),
]


def check(name, exchanges):
    """An expected reply that ends with "..." gives just its first lines."""
    zipfile.ZipFile(PROJECT / f"test/older_data/{name}.zip").extractall(name)
    with running_server(name, DATA_THERE="1") as server:
        teacher = Teacher(server)
        for request, expected in exchanges:
            given = "\n".join(teacher.send(request))
            if expected.endswith("..."):
                given = given[: len(expected) - 3] + "..."
            assert given == expected, f"{request} gave {given!r}"


os.umask(0o077)  # A folder keeps the file modes that it's unpacked with.
check("exact_copies", EXACT_COPIES)
check("before_rolls", BEFORE_ROLLS)
check("pasted_copies", PASTED_COPIES)
