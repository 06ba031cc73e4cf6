#!/usr/bin/env python3
"""Runs the built server at its limits: a full bank, and the largest test for the largest group."""
import random
from concurrent.futures import ThreadPoolExecutor

from support.server import Teacher, running_server

BANK_SIZE, TEST_SIZE, GROUP_SIZE, MARKS = 20_000, 200, 100, 5_000
LOADERS = 32  # Writes from several connections share a sync, so the bank loads quickly.


def load(server, requests):
    def load_share(first):
        Teacher(server).ask_all(requests[first::LOADERS])

    with ThreadPoolExecutor(LOADERS) as pool:
        list(pool.map(load_share, range(LOADERS)))


def names_in(lines, tag):
    return [line.split()[1] for line in lines if line.startswith(f"{tag} ")]


def question(number, rng):
    # One topic for the whole bank gives the search its largest table.
    passage = f"p{number // 5}" if number < 1_000 else "-"
    difficulty = rng.choice(["easy", "medium", "hard"])
    prompt = f"{'word ' * 40}{number}?"
    return f"QUESTION q{number} all {difficulty} {passage} '{prompt}' B one two three four"


def check_limits(server):
    rng = random.Random(1)
    students = [f"student-{number}" for number in range(GROUP_SIZE)]
    group = ",".join(students)
    marks = [[f"q{number}" for number in rng.sample(range(BANK_SIZE), 2)] for _ in range(MARKS)]
    load(server, [f"STUDENT {name}" for name in students])
    load(server, [f"PASSAGE p{number} {'x' * 65_000}{number}" for number in range(200)])
    load(server, [question(number, rng) for number in range(BANK_SIZE)])
    load(server, [f"GIVEAWAY {first} {second}" for first, second in marks])

    teacher = Teacher(server)
    assert teacher.send("QUESTION extra all easy - ? !")[0].startswith("ERR full ")
    assert teacher.send(f"PASSAGE extra {'x' * 65_000}199")[0].endswith(" passage p199")
    copied = question(BANK_SIZE - 1, rng).replace(f"q{BANK_SIZE - 1}", "q0")
    assert teacher.send(f"CORRECT {copied}")[0].endswith(f" question q{BANK_SIZE - 1}")
    assert len(teacher.timed("QUESTIONS")) == BANK_SIZE

    given = set()
    for number in (1, 2, 3):
        draft = teacher.timed(f"DRAFT {group} all={TEST_SIZE} easy=20,medium=80,hard=100")
        assert draft[1] == "difficulty easy=20,medium=80,hard=100 wanted easy=20,medium=80,hard=100"
        teacher.timed(f"REPLACE {number} {names_in(draft, 'question')[0]}")
        teacher.timed("NEXT")
        picked = set(names_in(teacher.timed("TAKE 2"), "question"))
        assert len(picked) == TEST_SIZE and not picked & given
        assert not any(first in picked and second in picked for first, second in marks)
        teacher.timed(f"APPROVE {number} {','.join(picked)} {group}")
        paper = teacher.timed(f"COMMIT {number}")
        assert len(names_in(paper, "key")) == TEST_SIZE
        given |= picked

    check_rolls(server, teacher, students, picked)
    check_swaps(teacher, group, picked)
    return paper, given


def check_rolls(server, teacher, students, questions):
    """Test 3 has these questions. Its roll ends as it began, with everyone present."""
    group, listed = ",".join(students), ",".join(questions)
    teacher.ask(f"DRAFT {group} all={TEST_SIZE}")
    assert teacher.timed(f"GROUP 4 {','.join(reversed(students))}") == teacher.ask("SHOW 4")
    assert teacher.timed(f"TESTS {group}") == []
    assert teacher.timed(f"ABSENT 3 {group}") == [f"absent {name}" for name in sorted(students)]
    assert names_in(teacher.timed(f"TESTS {group}"), "test") == ["3"]
    assert teacher.timed(f"GIVE 3 {students[0]} {listed}") == []
    load(server, [f"GIVE 3 {name}" for name in students])
    assert teacher.timed("ROLL 3") == [f"present {name}" for name in sorted(students)]


def check_swaps(teacher, group, seen):
    """Fills draft 4 with approved repeats, which makes it as large as a draft can be."""
    questions = names_in(teacher.ask("SHOW 4"), "question")
    for at, new in enumerate(sorted(seen)):
        shown = teacher.ask(f"SWAP 4 {questions[at]} {new}")
    assert names_in(shown, "question") == sorted(seen)
    teacher.ask(f"APPROVE 4 {','.join(seen)} {group}")

    shown = teacher.timed(f"SWAP 4 {min(seen)} {questions[0]}")
    assert names_in(shown, "question") == [questions[0], *sorted(seen)[1:]]
    assert names_in(shown, "approved") == sorted(seen)[1:]


with running_server() as first_server:
    last_paper, all_given = check_limits(first_server)
    first_server.crash()

with running_server() as restarted:
    assert Teacher(restarted).ask("PAPER 3") == last_paper
    assert set(names_in(Teacher(restarted).ask("SEEN student-99"), "seen")) == all_given
    restarted.stop()
