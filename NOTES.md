# Notes

## Open questions
None.

## Rules that must always hold
1. A committed test has exactly the number of questions that I asked for in each topic, and no others.
2. A committed test never has two questions that I had marked as giving each other away.
3. Neither COMMIT nor GIVE hands a student a question that they've seen, unless I approved that repeat for that student.
4. A student counts as having seen a question exactly when they're present on the roll of a test that has it. Browsing or abandoning a draft marks nothing.
5. Questions that share a passage come together, under that passage.
6. Once I have a paper, the server never forgets or changes it or its key.
7. Nobody without my token can read or change anything.
8. No request ever makes a question or a passage a copy of another, whichever kinds of spaces and quotes it's written with.
9. A request with a quote out of place is refused, and changes nothing that's stored. A curly quote is out of place anywhere outside straight quotes.
10. A new draft without the warning `fewer repeats may be possible` has the fewest repeats that the bank allows.
11. Only COMMIT, GIVE and ABSENT change a roll, and only for their own test and students. Nobody leaves a roll.
12. When SWAP is accepted, the draft has the new question and no longer has the old one.
13. SWAP changes no other draft, approves nothing, and marks nothing as seen.
14. The example client never sends part of a line as if it were all of it, and never stops short of its input's end without saying why.

## Other rules that a user would notice
- A request can only name enrolled students, so a misspelled name is refused and isn't taken for a newcomer. Students, questions and tests are never removed.
- Repeats are counted by student, so a question that one student has seen is preferred to one that ten have.
- A repeat is the same question name. A new question on a passage that a student has read counts as fresh.
- Copies in older data, including pairs that differ only in their kinds of spaces or quotes, stay separate, so seeing one doesn't make the other a repeat. Either can be corrected without changing its wording. Questions under two such passages aren't copies of each other.
- An approval belongs to one draft. It lapses for good if the student sees the question again meanwhile, if GIVE or ABSENT changes their standing on the roll of a test that has it, if GROUP leaves them out, or if TAKE or SWAP takes the question out, even if it's put back later. Naming a student who hasn't seen the question approves nothing.
- Open drafts reserve nothing. If two have the same question for a student, it's a repeat in the one that's committed second.
- A draft stays open, across disconnections and restarts, until it's committed or abandoned. The counts that it asks for can't be changed, and only GROUP changes its students.
- A cursor ends with its connection, or at the next line whose first word is REPLACE, even if that's refused. It never offers a question twice, and only refills the gap that's left, so it may have no offer even though a different draft exists.
- SWAP accepts a question of another topic, or part of a passage, and the `problem` that it causes blocks COMMIT. So I can trade one passage for another a question at a time, but I can't use SWAP to change a test's counts.
- SWAP moves just the two questions that it names, even if they have passages. A passage's questions are printed in the order that I leave them in.
- An offer has the topics of the questions that it replaces, so it doesn't mend a count that SWAP has upset. If a passage is split, all of its questions leave, and the offer goes where the first of them is when it's taken.
- After a GROUP, an open cursor keeps its offers, and makes its next ones for the new group.
- An offer is checked again when it's taken, and gets `ERR stale` if it no longer fits. Where the outgoing questions now stand, and in what order, never makes a cursor stale.
- A test has all of a passage's questions that aren't retired, one after another, or none of them. So a topic whose passages each have four questions can't supply a count of six.
- If two questions of one passage give each other away, that passage isn't used until one of the two is retired or the mark is removed. The warning comes even if one of them is retired already, so RESTORE gives none, and nor does a correction that leaves a question in its passage.
- The difficulty mix is a goal, for the whole test and not for each topic. It gives way to avoiding repeats, and missing it doesn't stop a commit.
- A passage's questions may have different topics. It's then only used in a test that wants all of them.
- A new draft has its topics in the order asked for, and a passage's questions in the order that they were added. A replacement goes where the questions that it replaces were, though its separate questions and passages may be in another order than in the offer.
- A question's topic or passage can't be corrected while an open draft has it. Other corrections reach open drafts, but never a committed test.
- A mark stays until that very pair is unmarked, even if one of its questions is corrected or retired.
- A giveaway that's marked after a test was committed doesn't affect that test, though GIVE warns of it.
- A test's roll starts with its draft's students present, even if it was committed before there were rolls. It may grow past 100. The test's heading always names the students that it was committed for, and sending COMMIT again leaves the roll alone.
- SEEN names the test that COMMIT or GIVE last handed the student with that question. If ABSENT takes that one back, it names the highest-numbered of the others in which they had it.
- GIVE's list approves repeats for that one request, and a draft's approvals don't count toward it. The list may name questions that aren't repeats, but only the paper's, even if the student is present already.
- GIVE's `warning corrected` compares texts exactly, so spacing, the kinds of spaces and quotes, and the order of choices count. A question's topic, its difficulty and the name of its passage don't.
- A connection is closed if its first line isn't the right AUTH, after a minute of silence before that, or after 30 minutes of silence once it's signed in. Blank lines after AUTH get no reply.
- The example client sends a script's last line even if no line break follows it. At a terminal, it ignores Ctrl-D in the middle of a line.
