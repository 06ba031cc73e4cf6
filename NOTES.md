# Notes

## Open questions
None.

## Rules that must always hold
1. A committed test has exactly the number of questions that I asked for in each topic, and no others.
2. A committed test never has two questions that I had marked as giving each other away.
3. Neither COMMIT nor GIVE hands a student a question that they've seen, unless I approved that repeat for that student.
4. A student counts as having seen a question exactly when they're present on the roll of a test that has it. Only COMMIT, GIVE and ABSENT change a roll, and only for their own test and students, so browsing, swapping or abandoning a draft marks nothing. Nobody leaves a roll.
5. A test has all of a passage's questions that aren't retired, one after another under that passage, or none of them.
6. Once I have a paper, the server never forgets or changes it or its key.
7. Nobody without my token can read or change anything.
8. No request ever makes a question or a passage a copy of another, whichever kinds of spaces and quotes it's written with.
9. A request with a quote out of place is refused, and changes nothing that's stored. A curly quote is out of place anywhere outside straight quotes.
10. A new draft without the warning `fewer repeats may be possible` has the fewest repeats that the bank allows.
11. When SWAP is accepted, the draft has the new question where the old one was, and no longer has the old one. It moves just those two, even if they have passages. It changes no other draft, and approves nothing. It accepts a question of another topic, or part of a passage, but the `problem` that this causes blocks COMMIT.
12. The example client never sends part of a line as if it were all of it, and never stops short of its input's end without saying why. At a terminal, this is about what's typed once the client is running.

## Other rules that a user would notice

### The bank and the students
- A request can only name enrolled students, so a misspelled name is refused and isn't taken for a newcomer. Students, questions and tests are never removed.
- A question's topic or passage can't be corrected while an open draft has it. Other corrections reach open drafts.
- Copies in older data, including pairs that differ only in their kinds of spaces or quotes, stay separate, so seeing one doesn't make the other a repeat. Either can be corrected without changing its wording. Questions under two such passages aren't copies of each other.
- The warning that two questions of a passage give each other away comes even if one of them is retired already. RESTORE gives none, and nor does a correction that leaves a question in its passage.

### Drafts
- A draft stays open, across disconnections and restarts, until it's committed or abandoned. The counts that it asks for can't be changed, and only GROUP changes its students.
- Open drafts reserve nothing. If two have the same question for a student, it's a repeat in the one that's committed second.
- Repeats are counted by student, so a question that one student has seen is preferred to one that ten have. A new question on a passage that a student has read counts as fresh.
- The difficulty mix is for the whole test and not for each topic, and missing it doesn't stop a commit.
- A passage's questions may have different topics. It's then only used in a test that wants all of them.
- A new draft has its topics in the order asked for, and a passage's questions in the order that they were added. The paper has them in the order that I leave them in.
- Naming a student who hasn't seen the question approves nothing. An approval lapses for good if TAKE takes its question out, even if that's put back later.

### Offers
- A cursor never offers a question twice, and only refills the gap that's left, so it may have no offer even though a different draft exists. An offer has the topics of the questions that it replaces, so it doesn't mend a count that SWAP has upset.
- After a GROUP, an open cursor keeps its offers, and makes its next ones for the new group.
- An offer is checked again when it's taken, and gets `ERR stale` if it no longer fits, which doesn't depend on where the outgoing questions now stand.
- An offer goes where the first of the outgoing questions is when it's taken, even if their passage is split. Its separate questions and passages may then be in another order than in the offer.

### Tests
- A test's heading always names the students that it was committed for, whoever is on its roll.
- GIVE's `warning corrected` compares texts exactly, so spacing, the kinds of spaces and quotes, and the order of choices count. A question's topic, its difficulty and the name of its passage don't.

### Connections
- A connection is closed if its first line isn't the right AUTH, after a minute of silence before that, or after 30 minutes of silence once it's signed in. Blank lines after AUTH get no reply.
- The example client sends a script's last line even if no line break follows it. At a terminal, it ignores Ctrl-D in the middle of a line.
