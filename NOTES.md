# Notes

## Open questions
- **Does "together" mean that a passage's questions are all taken, or only that they're adjacent?** The server does both: a test has all of a passage's questions that aren't retired, one after another, or none of them. So a topic whose passages each have four questions can't supply a count of six.
- **How exact is the difficulty mix?** SPEC.md only makes the topic counts exact, so the mix is a goal. It gives way to avoiding repeats, and missing it doesn't stop a commit.
- **What if two questions of one passage give each other away?** Both rules can't be met, so that passage isn't used until the teacher retires one of the two or removes the mark.

## Rules that must always hold
1. A committed test has exactly the number of questions that I asked for in each topic, and no others.
2. A committed test never has two questions that I had marked as giving each other away.
3. No student gets a question again unless I approved that repeat for that student.
4. Only committing marks questions as seen, and it marks just that test's questions for just its students. Browsing or abandoning a draft marks nothing.
5. Questions that share a passage come together, under that passage.
6. Once I have a paper, the server never forgets or changes it, its key or who saw it.
7. Nobody without my token can read or change anything.
