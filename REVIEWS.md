# Reviews

## 2027-01-07, at 4fc62f7
I found one minor bug, which loses nothing and can't reach a paper. Each input below starts from a new data folder with example/bank.txt loaded, unless it gives its own bank.

### Bug: an offer that still fits is refused after swaps reorder its passage
On one connection:

    DRAFT ann reading=2 easy=1,medium=1
    REPLACE 1 tides-1
    SWAP 1 tides-1 solve
    SWAP 1 tides-2 tides-1
    SWAP 1 solve tides-2
    TAKE 1

**Right answer:** `OK 4`, with bees-1 and bees-2 in the draft. The draft has the same two questions as when they were offered, in the other order, and shows no problem. README.md says that SWAP closes no cursor, and that TAKE "refuses exactly the offers that no longer fit".

**What it did:** `ERR stale that part of the draft has changed`, and NEXT gets the same. A new `REPLACE 1 tides-1` makes the very same offer, which TAKE then accepts.

### For the owner to decide
These follow README.md and NOTES.md, or are a gap that they name, but could hurt. The likeliest come first.

1. **Should a text in curly quotes be refused?** A word processor writes them, and they don't count as quotes. `PASSAGE moon “The moon pulls the sea.”` gets `OK 0`, and stores five paragraphs of one word each. `QUESTION prime primes easy - “Name a prime number.” 7` gets `OK 0`, and stores the prompt `“Name`, the choices `prime`, `number.”` and `7`, and the answer A. It can be drafted and committed. Forgetting the quotes does the same.
2. **Should more count as a copy?** After Ann has had percent, she can be handed the same words again with no approval or warning. One way is a new question with a no-break space in place of a space. Another is to CORRECT percent, and add its old wording under a new name. Likewise, the tides passage is accepted a second time with `’` in place of `'`.
3. **Should an aged paper be flagged before it's given?** After `DRAFT ann math=2 easy=1,hard=1` and `COMMIT 1`, correct percent's answer and send `GIVEAWAY percent solve`. `PAPER 1` prints the old key with no warning, and `TESTS bo` lists the test. `GIVE 1 bo` warns of both, but has then already marked Bo present. It gives no warning when a paper's passage has gained a question.
4. **Is `ERR gave_up` acceptable for a small bank with no passages?** Add medium questions a1 to a80 in topic a and b1 to b40 in topic b, and mark a1 with b1, and so on to 40. Then a41 to a80 and all of b meet `DRAFT ann a=40,b=40`. It was accepted twice, and then gave up eight times in a row, so asking again didn't help. Giving up takes 0.05 s. When a draft existed, I only saw this if it needed as many questions as the marks allowed.
5. **Should README.md say to stop the server before backing it up?** I copied a folder after killing the server, and cut the copy's state.1 short within its last commit. It started without test 2, even with `DATA_THERE=1`, and only logged that some incomplete bytes were removed. After a clean stop, the same cut is refused with exit code 4.

On the open question in NOTES.md: a SWAP that upsets a count or a passage always showed its problem, and COMMIT always refused it.

### What I tried
All of it was on the built server, and nothing else went wrong.
- 300 random sessions, with about 60,000 requests and 750 kills and restarts, against a model of my own. It checked drafts and offers against every selection, and checked problems, approvals, keys and what's seen, through SWAP, TAKE, GROUP, GIVE, ABSENT and changes to the bank. It expected the refusal above, which I had found by hand.
- 36 terms of 14 weekly drafts for a changing class, with 400 to 800 questions and up to 300 marks. None gave up or took over 0.2 s. The warning about fewer repeats only came where every passage mixed its topics. I also tried marks in chains, in stars and across topics, and 20,000 questions with about 99,000 marks, which took at most 1.2 s.
- The largest paper: 200 questions and 200 passages of 64 KB each, for 100 students with 40-letter names and every repeat approved. Each request took under a second, and the paper was the same after a kill.
- Eight connections that drafted, swapped and committed for one student at once. No question was given twice.
- Strangers, odd tokens, odd quoting, huge numbers and `TAKE 0`.
- A data folder that was cut short, missing a file, reached through a link, replaced while in use, or opened by two servers.
