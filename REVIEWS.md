# Reviews
Each review describes the program as it was then. Both of their bugs have since been fixed, and so have curly quotes, copies with other kinds of spaces or quotes, and the client's silence when it loses the server. The owner has decided that the other questions call for no change in behavior.

## 2027-01-07, at 4fc62f7
I found one minor bug, which loses nothing and can't reach a paper. Each input below starts from a new data folder with example/bank.txt loaded, unless it gives its own bank.

### Bug: an offer that still fits is refused after swaps reorder its passage
On one connection:

    DRAFT ann reading=2 easy=1,medium=1
    REPLACE 1 tides-1
    SWAP 1 tides-1 solve
    SWAP 1 tides-2 tides-1
    SWAP 1 solve tides-2
    TAKE 1

**Right answer:** `OK 4`, with bees-1 and bees-2 in the draft. The draft has the same two questions as when they were offered, in the other order, and shows no problem. README.md says that SWAP closes no cursor, and that TAKE "refuses exactly the offers that no longer fit".

**What it did:** `ERR stale that part of the draft has changed`, and NEXT gets the same. A new `REPLACE 1 tides-1` makes the very same offer, which TAKE then accepts.

### For the owner to decide
These follow README.md and NOTES.md, or are a gap that they name, but could hurt. The likeliest come first.

1. **Should a text in curly quotes be refused?** A word processor writes them, and they don't count as quotes. `PASSAGE moon “The moon pulls the sea.”` gets `OK 0`, and stores five paragraphs of one word each. `QUESTION prime primes easy - “Name a prime number.” 7` gets `OK 0`, and stores the prompt `“Name`, the choices `prime`, `number.”` and `7`, and the answer A. It can be drafted and committed. Forgetting the quotes does the same.
2. **Should more count as a copy?** After Ann has had percent, she can be handed the same words again with no approval or warning. One way is a new question with a no-break space in place of a space. Another is to CORRECT percent, and add its old wording under a new name. Likewise, the tides passage is accepted a second time with `’` in place of `'`.
3. **Should an aged paper be flagged before it's given?** After `DRAFT ann math=2 easy=1,hard=1` and `COMMIT 1`, correct percent's answer and send `GIVEAWAY percent solve`. `PAPER 1` prints the old key with no warning, and `TESTS bo` lists the test. `GIVE 1 bo` warns of both, but has then already marked Bo present. It gives no warning when a paper's passage has gained a question.
4. **Is `ERR gave_up` acceptable for a small bank with no passages?** Add medium questions a1 to a80 in topic a and b1 to b40 in topic b, and mark a1 with b1, and so on to 40. Then a41 to a80 and all of b meet `DRAFT ann a=40,b=40`. It was accepted twice, and then gave up eight times in a row, so asking again didn't help. Giving up takes 0.05 s. When a draft existed, I only saw this if it needed as many questions as the marks allowed.
5. **Should README.md say to stop the server before backing it up?** I copied a folder after killing the server, and cut the copy's state.1 short within its last commit. It started without test 2, even with `DATA_THERE=1`, and only logged that some incomplete bytes were removed. After a clean stop, the same cut is refused with exit code 4.

On the open question in NOTES.md: a SWAP that upsets a count or a passage always showed its problem, and COMMIT always refused it.

### What I tried
All of it was on the built server, and nothing else went wrong.
- 300 random sessions, with about 60,000 requests and 750 kills and restarts, against a model of my own. It checked drafts and offers against every selection, and checked problems, approvals, keys and what's seen, through SWAP, TAKE, GROUP, GIVE, ABSENT and changes to the bank. It expected the refusal above, which I had found by hand.
- 36 terms of 14 weekly drafts for a changing class, with 400 to 800 questions and up to 300 marks. None gave up or took over 0.2 s. The warning about fewer repeats only came where every passage mixed its topics. I also tried marks in chains, in stars and across topics, and 20,000 questions with about 99,000 marks, which took at most 1.2 s.
- The largest paper: 200 questions and 200 passages of 64 KB each, for 100 students with 40-letter names and every repeat approved. Each request took under a second, and the paper was the same after a kill.
- Eight connections that drafted, swapped and committed for one student at once. No question was given twice.
- Strangers, odd tokens, odd quoting, huge numbers and `TAKE 0`.
- A data folder that was cut short, missing a file, reached through a link, replaced while in use, or opened by two servers.

## 2027-01-07, a second review, at d962c4a
The code is as it was for the review above, so its bug and its questions stand. I found no new bug in the server, and one minor bug in example/client.sh.

### Bug: at a terminal, the client cuts a request off at 4,095 bytes
Start from an empty data folder, run example/client.sh with a terminal as its input, and paste the line that this prints. It has 5,042 bytes, like a passage of about 850 words.

    python3 -c 'print("PASSAGE moon", *(f"\"{c * 500}\"" for c in "abcdefghij"))'

**Right answer:** `OK 0`, with all ten paragraphs stored, as when the line is piped to the client. README.md offers the client for use at a terminal, and says that a request may be 64 KB. Failing that, it should say that the line is too long.

**What it did:** `ERR bad a quote or backslash is out of place`, though none is. If the cut happens to fall between two paragraphs, which is rare, text is lost without warning: with the name `tides` and 580 in place of 500, it got `OK 0` and stored seven of the ten paragraphs.

### For the owner to decide
1. **Should the client say when it has lost the server?** I stopped the server during a script of 5,000 STUDENT lines. The client exited with 1 after 527 of them, with no message or line number, so the last thing on the screen was `OK 0`. At a terminal, it ends as silently at the next request. The server also sends nothing when it closes a connection after 30 idle minutes.
2. **Should a passage that a student has read count against a draft?** NOTES.md says that a new question on it is fresh. With example/bank.txt, send `DRAFT ann reading=2 easy=1,medium=1` and `COMMIT 1`, retire tides-1 and tides-2, and add a question tides-3 on that passage. `DRAFT ann reading=1` and `COMMIT 2` then hand Ann the same passage, and nothing tells you so.
3. **Should a mix that could have been better get a warning?** README.md says that it gets none. I made banks of 60 passages, each with 5 to 7 questions spread over 8 topics, and asked for the counts and difficulties of 8 of those passages, so an exact answer existed. Of 40 drafts, 22 missed the mix by 1 to 4 questions, and one got `ERR gave_up`. With 5 topics, one in 40 missed it.
4. **Should a request have more than a minute to arrive?** NOTES.md gives a signed-in connection 30 minutes of silence, but it's closed without a reply a minute after a line's first byte. I sent a QUESTION at one character every 1.5 s, and was cut off after about 60 s. This only affects a client that sends each key as it's typed.
5. **Should the server warn when other users can read its data?** It creates its files private. But when I made the folder 755 and its files 644, as restoring a backup can, it started without a word and went on saving to files that anyone on the machine could read.

### What I tried
All of it was on the built server, and nothing else went wrong.
- 2,000 drafts over ten-week terms, in banks of 150 to 800 questions with one topic to a passage, against an exact solver of my own. Each had the fewest repeats and the nearest mix, or was rightly `ERR short`.
- 700 banks that hid a fresh, exact selection among seen questions, marks and passages of mixed topics. It was found in 697. The other three had 600 marks on 200 questions: two had repeats, with the warning, and one had a worse mix.
- 80 random data folders written by the servers at 16e14c0 and 46cc1cb. The listings, drafts and papers were the same after the upgrade, and GIVE and ABSENT worked on the old tests. Going back to the old server never lost a roll, since it refused any folder in which one had changed.
- A full bank of 20,000 questions and 20,000 passages, each near 64 KB. The largest DRAFT, TAKE and COMMIT each took under a second. It used 3 GB, restarted in 11 s, and kept its paper.
- 25 stops and kills amid heavy writing, each just after a copy of the live folder. No confirmed test was missing from the folder or the copy.
- A write that the system refuses, and memory filled to `STET_MEMORY`. Each gave `ERR down` and lost nothing. With only 128 MB, less than README.md says it needs, the largest DRAFT resets its connection, and the server carries on.
- Five questions that are each marked against the rest of a full bank, real waits on both sides of the 30 minutes, lines at 64 KB, half-sent and pipelined lines, backslashes, `#`, invisible characters, and scripts with odd bytes or line endings.
