# Practice test server
A question bank for a closed classroom network. The teacher names her students and the mix of topics and difficulty that she wants. The server drafts a test from questions that they haven't seen, and offers replacements for any that she doesn't like. Committing the draft records who has seen what, and returns the paper with its answer key. It speaks lines of text over TCP.

## Running it
    stet build
    export TEACHER_TOKEN=$(od -An -N16 -tx1 /dev/urandom | tr -d ' ')
    tmp/main --listen 127.0.0.1:7000 --data data &

Listen on the machine's own address to serve the network. Keep the token random, since wrong guesses from a private network aren't slowed. The connection isn't encrypted, so use it only where students can't capture the traffic. Everything is kept in the data folder.

Any line-based TCP client will do, and example/client.sh is one. Once the server says that it's listening, this loads a small bank and makes a test:

    example/client.sh 127.0.0.1 7000 < example/bank.txt
    example/client.sh 127.0.0.1 7000 <<END
    DRAFT ann,bo math=2,reading=2
    REPLACE 1 solve
    NEXT
    TAKE 1
    COMMIT 1
    END

This cuts out the students' copy, without the key:

    echo PAPER 1 | example/client.sh 127.0.0.1 7000 | grep ^paper | cut -c7-

Cy joins later. There aren't three math questions left that are new to Bo, so the draft shows `problem repeat area bo`, and the first COMMIT is refused:

    example/client.sh 127.0.0.1 7000 <<END
    STUDENT cy
    DRAFT bo,cy math=3
    COMMIT 2
    APPROVE 2 area bo
    COMMIT 2
    END

## The protocol
A request is one line of UTF-8, and the first has to be `AUTH token`. Words are split and quoted as in a shell, so put a text that has spaces or apostrophes in double quotes. A name has up to 40 letters, digits and `- _ .`, begins with a letter or digit, and ignores case. Lists have commas and no spaces.

A reply is `OK n` followed by n lines, or the one line `ERR reason explanation`. A rejected request changes nothing that's stored. The exception is `ERR down`, which closes the connection and says whether the change may have been saved.

| Request | What it does |
|-|-|
| `STUDENT name`, `STUDENTS` | Enrolls a student, or lists them |
| `PASSAGE name paragraph...` | Adds a reading passage |
| `QUESTION name topic difficulty passage prompt answer [choice...]` | Adds a question. The difficulty is easy, medium or hard, and the passage is `-` for none. With choices, the answer is the right one's letter |
| `CORRECT PASSAGE ...`, `CORRECT QUESTION ...` | Rewrites one, with the same arguments. Those who saw the question have still seen it |
| `QUESTIONS [topic]`, `READ question` | Lists the questions, or shows all of one |
| `GIVEAWAY a b`, `UNMARK a b` | Marks two questions as giving each other away, or removes the mark |
| `RETIRE question`, `RESTORE question` | Keeps a question out of new tests, or lets it back |
| `DRAFT student,... topic=count,... [easy=count,medium=count,hard=count]` | Opens a numbered draft. The difficulties add up to the same total, and are thirds by default |
| `DRAFTS`, `SHOW draft` | Lists the open drafts, or shows one with its problems |
| `REPLACE draft question` | Opens this connection's cursor, and shows the first offer. A passage's questions leave together |
| `NEXT` | Shows the next offer, or `end` |
| `TAKE offer` | Puts any offer so far into the draft, and closes the cursor |
| `APPROVE draft question,... student,...` | Approves repeating those questions for those students |
| `ABANDON draft` | Discards a draft |
| `COMMIT draft` | Makes it the test with the same number, and returns `paper` and `key` lines. It's safe to send again |
| `TESTS`, `PAPER test`, `SEEN student` | Lists the tests, reprints one, or lists what a student has seen and in which test they last did |
| `HELP`, `QUIT` | Lists the requests, or disconnects |

The server first meets the topic counts, with passages whole and giveaways apart. Then it repeats as little as it can, and then gets as near the difficulties as it can. `ERR short` means that the bank can't meet the counts. The search has a limit on its steps, so in a very tangled bank it may settle for less than the best draft, or answer `ERR gave_up`.

A draft can't be committed while it shows a `problem`: a `repeat` that isn't approved, a `retired` question, a `giveaway` pair or an `incomplete` passage. The last three only come from changing the bank after the draft was opened.

A test has up to 200 questions and 100 students. The server holds 20,000 questions, as many passages, 100,000 giveaway pairs, 100,000 students and 1,000 open drafts. A request may be 64 KB, and a passage 500 paragraphs. The largest draft from a full bank took under a second and about 200 MB.

## What's proved
These are about the one function that saves a test, for whichever draft it's given.
- It refuses a draft exactly when that has a marked giveaway pair, a repeat without a current approval, a retired question, or part of a passage without the rest.
- The saved test has the draft's students and questions, with the bank's prompts, choices and answers.
- It marks just those questions as seen by just those students, and a refusal marks nothing.

Also, no request but COMMIT changes the tests or who has seen what, and APPROVE approves nothing for a student or a question that it doesn't name.

## What's checked as it runs
- Every commit checks that the topic counts are exact, that no question is there twice, and that a passage's questions are adjacent. If one failed, nothing would be saved. It's proved that a test with the wrong counts can't get past that check.
- Every change checks that no committed test was altered, and that whatever it marks as seen is in a test that it commits.

## What's only tested
- The search and the cursor. Drafts are compared with trying every selection in small banks, and random sessions with a plain model.
- Signing in, reading requests, finding the draft that a request names, recording marks and approvals, and printing the paper and its key.
- That commits stay whole through races, crashes, power losses and full disks, and that the built server copes with a full bank.
