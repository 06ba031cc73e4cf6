# Practice test server
This program makes practice tests for a teacher whose students join at different times, on a classroom network with no internet. It keeps her questions in a bank, and remembers which of them each student has seen, so that nobody gets a question twice without her approval.

She opens a **draft** by naming some students and the mix of topics and difficulty that she wants. The server picks questions that they haven't seen, and keeps those that share a reading passage together. It offers replacements for any that she doesn't like, or she can swap in a question by name. When she **commits** the draft, it becomes a test, and she gets its paper and answer key. Each test has a **roll**, on which she can say who missed it, or add a newcomer who takes it later.

This page shows how to [make a first test](#making-a-first-test) and how to [look after the server](#looking-after-the-server). It then describes [the requests](#the-protocol) and [the limits](#limits), and says [what's proved](#whats-proved) and [what's only tested](#whats-only-tested). NOTES.md has the numbered rules, and AGENTS.md is a programmer's map of the code.

## Making a first test
Run these commands from the project's folder, all in one shell. First build the server, make up a secret token, and start it:

    stet build
    export TEACHER_TOKEN=$(od -An -N16 -tx1 /dev/urandom | tr -d ' ')
    tmp/main --listen 127.0.0.1:7000 --data data &

It warns that it has no data yet and no backup, and then says that it's listening. You talk to it in lines of text, which example/client.sh sends for you after signing in with the token. This enrolls Ann and Bo, and loads two passages and eight questions. Each of its lines gets `OK 0`.

    example/client.sh 127.0.0.1 7000 < example/bank.txt

Now ask for a draft with two math questions and two reading questions. Each question's line has its name, topic, difficulty, passage and prompt.

    echo DRAFT ann,bo math=2,reading=2 | example/client.sh 127.0.0.1 7000

```
OK 6
draft 1 ann,bo math=2,reading=2
difficulty easy=1,medium=2,hard=1 wanted easy=1,medium=2,hard=1
question area math medium - What is the area of a 6 m by 7 m room?
question solve math hard - Solve 3x + 5 = 26.
question tides-1 reading easy tides What pulls on the sea?
question tides-2 reading medium tides How many high tides do most coasts get in a week?
```

Suppose that you don't like the question named solve. REPLACE shows a first offer, NEXT shows another, and TAKE puts the one that you choose into the draft. Nobody has seen anything until COMMIT, which returns the paper and its key.

    example/client.sh 127.0.0.1 7000 <<END
    REPLACE 1 solve
    NEXT
    TAKE 1
    COMMIT 1
    END

The reply ends with the key:

```
key 1. C (area)
key 2. 20 (percent)
key 3. B (tides-1)
key 4. 14 (tides-2)
```

This prints the students' copy, without the key:

    echo PAPER 1 | example/client.sh 127.0.0.1 7000 | grep ^paper | cut -c7-

### When a question has to be repeated
Cy joins later, and will take a test with Bo.

    example/client.sh 127.0.0.1 7000 <<END
    STUDENT cy
    DRAFT bo,cy math=3
    COMMIT 2
    END

There aren't three math questions left that are new to Bo, so the draft shows a problem, and its COMMIT is refused:

```
problem repeat area bo
ERR not_ready 1 problem, first: repeat area bo
```

Approving the repeat lets it through:

    example/client.sh 127.0.0.1 7000 <<END
    APPROVE 2 area bo
    COMMIT 2
    END

When you've finished, `kill %1` stops the server. To write your own questions, follow the lines in example/bank.txt.

## Looking after the server
### The network and the token
To serve the classroom, listen on the machine's own address in place of 127.0.0.1. The connection isn't encrypted, so use it only where students can't capture the traffic. With a token under 16 bytes, the server says why and exits with 2. Keep the token random too, since wrong guesses from a private network aren't slowed.

### The data folder and backups
Everything is kept in the data folder. After the first start, set `DATA_THERE=1`, and the server will exit with 2 if its folder is missing or empty, where it would otherwise begin a new one. A second server on a folder that's in use exits with 3. Folders that older servers wrote still open, but a server from before there were rolls may refuse a folder that this one has used.

Stop the server before you back the folder up. If the server was killed, and its folder is then cut short, it can start without its last test. The server keeps the files that it creates private, but a restored folder keeps the file modes that it's given, even if others can read it.

## The example client
Any line-based TCP client will do, and example/client.sh is one.

### In a script
Unless its input is a terminal, the client stops at the first `ERR`, gives that line's number on standard error, and exits with 1. If its token is wrong, it writes the server's refusal there, and exits with 1.

### At a terminal
The client takes a typed or pasted line of any length that a request may have, and sends it at Enter. Backspace, Ctrl-W and Ctrl-U erase, and Ctrl-D on an empty line ends it. Start it before you paste, since until then the terminal keeps only 4,095 bytes of a line. If it finds a finished line that was cut off like that, it says so and doesn't send it.

### If it loses the server
If the connection ends before a request's whole reply has come, even at a terminal, the client sends nothing more and exits with 1. On standard error it then writes `lost the server at line N, which may or may not have been carried out`, or `lost the server while signing in`.

## The protocol
### Writing a request
A request is one line of UTF-8, sent over TCP. The first has to be `AUTH token`, where the token is the rest of the line, without any quoting. In the others, spaces separate the words. A name has up to 40 letters, digits and `- _ .`, begins with a letter or digit, and ignores case. Lists have commas and no spaces.

### Quotes
A word is either wholly inside one pair of straight quotes, or has no quote, apostrophe or backslash at all, and any other line gets `ERR bad`. That includes the curly `“ ” ‘ ’` that a word processor writes. So put a text that has any of those, or spaces, in straight double quotes. Inside them, write `\"` for a double quote and `\\` for a backslash, and curly quotes stand for themselves. Inside single quotes, every character does. Missing quotes can't be noticed: a text with no quotes at all is taken as separate words.

### Replies
A reply is `OK n` followed by n lines, or the one line `ERR reason explanation`. A rejected request changes nothing that's stored. The exception is `ERR down`, which closes the connection and says whether the change may have been saved.

### The requests
| Request | What it does |
|-|-|
| `STUDENT name`, `STUDENTS` | Enrolls a student, or lists them |
| `PASSAGE name paragraph...` | Adds a reading passage |
| `QUESTION name topic difficulty passage prompt answer [choice...]` | Adds a question. The difficulty is easy, medium or hard, and the passage is `-` for none. With choices, the answer is the right one's letter |
| `CORRECT PASSAGE ...`, `CORRECT QUESTION ...` | Rewrites one, with the same arguments. Those who saw the question have still seen it |
| `QUESTIONS [topic]`, `READ question` | Lists the questions, or shows all of one |
| `GIVEAWAY a b`, `UNMARK a b` | Marks two questions as giving each other away, or removes the mark |
| `RETIRE question`, `RESTORE question` | Keeps a question out of new tests, or lets it back |
| `DRAFT student,... topic=count,... [easy=count,medium=count,hard=count]` | Opens a numbered draft. The difficulties add up to the same total, and are thirds by default |
| `DRAFTS`, `SHOW draft` | Lists the open drafts, or shows one with its problems |
| `REPLACE draft question` | Opens this connection's cursor, and shows the first offer. A passage's questions leave together. Any line whose first word is REPLACE closes the earlier cursor, even if it's refused. A cursor also ends with its connection |
| `NEXT` | Shows the next offer, or `end` |
| `TAKE offer` | Puts any offer so far into the draft, and closes the cursor |
| `SWAP draft old new` | Puts the question `new` where `old` was, and replies as SHOW does. The approvals for `old` are gone for good. It needs no cursor, and closes none |
| `GROUP draft student,...` | Replaces its students and keeps its questions, and replies as SHOW does. Those who leave lose their approvals |
| `APPROVE draft question,... student,...` | Approves repeating those questions for those students |
| `ABANDON draft` | Discards a draft |
| `COMMIT draft` | Makes it the test with the same number, and returns `paper` and `key` lines. It's safe to send again |
| `TESTS [student,...]` | Lists the tests, or just those whose questions are all fresh for all of these students |
| `PAPER test`, `SEEN student` | Reprints a test, or lists what a student has seen and in which test they last did. If ABSENT takes that test back, SEEN names the highest-numbered of their others |
| `ROLL test` | Lists its roll in order of name, as `present ann` or `absent bo` |
| `ABSENT test student,...` | Says that they never saw that paper, and replies as ROLL does. Its questions are fresh for them again, apart from any that they had in another test |
| `GIVE test student [question,...]` | Hands the paper to one student, who becomes present, even after an ABSENT. The list approves repeats, this once, and may name any of the paper's questions. A draft's approvals don't count. Unless the list covers every repeat, the reply is `ERR not_ready repeats a,b`. For a student who's present already, it changes nothing |
| `HELP`, `QUIT` | Lists the requests, or disconnects |

### Copies
QUESTION, PASSAGE and CORRECT refuse to make a copy, with `ERR exists` and the other's name. Two questions are copies if they have the same passage (or none), the same prompt, and the same choices in any order, whatever their topic, difficulty, answer or retirement. Two passages are copies if they have the same paragraphs. Texts are compared exactly, except for their spaces and quotes. Any Unicode space, such as a no-break space, counts as a space, a run of spaces counts as one, and spaces at either end don't count. `‘ ’` count as `'`, and `“ ”` as `"`. Other look-alikes, such as dashes or zero-width characters, aren't recognized, and nor is a reworded copy, or wording that has since been corrected. Texts are always stored and printed as they were written.

### Giveaways inside a passage
A passage can't be used while two of its questions give each other away. GIVEAWAY warns of that, as in `warning passage bees can only be used if solve or bees-1 is retired`. So does a CORRECT that moves a question into a partner's passage, with one line for each such partner, in order of name.

### How questions are picked
The server first meets the topic counts, with passages whole and giveaways apart. Then it repeats as little as it can, and then gets as near the difficulties as it can. `ERR short` means that the bank can't meet the counts. The search has a limit on its steps, so it may answer `ERR gave_up`, or settle for more repeats or a worse mix than it had to. If a new draft or an offer has repeats, and the search stopped before it could rule out fewer, the reply ends with `warning fewer repeats may be possible`. That doesn't block a commit, and SHOW doesn't give it again. A worse mix gets no warning.

### Swapping a question
SWAP takes any question in the bank, whatever its topic, passage or difficulty, and whoever has seen it. Its refusals are checked in this order: `ERR missing` if there's no such open draft, the draft lacks `old` or the bank lacks `new`, then `ERR exists` if the draft has `new` already, and then `ERR not_ready retired new`.

### A draft's problems
A draft can't be committed while it shows a `problem`: a `repeat` that isn't approved, a `retired` question, a `giveaway` pair, an `incomplete` passage, a `split` passage or a wrong `count`. The last five only come from a SWAP, or from changing the bank after the draft was opened. Only a SWAP causes the last two. `problem split tides` means that another question comes between two of that passage's, and `problem count math=1 wanted math=2` that a topic doesn't have the number that DRAFT asked for. Further swaps can put either right.

### Rolls
Each committed test has a roll, on which its draft's students start as present. Drafts, offers, problems and SEEN all go by the rolls. When GIVE or ABSENT changes a student's standing, their approvals for that test's questions lapse for good, in every open draft.

### Warnings that a paper has aged
GIVE's only lines are warnings that the paper has aged, and they block nothing. First comes `warning retired question`, and then `warning corrected question`, where the prompt, choices, answer or passage text now differs from the paper's. Each kind is in the paper's order. Last comes `warning giveaway a b` for each pair that's now marked, in SHOW's order.

## Limits
### Sizes and speed
A test has up to 200 questions, and is committed for up to 100 students, though its roll may grow past that. DRAFT, GROUP, ABSENT and TESTS each take up to 100 students. The server holds 20,000 questions, as many passages, 100,000 giveaway pairs, 100,000 students and 1,000 open drafts. A request may be 64 KB, and a passage 500 paragraphs.

The largest draft from a full bank usually takes under a second and about 200 MB, but took 3 to 5 seconds when the search used all its steps. A SWAP in that draft took under 0.1 s, and 0.4 s when every question in the bank was 64 KB. With 2,000 of the largest tests stored, ROLL, ABSENT, GIVE, TESTS and GROUP each take under a second, as slow/many_tests.py shows. A bank of huge texts whose spaces are all no-break spaces loads about twice as slowly as another.

### What to watch for
- PAPER and TESTS don't warn that a paper has aged. To check one, send GIVE for a student who's present already, which gives the warnings and changes nothing.
- `ERR gave_up` can come even with a few questions to spare. It came every time that a draft wanted 90 of a topic's 100 questions, each marked against a question in the draft's other topic, and never with 80. The search has also run out of steps where most passages have questions in several topics.
- A line has a minute to arrive, from its first byte. After that, the connection is closed without a reply.
- Text that's pasted before the example client starts, with Enter pressed afterward, can be cut off unnoticed.
- Stop the server before a backup, and check a restored folder's file modes. [The data folder and backups](#the-data-folder-and-backups) says why.

## What's proved
Stet's compiler proves the statements below for every request and every bank, and not just for examples. The numbers are those of the rules in NOTES.md. Three of those rules are only tested: that a misplaced quote is refused (rule 9), that a draft without a warning has the fewest repeats (rule 10), and that the example client sends whole lines and says why it stops (rule 12).

- **Counts (rule 1).** A committed test has exactly as many different questions in each topic as DRAFT asked for, and no others. So does an open draft, unless a SWAP in that draft has upset its counts. No draft ever has a question twice.
- **Giveaways (rule 2).** No test is committed with a pair that's marked as giving each other away. A mark stays until UNMARK names that very pair, in either order.
- **Repeats (rule 3).** COMMIT only gives a student a question that they had in another test if its draft has an approval for that student and question. GIVE only does if its list names that question. Only APPROVE adds an approval, and just for the draft, students and questions that it names. An approval lapses for good when the student becomes present or absent on the roll of any test that has the question, including a new test. GROUP keeps just the approvals of those who stay.
- **What's seen, and the rolls (rule 4).** A student counts as having seen a question exactly when they're present on the roll of a test that has it. A roll starts as its draft's students, all present. GIVE makes just its student present, and ABSENT just its students absent, on the roll that it names. No other request changes a roll or what's seen, and nobody leaves a roll. The test on record for a seen question is the one that COMMIT or GIVE last handed the student. If ABSENT takes that test back, it's the highest-numbered of their others with that question.
- **Passages (rule 5).** A test has all of a passage's questions that aren't retired, one after another, or none of them. The passage is printed in full above the first. In an open draft, only a SWAP in that draft can split a passage.
- **Papers (rule 6).** COMMIT saves the draft that it names, with the bank's passages, prompts, choices and answers, for the students that DRAFT or its latest GROUP named. No change alters or removes a test's paper or key. COMMIT and PAPER print the students' copy and the key from the saved test alone. Line n of the key has the answer to question n, and the students' copy doesn't depend on the answers. A change only gets `OK` once the store says that it's saved, and a request that fails gets `ERR`.
- **The token (rule 7).** A connection can't read or change the stored data until its token has been accepted as TEACHER_TOKEN. So nothing that a stranger is told comes from that data.
- **Copies (rule 8).** No request gives a question or a passage the wording of another, unless the two already shared one. What counts as the same wording, such as ignoring extra spaces, the kinds of spaces and quotes, and the order of choices, is only tested.
- **Swaps (rule 11).** After a SWAP, the draft has `new` where `old` was, no longer has `old`, and has lost just the approvals for `old`. Its other questions stay where they were. SWAP changes no other draft, and approves nothing.
- **The bank.** Its questions, passages and retirements are as the teacher last gave them.

It's also proved when these four requests are refused:
- COMMIT refuses an open draft exactly when it has a marked pair, an unapproved repeat, a retired question, part of a passage, a split passage or a wrong count. Sending it again changes nothing.
- SWAP is accepted exactly when the draft is open, has `old` and lacks `new`, and `new` is in the bank and isn't retired.
- GIVE is refused exactly when it names an unknown test or student or a question that isn't on the paper, or would give an unapproved repeat.
- ABSENT is refused exactly when there's no such test or a name isn't on its roll.

### Where the proofs stop
- The rules about counts, giveaways and passages go by the bank as it was when the test was committed. PAPER and GIVE still hand out a test whose questions have since been marked as a pair, corrected or retired, or whose passage has gained a question.
- The rules about repeats and what's seen know a question by its name. If a near copy gets into the bank under another name, it counts as fresh.
- The proofs start from a request that has been parsed, and end at its reply's lines. They say nothing of a request that panics or never ends.
- Where a request is accepted or refused "exactly when", what's proved is the decision. That every valid request reaches that decision is only tested, and an accepted one still gets `ERR down` if it can't be saved.
- The proofs trust the libraries: that the store keeps what it saved and discards a rejected change, and that the token is compared properly. They say nothing of timing, or of someone who can capture the traffic.
- The rules about drafts, rolls, approvals and what's seen are proved for a data folder that starts empty and is only changed by this server. Data that's already there, such as an older server's, isn't checked at startup.
- Every request that changes the data today is covered. If a programmer adds a way to change it outside `commands.run` and `commands.take_offer`, the rules in invariants.stet will cover that too. Those in promises/ won't: they're about marks, the bank, copies, approvals, groups, swaps, an open draft's counts and order, GIVE and who changes a roll.

## What's also checked as it runs
The checks below are proved to pass, and are kept as a backstop. If one failed, nothing would be saved.
- Every commit checks that the topic counts are exact, that no question is there twice, and that a passage's questions are adjacent.
- Every change checks that no committed test was altered, that no GIVE or ABSENT was erased from a roll, and that what's seen only changes along with a roll.

## What's only tested
Tests check the following on examples and on random inputs, so they could miss a case.

### Drafts and offers
- The search and the cursor find questions whenever the bank has them, with the fewest repeats and the nearest difficulties, and steer clear of the problems that COMMIT would refuse. Drafts and offers are compared with trying every selection in small banks.
- A draft or an offer without the warning has the fewest repeats (rule 10). Small searches are cut short after 0 to 79 steps and compared with every selection, and large ones are run on banks that hide a selection with no repeats.
- TAKE puts in the questions that were offered, keeps the draft's others, and refuses exactly the offers that no longer fit. Any REPLACE closes the earlier cursor.
- A cursor makes its offers for the new group after a GROUP, stays open through a SWAP, and isn't made stale by the order of its draft's questions.

### Requests and replies
- Requests and the AUTH line are parsed properly, each request is handed the stored data, and its reply is sent.
- A misplaced quote is refused (rule 9). Every line of up to six straight quotes, backslashes, spaces and letters is tried, and every line of up to five with curly quotes too.
- Valid requests are accepted, though the decision itself is proved for COMMIT, PAPER, GIVE, ABSENT and SWAP. Random sessions are compared with a plain model, and played to the real server on two connections and through power losses.
- A refused request gets the right refusal, and a refused GIVE lists the right repeats.
- A test's heading line, the `problem` lines, the warnings and the listings, such as SEEN, SHOW, ROLL and TESTS, say what they should.

### The server
- Any token that the server starts with signs in. A wrong token, or a request in place of AUTH, gets the same refusal and ends the connection.
- Commits, swaps and changes to rolls stay whole through races, crashes, power losses and full disks.
- A data folder that already has copies opens, even if they have other kinds of spaces or quotes, and they can be corrected. One from before there were rolls opens, with its tests' students present and its drafts' approvals kept.
- The built server copes with a full bank, and keeps its files from the machine's other users. It won't start without a token of 16 bytes, on a folder that's in use, or on an empty one with `DATA_THERE=1`.

### The example client
- It stops at a script's first error, and says when it loses the server (rule 12).
- A line that's typed, pasted or edited at a terminal once the client is running reaches the server whole (rule 12), and the client leaves the terminal as it found it.
- The client's commands on this page run as shown.
