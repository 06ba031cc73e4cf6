# Practice test server
A question bank for a closed classroom network. SPEC.md says what it's for.

    stet build
    TEACHER_TOKEN=a-long-random-token tmp/main --listen 127.0.0.1:7000

Connect over TCP, send `AUTH` and the token, and then `HELP`.
