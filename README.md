# Three axis motion stage

A motion controller for a simulated stage, which callers drive over TCP.

    stet build
    tmp/main --listen 127.0.0.1:9000
