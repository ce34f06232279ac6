# Replies That Spare Batteries

A TCP server that times the replies to many apps' calls, so that they share a phone's radio wakeups. Each connection is one phone, with a simulated clock that its client moves.

    stet build
    tmp/main --listen 127.0.0.1:9000
