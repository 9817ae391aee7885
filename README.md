# Junction Signal Timing Console

A TCP console for preparing a junction's signal timings.

    stet build
    tmp/main --port 7400 --data data

Connect with `nc 127.0.0.1 7400`, and type `help`.
