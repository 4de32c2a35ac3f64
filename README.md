# The Shedding Straw Bear

A TCP server for the push-your-luck game that SPEC.md describes.

    stet build
    tmp/main --listen 127.0.0.1:9000
