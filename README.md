# What the Bill Changes

A TCP server that applies bills' amending instructions to a supplied code of laws.

    stet build
    tmp/main --listen 127.0.0.1:7700
