# Bones Inside the Block

A TCP server that follows bone through a stream of X-ray scan slices, and describes each buried fossil piece as soon as it ends.

    stet build
    tmp/main --listen 127.0.0.1:7070
