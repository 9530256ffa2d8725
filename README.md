# Brain Wave Trial Cutter

A TCP server that cuts streaming scalp recordings into trials around stimulus markers.

    stet build
    tmp/main --listen 127.0.0.1:9000
