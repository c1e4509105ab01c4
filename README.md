# Print Job Intake

A TCP print server that negotiates paper and finishing options, takes a text document, and works out
which pages land on each side of each sheet.

    stet build
    tmp/main --listen 127.0.0.1:9100
