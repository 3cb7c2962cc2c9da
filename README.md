# Village Sawmill Carriage

A simulated band sawmill for training sawyers. A console connects over TCP, and gets a mill of its own.

    stet build
    tmp/main --listen 127.0.0.1:9000
