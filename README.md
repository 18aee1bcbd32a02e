# Swept Spectrum Analyzer

A simulated spectrum analyzer for test scripts to talk to. It takes SCPI commands over TCP.

    stet build
    tmp/main --listen 127.0.0.1:5025
