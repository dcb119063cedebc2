# Goats on Tethers

A territory game for two to four players, served over TCP. SPEC.md describes it.

    stet build
    tmp/main --listen 127.0.0.1:9000
