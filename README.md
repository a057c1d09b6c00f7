# Best Seller Rank Feed

A TCP broker where stadium stock runners subscribe to places in a sales ranking.

    stet build
    tmp/main --listen 127.0.0.1:7000
