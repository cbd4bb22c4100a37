# The Coffee Cooperative Season

An HTTP service for a harvest game, in which growers choose between quick cash and pooled lots.

    stet build
    tmp/main    # serves http://127.0.0.1:8080, and keeps its data in data/
