# Page experiments that collide

An HTTP service that publishes simultaneous page experiments, and keeps apart the ones that
overwrite each other or contradict an offer.

    stet build && tmp/main      # serves http://127.0.0.1:8080, and keeps its data in data/
