# Chisel a Passing Moon

Slice facets off a spinning asteroid until its rising and falling brightness matches the record from a telescope.

    stet run --watch    # serves it at http://127.0.0.1:8080
    stet test
