# The search only needs Python's standard library.
# files: src/splitter
