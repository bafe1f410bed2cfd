# Only Python's standard library is used.
# files: src/comments.py src/hazards.py
