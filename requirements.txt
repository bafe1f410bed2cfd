# Only Python's standard library is used.
# files: src/hazards.py
