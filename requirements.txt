# Only Python's standard library is used.
# files: src/charset.py src/comments.py src/hazards.py src/mentions.py src/steps.py
