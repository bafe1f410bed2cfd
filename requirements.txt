# Only Python's standard library is used.
# files: src/charset.py src/comments.py src/expressions.py src/hazards.py src/mentions.py
# files: src/names.py src/shapes.py src/steps.py src/unreplayed.py
