# Only Python's standard library is used.
# files: src/plain_text.py
