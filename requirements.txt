# The old module needs only Python's standard library.
# files: legacy/term_marker.py
