# tategaki
A longest-match glyph substitution table for vertical Japanese text. SPEC.md describes it.
