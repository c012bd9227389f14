# Worth Keeping for Later

A drafting game about what to enjoy now and what to bury for fifty years. SPEC.md has the brief.
