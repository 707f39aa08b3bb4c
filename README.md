# outline

An in-place convex hull package, which is being built. SPEC.md says what it will do.
