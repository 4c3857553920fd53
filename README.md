# picker
Runs several rows of choices, such as a shirt's size and color, over a sparse list of the
combinations that really exist. SPEC.md describes it.
