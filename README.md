# Live stereonet

Keeps counting-circle density grids of a mapping project current. SPEC.md says what it is for.
