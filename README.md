# skins

Virtual textures for painted skins that are too large for memory. SPEC.md says what it has to do.
