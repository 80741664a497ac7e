# Cattle chute sorting dialogue
A TCP server that sorts cattle into pens as they come through a chute. SPEC.md has the brief.
