# Spectacle Lens Thickness

`lens` finds the thinnest lens for a prescription and a frame. SPEC.md has the brief.
