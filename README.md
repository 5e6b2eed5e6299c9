# Rival Hotels

An HTTP service for a training game in which revenue managers seal room rates, and then compete for
the same guests. SPEC.md describes it.
