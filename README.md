# Supervised Massage Practice

An HTTP service that books public sessions at a massage school. SPEC.md describes it.
